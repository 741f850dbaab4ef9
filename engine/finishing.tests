// What the quick fix is charged.

import ./numbered { Production }
import ./precedence { Rank }
import ./prices { Cost }
import ./samples { Stuck, sample }

const plenty = 1_000_000

// The steps that it takes to fix an input, or to find that it needs more than `max_edits`.
fn steps_to_fix(stuck: Stuck, max_edits: Size) -> Int {
  var tree = stuck.tree(), meter = Meter(plenty)
  _ = stuck.finisher.rough_fix(
    stuck.site(),
    none,
    max_edits,
    edit tree,
    edit meter,
  ).edits catch :out_of_edits {
    []
  }

  plenty - meter.left
}

test "a long rule is paid for at every depth where it has to be finished" {
  stuck = Stuck(sample("S=(S{"1".repeat(300)} S=2"), "(".repeat(100))
  expect steps_to_fix(stuck, 1) >= 100 * 300
}

test "so is a long chain of names, though it's spelled as one token" {
  var rules = List<Production>.filled_by(500, at => Production { name: 3 + at, symbols: [4 + at] })
  rules.push(Production { name: 503, symbols: [2] })
  grammar = Numbered.new(List<Rank?>.filled(3, none), 501, rules, 3)
  var meter = Meter(100)
  expect Finisher(grammar, []).spell(grammar.shortest, [3], 1, edit meter) fails :out_of_steps
}

test "each place to resume costs a step, one for each state copied, and one to read there" {
  short = steps_to_fix(Stuck(sample("S=123"), "?".repeat(100)), 50)
  long = steps_to_fix(Stuck(sample("S=123"), "?".repeat(100)), 60)

  // Each edit more is tried after none, one, two or all of 123, which push 0, 1, 2 and 1 states.
  expect long - short == 10 * (4 + (0 + 1 + 2 + 1) + 4)
}

test "finding an ending costs a step for each item and each symbol that it has left" {
  stuck = Stuck(sample("S=(S) S=1"), "(((")
  var meter = Meter(plenty)
  symbols = stuck.finisher.lightest_ending(
    stuck.finisher.grammar.shortest,
    stuck.site(),
    stuck.tree(),
    edit meter,
  )
  expect symbols == ['S', ')', ')', ')', numbered.end_token]
  expect plenty - meter.left == 4 + symbols.size
}

test "spelling it costs a step for each symbol of the rules used, and one for each token" {
  finisher = Finisher(sample("S=1AA A=23"), [])
  var meter = Meter(plenty)
  expect finisher.spell(finisher.grammar.shortest, ['S', '4'], 100, edit meter)
    == ['1', '2', '3', '2', '3', '4']
  expect plenty - meter.left == (3 + 2 + 2) + 6
}

// The tokens that the quick fix inserts, and an x for each that it deletes.
fn rough(stuck: Stuck, max_edits: Size = 100) -> Text {
  var tree = stuck.tree(), meter = Meter(plenty)
  fillers = stuck.finisher.fillers(stuck.prices)
  edits = stuck.finisher.rough_fix(stuck.site(), fillers, max_edits, edit tree, edit meter).edits
  edits.map(change => "{Char(u8(change.inserted else 'x'))}").join("")
}

test "the cheapest ending is used, or the shortest if that has too many edits" {
  stuck = Stuck(sample("S=(A A=111 A=22 A=3 A=4"), "(", [('2', 2), ('3', 9), ('4', 8)])
  expect rough(stuck, 3) == "111"
  expect rough(stuck, 1) == "4"
  expect rough(stuck, 0) fails :out_of_edits
}

test "a forbidden token is avoided, however dear the other ending is" {
  expect rough(Stuck(sample("S=(1 S=(222"), "(", [('1', none), ('2', 1000)])) == "222"
}

test "if no ending is allowed, it still closes and skips what it can" {
  grammar = sample("S=A; A=(A) A=1")
  expect rough(Stuck(grammar, "(((??;", [(';', none)])) == "1)))xx"
  expect rough(Stuck(grammar, "(((", [(';', none)])) fails :dead_end
}

test "inserting more is weighed against deleting more" {
  nested = sample("S=(S) S=<S> S=1")
  expect rough(Stuck(nested, "(((<(1>)))")) == ")"
  expect rough(Stuck(nested, "(((<(((1>)))")) == "x"
  expect rough(Stuck(nested, "(((<(((1>)))", [('>', each(some(Cost(3)), none))])) == ")))"
}
