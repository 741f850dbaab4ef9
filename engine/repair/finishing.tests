// What the fallback is charged.

import ../samples { Stuck, sample }
import ./prices { Cost }

const plenty = 1_000_000

// What's chosen if the exhaustive search has found nothing.
fn fall_back(stuck: Stuck, max_edits: Size, edit meter: Meter) -> List<Edit> {
  var routes = routes_for(stuck.blueprint, [stuck.prices]), tree = stuck.tree()
  finding = Finding {
    site: stuck.site(),
    here: none,
    earlier: none,
    is_cut_short: true,
    obstacle: none,
  }

  best_fix([finding], edit routes, Tape(0), max_edits, edit tree, edit meter)
}

// The steps that it takes to fix an input, or to find that it needs more than `max_edits`.
fn steps_to_fix(stuck: Stuck, max_edits: Size) -> Int {
  var meter = Meter(plenty)
  _ = fall_back(stuck, max_edits, edit meter) catch :out_of_edits { [] }
  plenty - meter.left
}

test "a place to resume costs three steps, and is only tried if it's unlike those before" {
  junk = Stuck(sample("S=123"), "?".repeat(100))
  expect steps_to_fix(junk, 60) - steps_to_fix(junk, 50) == 10 * 3

  // The ! is tried after none, one, two or all of 123, which push 0, 1, 2 and 1 states. A try costs
  // a step, one for each state copied, and one to read there. Nothing that begins with a ? is tried
  // again.
  unlike = Stuck(sample("S=123"), "{"?".repeat(20)}!{"?".repeat(80)}")
  expect steps_to_fix(unlike, 50) - steps_to_fix(junk, 50) == 4 + (0 + 1 + 2 + 1) + 4
}

// The tokens that the fallback inserts, and an x for each that it deletes.
fn fallback_edits(stuck: Stuck, max_edits: Size = 100) -> Text {
  var meter = Meter(plenty)
  edits = fall_back(stuck, max_edits, edit meter)
  edits.map(change => "{Char(u8(change.inserted else 'x'))}").join("")
}

test "the cheapest ending is used, or the shortest if that has too many edits" {
  stuck = Stuck(sample("S=(A A=111 A=22 A=3 A=4"), "(", [('2', 2), ('3', 9), ('4', 8)])
  expect fallback_edits(stuck, 3) == "111"
  expect fallback_edits(stuck, 1) == "4"
  expect fallback_edits(stuck, 0) fails :out_of_edits
}

test "a forbidden token is avoided, however dear the other ending is" {
  expect fallback_edits(Stuck(sample("S=(1 S=(222"), "(", [('1', none), ('2', 1000)])) == "222"
}

test "if no ending is allowed, it still closes and skips what it can" {
  grammar = sample("S=A; A=(A) A=1")
  expect fallback_edits(Stuck(grammar, "(((??;", [(';', none)])) == "1)))xx"
  expect fallback_edits(Stuck(grammar, "(((", [(';', none)])) fails :dead_end
}

test "inserting more is weighed against deleting more" {
  nested = sample("S=(S) S=<S> S=1")
  expect fallback_edits(Stuck(nested, "(((<(1>)))")) == ")"
  expect fallback_edits(Stuck(nested, "(((<(((1>)))")) == "x"
  expect fallback_edits(Stuck(nested, "(((<(((1>)))", [('>', each(some(Cost(3)), none))])) == ")))"
}
