import ../../numbered { Numbered, Production }
import ../../precedence { Rank }
import ../../samples { Stuck, plenty, sample }

// The ending of an input, and the steps that it took to spell.
fn spelled(stuck: Stuck) -> (Text, Int) {
  var endings = Endings(stuck.blueprint, stuck.blueprint.grammar.shortest), work = stuck.workspace()
  var ending = endings.of(stuck.tape.stack, work.tree) else return ("none", 0)
  var text = ""
  loop {
    token = endings.next_token(edit ending, edit work.meter)
    if token == numbered.end_token { return (text, plenty - work.meter.left) }
    text.push_char(Char(u8(token)))
  }
}

test "spelling an ending costs two steps for each token, and finding it costs none" {
  expect spelled(Stuck(sample("S=(S) S=1"), "(((")) == ("1)))", 2 * 5)
  expect spelled(Stuck(sample("S=1AA A=23"), "")) == ("12323", 2 * 6)
  expect spelled(Stuck(sample("S=(L) L=1L L="), "({"1".repeat(each(1, 1000))}")) == (")", 2 * 2)
}

test "an ending through a long chain of names costs no more steps than its one token" {
  var rules =
    List<Production>.filled_by(500, at => Production { name: 65 + at, symbols: [66 + at] })
  rules.push(Production { name: 565, symbols: ['1'] })
  grammar = Numbered.new(List<Rank?>.filled(65, none), 501, rules, 65)
  expect spelled(Stuck(grammar, "")) == ("1", 2 * 2)
}

test "a stack that has grown by a state has only a few more stages to measure" {
  stuck = Stuck(sample("S=(S{"1".repeat(300)} S=2"), "(".repeat(100))
  var endings = Endings(stuck.blueprint, stuck.blueprint.grammar.shortest)
  work = stuck.workspace()
  _ = endings.of(work.tree.below(stuck.tape.stack, 1), work.tree)
  known = endings.ways.size
  _ = endings.of(stuck.tape.stack, work.tree)
  expect endings.ways.size == known + 2
}
