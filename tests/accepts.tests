import lrparse { Conflicts, EndlessRule, Parser, SyntaxError }
import random
import ./drawing { inputs_up_to, random_grammar }
import ./helpers { outcome }
import ./language
import ./larger
import ./notation { grammar, level }

fn accepts(parser: Parser<Char, Int>, text: Str) -> Bool {
  parser.accepts(text.char_list(), c => c)
}

fn message(parser: Parser<Char, Int>, text: Str) -> Text {
  parser.check(text.char_list(), c => c) catch e { return "{e}" }
  "fine"
}

test "without conflicts, a parser accepts exactly the language" (seed: u32) {
  var rng = random.new(seed)
  for _ in 0..10 {
    rules = random_grammar(edit rng)
    if not rules.conflicts().is_empty() { continue }
    parser = rules.compile()
    sentences = language.sentences(rules, 5)
    for input in inputs_up_to(5) {
      expect parser.accepts(input, c => c) == sentences.has(input.map(c => "{c}").join(""))
    }
  }
}

test "a long sentence of a larger grammar gets the tree that it was made from" (seed: u32) {
  var rng = random.new(seed)
  rules = larger.deterministic_grammar(edit rng)
  parser = rules.compile()
  for _ in 0..10 {
    sentence = larger.sentence(edit rng, rules)
    expect outcome(parser, sentence.tokens) == sentence.tree
  }
}

test "an error says where it is, and exactly what could have come" {
  parser = grammar("E=E+T E=T T=(E) T=n").compile()
  expect parser.check(['(', 'n', 'n'], c => c) fails SyntaxError { at: 2, found: some('n'), .. }
  expect message(parser, "(nn") == "unexpected n at token 2: expected + or )"
  expect message(parser, "n)") == "unexpected ) at token 1: expected + or the end"
  expect message(parser, "n+") == "unexpected end of input: expected ( or n"
  expect message(parser, "n?") == "unexpected ? at token 1: expected + or the end"
  expect message(parser, "(n+n)") == "fine"
}

test "a language can be empty, or have just the empty input" {
  expect message(grammar("S=aS").compile(), "a") == "unexpected a at token 0"
  expect not accepts(grammar("S=aS").compile(), "")
  expect accepts(grammar("S=").compile(), "") and not accepts(grammar("S=").compile(), "a")
}

test "only the conflicts that precedence leaves open stop a build" {
  rules = grammar("E=E+E E=E*E E=n", [level(:left, "+")])
  _ = rules.compile() catch Conflicts(e) {
    expect "{e}" == "the grammar has 3 conflicts that precedence doesn't settle"
    expect e.conflicts == rules.conflicts().filter(conflict => conflict.resolution is none)
    expect accepts(rules.compile(:shift_or_first_rule), "n+n*n")
    return
  }

  panic("it compiled")
}

test "a grammar whose parser could hang is refused" {
  expect grammar("S=AS1 S=2 A=", [level(:left, "2", [2])]).compile() fails EndlessRule { name: "S" }
  expect grammar("S=1A B=A A=B A=2").compile(:shift_or_first_rule) fails EndlessRule { .. }
}
