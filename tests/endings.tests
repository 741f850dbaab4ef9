// The endings with which the fallback closes what's open.

import lrparse { Budget, Edit, EndlessRule, FixedError, Grammar, NotRepaired, Parser }
import random
import ./drawing { draw, inputs_up_to, random_grammar, random_input, randomly_softened }
import ./helpers { edited, fallback_only, repaired }
import ./language
import ./notation { grammar, level }
import ./wishes { Wishes, random_wishes }

// An s is SELECT, an f is FROM, an i is a name, a j is JOIN, an l is LEFT and an o is ON.
test "a left join gets its ON, though the join inside it takes the first" {
  levels = [level(:left, "jl"), level(:left, "o")]
  parser = grammar("Q=s*fS S=i S=(Q) S=SjS S=SjSoi S=SljSoi", levels).compile()
  edits = "oioi".char_list().map(kind => Edit<Char>.insert(9, kind))
  expect repaired(parser, "s*filjiji".char_list(), fallback_only).errors
    == [FixedError { at: 9, edits, cost: 4 }]
}

// Each a goes to the run, so S never gets its last one.
test "input that no tokens could finish is a dead end at its first error" {
  parser = grammar("S=Ra R=aR R=a", [level(:right, "a")]).compile()
  expect repaired(parser, "a?aaa".char_list(), fallback_only) fails NotRepaired {
    at: 1,
    obstacle: :dead_end,
    errors: [],
  }
}

// The fallback has to finish `start` as cheaply as any of these endings that's allowed. A longer
// one may be cheaper still.
fn expect_cheapest_ending(
  parser: Parser<Char, Int>,
  start: [Char],
  endings: [List<Char>],
  wishes: Wishes,
) {
  costs = endings.map(ending => ending.map(kind => wishes.cost([], :insert(0, kind))))
  cheapest = costs.filter(each => not each.has(0)).map(each => each.sum()).min() else return
  result = repaired(parser, start, fallback_only, wishes.policy())
  expect result.errors.sum(error => error.cost) <= cheapest
}

// These endings come from the rules alone, and not from the parser.
test "a cut-off sentence gets a shortest ending, or the cheapest that a policy allows" (seed: u32) {
  var rng = random.new(seed)
  for _ in 0..10 {
    rules = random_grammar(edit rng)
    if not rules.conflicts().is_empty() { continue }
    sentences = language.sentences(rules, 6).keys()
    whole = rng.choice(sentences) else continue
    text = whole[..rng.below(whole.size + 1)]
    endings = sentences.filter_map(each => each.strip_prefix(text)?.char_list())
    (parser, start) = (rules.compile(), text.char_list())
    expect endings.map(ending => start.size + ending.size).min()
      == repaired(parser, start, fallback_only).tokens.size
    expect_cheapest_ending(parser, start, endings, random_wishes(edit rng))
  }
}

// Rules that end in a name, and others that go on from there, as a dangling else does.
fn dangling_grammar(edit rng: random.Rng) -> Grammar<Char, Int> {
  var rules = "S={draw(edit rng, "abc", 1)} A={draw(edit rng, "abcS", rng.below(2))} "
  for _ in 0..rng.between(1, 3) {
    start = "{draw(edit rng, "SSA", 1)}={draw(edit rng, "abcS", rng.between(1, 2))}{draw(edit rng, "SA", 1)}"
    rules.add("{start}{draw(edit rng, "abcA", rng.below(2))} {start}{draw(edit rng, "abcA", 2)} ")
  }

  Grammar { ..grammar(rules), precedence: random_grammar(edit rng).precedence }
}

test "however conflicts are settled, the fallback finds the cheapest ending there is" (seed: u32) {
  var rng = random.new(seed)
  endings = inputs_up_to(5)
  for rules in [random_grammar(edit rng), dangling_grammar(edit rng), dangling_grammar(edit rng)] {
    parser = rules.compile(:shift_or_first_rule) catch EndlessRule(_) { continue }
    inserting = Map<Char, Int>.of("abc".char_list(), kind => (kind, rng.between(1, 3)))
    wishes = if rng.chance(0.5) { Wishes {} } else { Wishes { inserting } }
    for _ in 0..4 {
      var start = draw(edit rng, "abc", 8).char_list()
      parser.check(start, c => c) catch e { start.truncate(e.at) }
      accepted = endings.filter(ending => parser.accepts(start + ending, c => c))
      expect_cheapest_ending(parser, start, accepted, wishes)
    }
  }
}

test "with nothing forbidden, a dead end is one that no tokens get out of" (seed: u32) {
  var rng = random.new(seed)
  endings = inputs_up_to(5)
  strict = dangling_grammar(edit rng)
  for rules in [strict, randomly_softened(edit rng, strict), random_grammar(edit rng)] {
    parser = rules.compile(:shift_or_first_rule) catch EndlessRule(_) { continue }
    for _ in 0..4 {
      input = random_input(edit rng)
      budget = Budget { max_edits: rng.below(30), exhaustive_steps: rng.below(3) * 100 }
      _ = repaired(parser, input, budget) catch e {
        if e.obstacle != :dead_end { continue }
        start = edited(input[..e.at], e.errors.flat_map(error => error.edits))
        expect not endings.any(ending => parser.accepts(start + ending, c => c))
        continue
      }
    }
  }
}
