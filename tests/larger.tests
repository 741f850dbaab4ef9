// Random grammars with up to eight names and twelve kinds of token, and long inputs for them.

import lrparse { Associativity, Grammar, Level, Rule, Symbol }
import random
import ./drawing { draw }
import ./notation { symbol }

const names = "SABCDEFG"
const kinds = "abcdefghijkl"

// Returns a grammar that usually has conflicts. Half of these have precedence.
pub fn any_grammar(edit rng: random.Rng) -> Grammar<Char, Int> {
  var grammar = grow(edit rng, rng.between(1, 6), _ => true)
  if rng.chance(0.5) { return grammar }
  for _ in 0..4 {
    grammar.precedence.push(Level { associativity: Associativity.all[rng.below(3)] })
  }

  for kind in kinds.chars {
    if edit grammar.precedence.get(rng.below(5)) is some(level) { level.tokens.push(kind) }
  }

  for rule in grammar.rules {
    if edit grammar.precedence.get(rng.below(8)) is some(level) { level.labels.push(rule.label) }
  }

  grammar
}

// Returns a grammar that has no conflicts, though one more rule would often give it some.
pub fn deterministic_grammar(edit rng: random.Rng) -> Grammar<Char, Int> {
  grow(edit rng, rng.between(8, 24), grammar => grammar.conflicts().is_empty() catch _ { false })
}

// Starts with rules that finish and reach each name, and then tries adding a few at a time.
fn grow(
  edit rng: random.Rng,
  tries: Int,
  is_kept: fn(Grammar<Char, Int>) -> Bool,
) -> Grammar<Char, Int> {
  some_names = names[..rng.between(3, names.size)]
  some_kinds = kinds[..rng.between(some_names.size, kinds.size)]
  letters = some_names + some_kinds
  var grammar = Grammar<Char, Int> { start: "S", rules: [] }

  // No sentence uses this rule. It only pushes the other kinds' numbers to either side of 64, where
  // a set of tokens needs a second word.
  if rng.chance(0.5) {
    unused = List.filled_by(rng.between(54, 61), at => Symbol.token(Char(u8(128 + at))))
    grammar.rules.push(Rule("Z", unused, 0))
  }

  for name in some_names.chars { add(edit grammar, "{name}", draw(edit rng, some_kinds, 1)) }
  for at in 1..some_names.size {
    add(edit grammar, draw(edit rng, some_names[..at], 1), kinds[at..=at] + names[at..=at])
  }

  for _ in 0..tries {
    var grown = copy grammar
    name = if rng.chance(0.3) { "S" } else { draw(edit rng, some_names, 1) }
    if rng.chance(0.7) {
      add(edit grown, name, draw(edit rng, letters, rng.below(6)))
    } else {
      // Two names match the same text, and what follows them depends on what came before. That's
      // where states have to be split.
      (twins, body) = (draw(edit rng, some_names[1..], 2), draw(edit rng, letters, rng.below(3)))
      for twin in twins.chars { add(edit grown, "{twin}", body) }
      for before in draw(edit rng, some_kinds, 2).chars {
        for twin in twins.chars {
          add(edit grown, name, "{before}{twin}{draw(edit rng, some_kinds[..3], rng.below(2))}")
        }
      }
    }

    if is_kept(grown) { grammar = grown }
  }

  grammar
}

fn add(edit grammar: Grammar<Char, Int>, name: Str, body: Str) {
  grammar.rules.push(Rule(name, body.char_list().map(symbol), grammar.rules.size))
}

// `tree` is written as `notation.outcome` writes it.
pub data Sentence { tokens: List<Char> = [], tree: Text = "" }

// Derives a sentence of one of these grammars, by choosing up to 60 rules at random. Most end
// early, so it takes the longest of a few.
pub fn sentence(edit rng: random.Rng, grammar: Grammar<Char, Int>) -> Sentence {
  var longest = Sentence {}
  for _ in 0..4 {
    var made = Sentence {}, choices = rng.between(1, 60)
    expand(edit rng, grammar, "S", edit choices, edit made)
    if made.tokens.size >= longest.tokens.size { longest = made }
  }

  longest
}

fn expand(
  edit rng: random.Rng,
  grammar: Grammar<Char, Int>,
  name: Str,
  edit choices: Int,
  edit made: Sentence,
) {
  // A name's first rule is a single token, so the sentence ends once the choices run out.
  rules = grammar.rules.filter(rule => rule.name == name)
  choices -= 1
  rule = rules[if choices < 0 { 0 } else { max(rng.below(rules.size), rng.below(rules.size)) }]
  made.tree.add("{rule.label}(")
  for part in rule.symbols {
    match part {
      :rule(inner) => expand(edit rng, grammar, inner, edit choices, edit made)
      :token(kind) => {
        made.tokens.push(kind)
        made.tree.push_char(kind)
      }
    }
  }

  made.tree.add(")")
}

// Drops, adds or replaces a token, as many times as there are to be typos.
pub fn damaged(edit rng: random.Rng, tokens: [Char], typos: Int) -> List<Char> {
  var result = copy tokens
  for _ in 0..typos {
    (at, typo) = (rng.below(result.size + 1), rng.below(3))
    if typo > 0 and at < result.size { _ = result.remove(at) }
    if typo < 2 { result.insert(at, Char(kinds[rng.below(kinds.size)])) }
  }

  result
}
