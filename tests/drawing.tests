// Random grammars and inputs, in the notation of notation.stet.

import lrparse { Associativity, Grammar, Level, SoftKeyword }
import random
import ./notation { grammar }

// Returns a small grammar over the tokens a, b and c. Half of these have precedence. Half put the
// same few names in several contexts, which is where merging states goes wrong.
pub fn random_grammar(edit rng: random.Rng) -> Grammar<Char, Int> {
  var rules = ""
  if rng.chance(0.5) {
    for _ in 0..rng.between(2, 5) {
      rules.add(
        "S={draw(edit rng, "abc", 1)}{draw(edit rng, "AB", 1)}{draw(edit rng, "abc", rng.below(3))} "
      )
    }

    body = draw(edit rng, "abcC", rng.below(3))
    rules.add(
      "A={body} B={body}{draw(edit rng, "abc", rng.below(2))} C={draw(edit rng, "abc", rng.below(2))} "
    )
  } else {
    for name in "SABC".chars {
      rules.add("{name}={draw(edit rng, "aabbccABC", rng.below(4))} ")
    }
  }

  for _ in 0..rng.below(4) {
    rules.add("{draw(edit rng, "SABC", 1)}={draw(edit rng, "aabbccSABC", rng.below(4))} ")
  }

  var result = grammar(rules)
  if rng.chance(0.5) { return result }
  for _ in 0..3 {
    result.precedence.push(Level { associativity: Associativity.all[rng.below(3)] })
  }

  for token in "abc".chars {
    if edit result.precedence.get(rng.below(4)) is some(chosen) { chosen.tokens.push(token) }
  }

  for label in 0..result.rules.size {
    if edit result.precedence.get(rng.below(6)) is some(chosen) { chosen.labels.push(label) }
  }

  result
}

// Makes about half of these kinds soft, each standing for one of the rest.
pub fn randomly_softened(
  edit rng: random.Rng,
  rules: Grammar<Char, Int>,
  kinds: Str = "abc?",
) -> Grammar<Char, Int> {
  var shuffled = kinds.char_list()
  rng.shuffle(edit shuffled)
  count = rng.between(1, kinds.size - 1)
  soft_keywords = shuffled[..count].map(
    keyword => SoftKeyword(keyword, shuffled[rng.between(count, kinds.size - 1)])
  )

  Grammar { ..rules, soft_keywords }
}

pub fn draw(edit rng: random.Rng, letters: Str, count: Int) -> Text {
  var drawn = ""
  for _ in 0..count { drawn.push(letters[rng.below(letters.size)]) }
  drawn
}

// Every string of a, b and c that has at most this many letters.
pub fn inputs_up_to(size: Int) -> List<List<Char>> {
  var inputs: List<List<Char>> = [[]], done = 0
  while inputs[done].size < size {
    for letter in "abc".chars { inputs.push(inputs[done] + [letter]) }
    done += 1
  }

  inputs
}

pub fn random_input(edit rng: random.Rng) -> List<Char> {
  List.filled_by(rng.below(9), _ => Char("aabbcc?"[rng.below(7)]))
}
