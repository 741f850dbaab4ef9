// Numbered grammars for the engine's tests.

import ./numbered { Numbered, Production }
import ./precedence { Rank }

const token_count = 65

// Reads rules such as "S=(S)S S=", whose first name is the start. A symbol's number is its ASCII
// code, so capital letters are names, and digits and most punctuation are tokens.
pub fn sample(rules: Str) -> Numbered {
  require rules.split(' ').all(is_rule)

  productions = rules.words().map(rule => {
    Production { name: rule[0], symbols: rule[2..].bytes.map(byte => Int(byte)) }
  })

  Numbered.new(List<Rank?>.filled(token_count, none), 26, productions, rules[0])
}

fn is_rule(word: Str) -> Bool {
  word.size >= 2
    and word[0] is 'A'..='Z'
    and word[1] == '='
    and word.bytes.all(byte => byte is '!'..='Z')
}
