// A short way to write grammars in tests. Every symbol is one character: a capital letter is a
// name, and anything else is a token.

import lrparse { Associativity, Grammar, Level, Rule, Symbol }

// Reads rules such as "S=(S)S S=", whose first name is the start. A rule's label is its index.
pub fn grammar(rules: Str, take precedence: List<Level<Char, Int>> = []) -> Grammar<Char, Int> {
  var list = List<Rule<Char, Int>>()
  for rule in rules.words() {
    list.push(Rule(rule[..1], rule[2..].char_list().map(symbol), list.size))
  }

  Grammar { start: rules[..1], rules: list, precedence }
}

pub fn symbol(letter: Char) -> Symbol<Char> {
  if letter is 'A'..='Z' { :rule("{letter}") } else { :token(letter) }
}

pub fn level(associativity: Associativity, tokens: Str, labels: [Int] = []) -> Level<Char, Int> {
  Level { associativity, tokens: tokens.char_list(), labels }
}
