// A short way to write grammars in tests and scripts. Every symbol is one character: a capital
// letter is a name, and anything else is a token.

import lrparse { Associativity, Grammar, Level, Rule, SoftKeyword, Symbol }

// Reads rules such as "S=(S)S S=", whose first name is the start. A rule's label is its index.
pub fn grammar(rules: Str, take precedence: List<Level<Char, Int>> = []) -> Grammar<Char, Int> {
  require is_rule(rules) and rules.words().all(is_rule)

  var list = List<Rule<Char, Int>>()
  for rule in rules.words() {
    list.push(Rule(rule[..1], rule[2..].char_list().map(symbol), list.size))
  }

  Grammar { start: rules[..1], rules: list, precedence }
}

fn is_rule(text: Str) -> Bool { text.size >= 2 and text[0] is 'A'..='Z' and text[1] == '=' }

// Gives a grammar soft keywords such as "o=n b=n", in which o and b each stand for n.
pub fn softened(rules: Grammar<Char, Int>, keywords: Str) -> Grammar<Char, Int> {
  require keywords.words().all(word => word.size == 3 and word[1] == '=')

  soft_keywords = keywords.words().map(word => SoftKeyword(Char(word[0]), Char(word[2])))
  Grammar { ..rules, soft_keywords }
}

pub fn symbol(letter: Char) -> Symbol<Char> {
  if letter is 'A'..='Z' { :rule("{letter}") } else { :token(letter) }
}

pub fn level(associativity: Associativity, tokens: Str, labels: [Int] = []) -> Level<Char, Int> {
  Level { associativity, tokens: tokens.char_list(), labels }
}

// An n is a number.
pub const sums = "E=E+T E=T T=T*F T=F F=(E) F=n"

// An s is a string.
pub const json = `V=s V=n V={} V={M} V=[] V=[L] M=s:V M=M,s:V L=V L=L,V`

// An i is a name, and an f is IF. These need rules for L, which is a list of them.
pub const statements = `S=i=n; S={L} S=f(i){L}`
pub const left_recursive = "L= L=LS {statements}"
pub const right_recursive = "L= L=SL {statements}"
