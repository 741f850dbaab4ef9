// Numbered grammars and stuck parsers for the engine's tests.

import ./inputs { Input }
import ./merging
import ./numbered { Numbered, Production }
import ./precedence { Rank }
import ./recognizer { Recognizer }
import ./repair/fallback/phrases { Blueprint }
import ./repair/prices { Cost, Prices }
import ./repair/search { Site }
import ./repair/stacks { Stacks }
import ./states
import ./tables { State, Tables }

const token_count = 65

// Reads rules such as "S=(S)S S=", whose first name is the start. A symbol's number is its ASCII
// code, so capital letters are names, and digits and most punctuation are tokens.
pub fn sample(rules: Str) -> Numbered {
  require rules.split(' ').all(is_rule)

  productions = rules.words().map(rule => {
    Production { name: rule[0], symbols: rule[2..].bytes.map(byte => Int(byte)) }
  })

  Numbered.new(List<Rank?>.filled(token_count, none), 26, productions, rules[0])
}

fn is_rule(word: Str) -> Bool {
  word.size >= 2
    and word[0] is 'A'..='Z'
    and word[1] == '='
    and word.bytes.all(byte => byte is '!'..='Z')
}

// A parser that has read as much as it can of some input.
pub data Stuck {
  tables: Tables,
  blueprint: Blueprint,
  prices: Prices,
  stack: List<State>,
  input: Input,
  at: Size,
}

// Every edit costs 1, except those of the tokens in `costs`.
pub fn Stuck.new(grammar: Numbered, text: Str, costs: [(u8, Cost?)] = []) -> Stuck {
  automaton = states.build(grammar)
  merged = merging.merge(automaton.resolve(grammar))
  tables = Tables(grammar, automaton, merged)
  blueprint = Blueprint(grammar, automaton, merged)
  var input = Input { tokens: text.bytes.map(byte => i32(byte)) + [numbered.end_token] }
  var reader = Recognizer()
  at = reader.read_all(tables, edit input)
  var by_token = List<Cost?>.filled(token_count, 1)
  for (token, cost) in costs { by_token[token] = cost }
  prices = Prices(1, by_token, text.bytes.map(byte => by_token[byte]))
  Stuck { tables, blueprint, prices, stack: reader.stack, input, at }
}

// A tree that has the parser's stack, for use with `site`.
pub fn Stuck.tree(self) -> Stacks {
  var tree = Stacks(@tables)
  _ = tree.add(stacks.Branch { base: stacks.bottom, pushed: @stack[1..] })
  tree
}

pub fn Stuck.site(self) -> Site {
  Site { prices: @prices, stack: @stack.size - 1, input: @input, error_at: @at }
}
