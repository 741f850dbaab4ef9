// Numbered grammars and stuck parsers for the engine's tests.

import ./inputs { Input }
import ./merging
import ./numbered { Numbered, Production }
import ./precedence { Rank }
import ./recognizer { Recognizer }
import ./repair/fallback/phrases { Blueprint }
import ./repair/meter { Meter }
import ./repair/prices { Cost, Prices }
import ./repair/sites { Site, Workspace }
import ./repair/stacks { Stacks }
import ./repair/tape { Tape }
import ./states
import ./tables { Tables }

const token_count = 65

// Reads rules such as "S=(S)S S=", whose first name is the start. A symbol's number is its ASCII
// code, so capital letters are names, and digits and most punctuation are tokens.
pub fn sample(rules: Str) -> Numbered {
  require rules.split(' ').all(is_rule)

  productions = rules.words().map(rule => {
    Production { name: rule[0], symbols: rule[2..].bytes.map(byte => Int(byte)) }
  })

  Numbered.new(List<Rank?>.filled(token_count, none), 26, productions, rules[0])
}

fn is_rule(word: Str) -> Bool {
  word.size >= 2
    and word[0] is 'A'..='Z'
    and word[1] == '='
    and word.bytes.all(byte => byte is '!'..='Z')
}

// A parser that has read as much as it can of some input.
pub data Stuck {
  tables: Tables,
  blueprint: Blueprint,
  prices: Prices,
  input: Input,
  at: Size,
  tape: Tape,
}

// Every edit costs 1, except those of the tokens in `costs`.
pub fn Stuck.new(grammar: Numbered, text: Str, costs: [(u8, Cost?)] = []) -> Stuck {
  automaton = states.build(grammar)
  merged = merging.merge(automaton.resolve(grammar))
  tables = Tables(grammar, automaton, merged)
  blueprint = Blueprint(grammar, automaton, merged)
  var input = Input { tokens: text.bytes.map(byte => i32(byte)) + [numbered.end_token] }
  var reader = Recognizer()
  at = reader.read_all(tables, edit input)
  var by_token = List<Cost?>.filled(token_count, 1)
  for (token, cost) in costs { by_token[token] = cost }
  prices = Prices(1, by_token, text.bytes.map(byte => by_token[byte]))
  var tree = Stacks(tables), tape = Tape(0)
  tape.read_on(edit tree, input, at)
  Stuck { tables, blueprint, prices, input, at, tape }
}

pub fn Stuck.site(self, max_edits: Size = 100) -> Site {
  Site { input: @input, tape: @tape, prices: @prices, max_edits }
}

pub const plenty = 1_000_000

// Has `plenty` of steps, and a tree that has read what the tape did.
pub fn Stuck.workspace(self) -> Workspace {
  var tree = Stacks(@tables), tape = Tape(0)
  tape.read_on(edit tree, @input, @at)
  Workspace { tree, meter: Meter(plenty) }
}

// The steps that a task takes in a fresh workspace.
pub fn Stuck.spent<T, E>(self, task: fn(edit Workspace) -> T fails E) -> Int fails E {
  var work = @workspace()
  _ = task(edit work)
  plenty - work.meter.left
}
