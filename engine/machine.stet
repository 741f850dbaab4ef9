// The textbook LR parser, which makes one move at a time. It's only for claims, which compare the
// recognizer with it.

import ./inputs { Input }
import ./tables { Tables }

pub spec data Moves { count: Int }

// Whether the parser, with this stack, shifts all of the input in some number of moves.
pub spec fn will_accept(tables: Tables, stack: [Int], input: [Int]) -> Bool {
  opaque

  any moves: Moves { accepts_within(tables, stack, input, moves) }
}

pub spec fn accepts_within(tables: Tables, stack: [Int], input: [Int], moves: Moves) -> Bool {
  decreases moves.count

  if input.size == 0 { return true }
  if stack.size == 0 or moves.count <= 0 { return false }
  action = tables.action(stack[stack.size - 1], input[0])
  fewer = Moves { count: moves.count - 1 }
  if action > 0 {
    return accepts_within(tables, stack + [action], input[1..], fewer)
  }

  action < 0 and accepts_within(tables, reduced(tables, stack, -1 - action), input, fewer)
}

// The stack after a reduction, or an empty one if it's too short for the rule.
pub spec fn reduced(tables: Tables, stack: [Int], rule: Int) -> [Int] {
  kept = stack.size - tables.rule_size(rule)
  if kept <= 0 { return [] }
  stack[..kept] + [tables.target(stack[kept - 1], rule)]
}

pub proof fn accepts_at_the_end(tables: Tables, stack: [Int]) {
  claim will_accept(tables, stack, [])
}

// A move doesn't change whether the parser will accept.
pub proof fn one_move(tables: Tables, stack: [Int], input: [Int]) {
  require stack.size > 0, input.size > 0

  spec action = tables.action(stack[stack.size - 1], input[0])

  claim will_accept(tables, stack, input)
    == if action > 0 {
      will_accept(tables, stack + [action], input[1..])
    } else {
      action < 0 and will_accept(tables, reduced(tables, stack, -1 - action), input)
    }

  next = if action > 0 { stack + [action] } else { reduced(tables, stack, -1 - action) }
  rest = if action > 0 { input[1..] } else { input }

  prove every moves: Moves {
    if action != 0 and accepts_within(tables, next, rest, moves) {
      accepts_within(tables, stack, input, Moves { count: max(moves.count, 0) + 1 })
    }
  }
}

// Any tokens that are still to come.
pub spec data Rest { tokens: List<Int> }

pub proof fn one_move_before_any(tables: Tables, stack: [Int], token: Int) {
  claim if stack.last() is some(state) {
    action = tables.action(state, token)
    every rest: Rest {
      will_accept(tables, stack, [token] + rest.tokens)
        == if action > 0 {
          will_accept(tables, stack + [action], rest.tokens)
        } else {
          action < 0
            and will_accept(tables, reduced(tables, stack, -1 - action), [token] + rest.tokens)
        }
    }
  }

  if stack.last() is some(state) {
    action = tables.action(state, token)
    prove every rest: Rest {
      will_accept(tables, stack, [token] + rest.tokens)
        == if action > 0 {
          will_accept(tables, stack + [action], rest.tokens)
        } else {
          action < 0
            and will_accept(tables, reduced(tables, stack, -1 - action), [token] + rest.tokens)
        }
    } by {
      one_move(tables, stack, [token] + rest.tokens)
    }
  }
}

// What `input.tokens[start..end]` is read as, by a parser that has this stack before it. A token
// that has a stand-in is replaced by it, unless the parser can shift it after those before.
pub spec fn readings(tables: Tables, stack: [Int], input: Input, start: Int, end: Int) -> [Int] {
  decreases end

  claim if 0 <= start <= end <= input.tokens.size { result.size == end - start }

  if not 0 <= start < end <= input.tokens.size { return [] }
  before = readings(tables, stack, input, start, end - 1)
  as_itself = before + [Int(input.tokens[end - 1])]
  if input.stand_ins.get(end - 1) is some(some(other))
      and not will_accept(tables, stack, as_itself) {
    before + [Int(other)]
  } else {
    as_itself
  }
}

// How a token is read doesn't depend on those after it.
pub proof fn readings_only_grow(
  tables: Tables,
  stack: [Int],
  input: Input,
  start: Int,
  middle: Int,
  end: Int,
) {
  require 0 <= start <= middle <= end <= input.tokens.size
  decreases end

  claim readings(tables, stack, input, start, end)[..middle - start]
    == readings(tables, stack, input, start, middle)

  if middle < end {
    readings_only_grow(tables, stack, input, start, middle, end - 1)
  }
}

// Input that's accepted has no syntax error partway through.
pub proof fn shifts_the_start(tables: Tables, stack: [Int], start: [Int], rest: [Int]) {
  claim if will_accept(tables, stack, start + rest) { will_accept(tables, stack, start) }

  prove every moves: Moves {
    if accepts_within(tables, stack, start + rest, moves) {
      accepts_within(tables, stack, start, moves)
    }
  } by {
    shifts_the_start_within(tables, stack, start, rest, moves)
  }
}

proof fn shifts_the_start_within(
  tables: Tables,
  stack: [Int],
  start: [Int],
  rest: [Int],
  moves: Moves,
) {
  require accepts_within(tables, stack, start + rest, moves)
  decreases moves.count

  claim accepts_within(tables, stack, start, moves)

  if start.size > 0 {
    action = tables.action(stack[stack.size - 1], start[0])
    fewer = Moves { count: moves.count - 1 }
    if action > 0 {
      shifts_the_start_within(tables, stack + [action], start[1..], rest, fewer)
    } else {
      shifts_the_start_within(tables, reduced(tables, stack, -1 - action), start, rest, fewer)
    }
  }
}
