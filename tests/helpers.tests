// Parses and repairs tokens that are their own kinds, and describes what comes of it.

import lrparse { Budget, Children, Edit, FixedError, Parser, Policy, Repaired }
import ./notation { grammar }

// Returns the parse tree, as in "0(1(n)+1(n))", or where the error is and what was expected.
pub fn outcome(parser: Parser<Char, Int>, input: [Char]) -> Text {
  parser.parse(input, c => c, show) catch e {
    "error at {e.at}: {e.expected}{if e.could_end { " or the end" } else { "" }}"
  }
}

fn show(label: Int, edit children: Children<Char, Text>) -> Text {
  var text = "{label}("
  for at in 0..children.size {
    text.add(if children.is_token(at) { "{children.token(at)}" } else { children.value(at) })
  }

  text + ")"
}

// With no exhaustive search, every fix is the fallback's.
pub const fallback_only = Budget { exhaustive_steps: 0 }
pub const fallback_with_room = Budget { ..fallback_only, max_edits: 1000 }

pub fn repaired(
  parser: Parser<Char, Int>,
  input: [Char],
  budget: Budget = Budget {},
  policy: Policy<Char> = Policy.plain(),
) -> Repaired<Char, Char> {
  parser.repair(input, c => c, (kind, _) => kind, budget, policy)
}

// The errors that repair fixes, whether or not it gets to the end.
pub fn fixed_errors(
  parser: Parser<Char, Int>,
  input: [Char],
  budget: Budget,
  policy: Policy<Char> = Policy.plain(),
) -> List<FixedError<Char>> {
  repaired(parser, input, budget, policy).errors catch e { e.errors }
}

// Describes each error, as in "at 1: +a0 -1 costs 2" for inserting an a at 0 and deleting token 1.
pub fn report(rules: Str, text: Str, policy: Policy<Char>, budget: Budget = Budget {}) -> Text {
  parser = grammar(rules).compile()
  result = repaired(parser, text.char_list(), budget, policy) catch e {
    return (e.errors.map(describe) + ["{e.obstacle} at {e.at}"]).join("; ")
  }

  result.errors.map(describe).join("; ")
}

fn describe(error: FixedError<Char>) -> Text {
  edits = error.edits.map(change => match change {
    :insert(at, kind) => "+{kind}{at}"
    :delete(at) => "-{at}"
  })

  "at {error.at}: {edits.join(" ")} costs {error.cost}"
}

// Makes the edits from right to left, so that their indexes stay as they are.
pub fn edited(input: [Char], edits: [Edit<Char>]) -> List<Char> {
  var tokens = copy input
  for change in reverse edits {
    match change {
      :insert(at, kind) => tokens.insert(at, kind)
      :delete(at) => _ = tokens.remove(at)
    }
  }

  tokens
}
