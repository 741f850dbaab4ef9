// Callers have tuned their budgets, so a change mustn't move the point at which one is enough
// unless it means to. These answers were recorded from the code, and the policy that sets nothing
// has them too.

import lrparse { Budget, Edit, Policy }
import ./helpers { repaired }
import ./notation { grammar, softened, sums }

// Repairs a sum under each limit from 0 up, and lists the limits at which the outcome changes.
fn turning_points(text: Str, budget_of: fn(Size) -> Budget) -> Text {
  parser = grammar(sums).compile()
  policy = each(Policy<Char>.plain(), Policy<Char>())
  var outcomes = List.filled_by(400, limit => {
    result = repaired(parser, text.char_list(), budget_of(limit), policy) catch e {
      return (limit, "{e.obstacle} at {e.at}")
    }

    (limit, result.tokens.map(c => "{c}").join(""))
  })

  outcomes.dedup_by(pair => pair.1)
  outcomes.map(((limit, outcome)) => "{limit}: {outcome}").join(", ")
}

fn by_max_steps(text: Str) -> Text { turning_points(text, max_steps => Budget { max_steps }) }

test by_max_steps {
  "n?n"        => "0: out_of_steps at 1, 35: n, 120: n+n"
  "(n+*n+n))n" => "0: out_of_steps at 3, 35: out_of_steps at 8, 100: (n+n*n+n), 274: (n+n*n+n)+n, 282: (n+n*n+n), 300: (n+n*n+n)+n"
  "((+"        => "0: out_of_steps at 2, 22: out_of_steps at 3, 163: ((n+n))"
}

fn by_exhaustive_steps(text: Str) -> Text {
  turning_points(text, exhaustive_steps => Budget { exhaustive_steps })
}

test by_exhaustive_steps {
  "n?n"        => "0: n, 60: n+n"
  "(n+*n+n))n" => "0: (n+n*n+n), 68: (n+n*n+n)+n"
}

fn by_max_edits(text: Str) -> Text { turning_points(text, max_edits => Budget { max_edits }) }

test by_max_edits {
  "n?n" => "0: out_of_edits at 1, 2: n+n"
  "((+" => "0: out_of_edits at 2, 1: out_of_edits at 3, 4: ((n+n))"
}

// The least `max_steps` with which the fallback deletes just the ?. A k stands for an i here, but
// only once it has unwound the list in vain.
fn steps_to_skip_junk(text: Str) -> Int? {
  parser = softened(grammar("S=aLk S=bLc L= L=iL"), "k=i").compile()
  deletion = Edit<Char>.delete(try text.find('?'))
  for max_steps in 0..100 {
    budget = Budget { max_steps, exhaustive_steps: 0 }
    result = repaired(parser, text.char_list(), budget) catch _ { continue }
    if result.errors.size == 1 and result.edits == [deletion] { return max_steps }
  }

  none
}

test "trying a soft keyword as itself costs steps, even if it then stands for another kind" {
  expect steps_to_skip_junk("biii?ic") == 33
  expect steps_to_skip_junk("biii?kc") == 43
  expect steps_to_skip_junk("biiiii?ic") == 37
  expect steps_to_skip_junk("biiiii?kc") == 51
}
