// What the fallback chooses, and what it's charged.

import ../samples { Stuck, plenty, sample }
import ./prices { Cost }

// The tokens that the fallback inserts and an x for each that it deletes, or else its obstacle.
data Outcome { edits: Text, steps: Int }

// What's chosen if the exhaustive search has found nothing.
fn fall_back(stuck: Stuck, max_edits: Size = 100) -> Outcome {
  var fallback = Fallback(stuck.blueprint, stuck.prices, none), work = stuck.workspace()
  (site, finding) = (stuck.site(max_edits), Finding { pricing: :callers, is_cut_short: true })
  edits = best_edits(site, [finding], edit fallback, edit work).map(spelled)
  Outcome { edits: edits else "{fallback.obstacle(site)}", steps: plenty - work.meter.left }
}

fn spelled(edits: [Edit]) -> Text {
  edits.map(change => "{Char(u8(change.inserted else 'x'))}").join("")
}

// The steps that it takes to find that an input needs more than `max_edits`.
fn steps_to_give_up(stuck: Stuck, max_edits: Size) -> Int {
  outcome = fall_back(stuck, max_edits)
  expect outcome.edits == "out_of_edits"
  outcome.steps
}

test "a place to resume costs three steps, and is only tried if it's unlike those before" {
  junk = Stuck(sample("S=123"), "?".repeat(100))
  expect steps_to_give_up(junk, 60) - steps_to_give_up(junk, 50) == 10 * 3

  // The ! is tried after none, one, two or all of 123, which push 0, 1, 2 and 1 states. A try costs
  // a step, one for each state copied, and one to read there. Nothing that begins with a ? is tried
  // again.
  unlike = Stuck(sample("S=123"), "{"?".repeat(20)}!{"?".repeat(80)}")
  expect steps_to_give_up(unlike, 50) - steps_to_give_up(junk, 50) == 4 + (0 + 1 + 2 + 1) + 4
}

test "the cheapest ending is used, or the shortest if that has too many edits" {
  stuck = Stuck(sample("S=(A A=111 A=22 A=3 A=4"), "(", [('2', 2), ('3', 9), ('4', 8)])
  expect fall_back(stuck, 3).edits == "111"
  expect fall_back(stuck, 1).edits == "4"
  expect fall_back(stuck, 0).edits == "out_of_edits"
}

test "a forbidden token is avoided, however dear the other ending is" {
  expect fall_back(Stuck(sample("S=(1 S=(222"), "(", [('1', none), ('2', 1000)])).edits == "222"
}

test "if no ending is allowed, the fallback still closes and skips what it can" {
  grammar = sample("S=A; A=(A) A=1")
  expect fall_back(Stuck(grammar, "(((??;", [(';', none)])).edits == "1)))xx"
  expect fall_back(Stuck(grammar, "(((", [(';', none)])).edits == "dead_end"
}

test "inserting more is weighed against deleting more" {
  nested = sample("S=(S) S=<S> S=1")
  expect fall_back(Stuck(nested, "(((<(1>)))")).edits == ")"
  expect fall_back(Stuck(nested, "(((<(((1>)))")).edits == "x"
  expect fall_back(Stuck(nested, "(((<(((1>)))", [('>', each(some(Cost(3)), none))])).edits == ")))"
}
