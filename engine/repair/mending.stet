// Repairs a whole input, one syntax error after another. This is the way into the folder.
//
// It reads the input with a tape (tape.stet), which keeps its stacks in a tree (stacks.stet). Where
// the tape is stuck it makes a site (sites.stet), and choosing.stet picks the best of the fixes
// that come from two places:
//
// - exhaustive.stet tries every combination of edits, cheapest first, while its steps last. It has
//   a search (search.stet) from the stuck token, and more from earlier ones (lookback.stet).
// - fallback.stet takes over if that's cut short. It only closes what's open and deletes tokens.
//
// Both get each edit's cost from prices.stet, and pay for their work in steps (meter.stet).

import ../inputs { Input }
import ../tables { Tables }
import ./choosing { choose_fix }
import ./exhaustive
import ./fallback { Fallback }
import ./fallback/phrases { Blueprint }
import ./meter { Meter, Obstacle }
import ./prices { Prices }
import ./sites { Edit, Site, Workspace }
import ./stacks { Stacks }
import ./tape { Tape }

// The limits on one repair. Reading the valid parts of the input costs nothing.
pub data Budget {
  // How many tokens may be inserted or deleted in all.
  max_edits: Size = 100,
  // How many steps may go on trying fixes in all. A step is about one table lookup. It isn't a
  // limit on time, since finding an ending and going far down the stack cost no steps.
  max_steps: Size = 10_000_000,
  // How many of those steps may go on trying every combination of edits at one error. After that,
  // the fallback only tries closing what's open and skipping tokens, which may take more edits.
  // Looking back may take as many again. If either is cut short, both may be repeated at equal
  // prices.
  exhaustive_steps: Size = 100_000,
}

// The parser was stuck at token `at`, and these edits got it going again.
pub data Mended { at: Size, edits: List<Edit> }

pub data GaveUp { at: Size, obstacle: Obstacle, mended: List<Mended> }

// Returns each error with its edits, in the order of their places. A fix may begin up to
// `look_back` tokens before its error.
pub fn find_edits(
  tables: Tables,
  blueprint: Blueprint,
  input: Input,
  prices: Prices,
  look_back: Size,
  budget: Budget,
) -> List<Mended> fails GaveUp {
  claim if succeeds { result.sum(error => error.edits.size) <= budget.max_edits }

  // All the errors share one meter, which starts with `max_steps`.
  claim Meter.new.calls.size <= 1
  claim before Meter.new(steps) { steps == budget.max_steps }

  // The exhaustive search gets all of its steps, unless that would leave less than half. So does
  // looking back, of the steps that remain.
  claim before exhaustive.run_searches(_, effort, rest) {
    is_share(effort.at_error, budget.exhaustive_steps, rest.meter.left)
      and is_share(effort.before_error, budget.exhaustive_steps, rest.meter.left - effort.at_error)
  }

  equal_prices = prices.levelled()
  var fallback = Fallback(blueprint, prices, equal_prices)
  var work = Workspace { tree: Stacks(tables), meter: Meter(budget.max_steps) }
  var tape = Tape(look_back)
  var mended = List<Mended>(), room = budget.max_edits
  end = input.tokens.size
  tape.read_on(edit work.tree, input, end)
  while tape.at < end {
    at = tape.at
    site = Site { input, tape, prices, max_edits: room }
    fix = choose_fix(
      site,
      equal_prices,
      budget.exhaustive_steps,
      edit fallback,
      edit work,
    ) catch obstacle {
      fail GaveUp { at, obstacle, mended }
    }

    if fix.size > room { panic("a fix keeps to the budget") }

    tape.go_back(fix[0].at)
    for change in fix {
      tape.read_on(edit work.tree, input, change.at)
      tape.make_edit(edit work.tree, change.inserted)
    }

    room -= fix.size
    mended.push(Mended { at, edits: fix })
    tape.read_on(edit work.tree, input, end)
  }

  mended
}

spec fn is_share(steps: Int, wanted: Int, left: Int) -> Bool {
  steps <= wanted and 2 * steps <= left and (steps == wanted or 2 * steps >= left - 1)
}
