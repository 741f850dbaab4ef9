// Repairs a whole input, one syntax error after another.

import ../inputs { Input }
import ../tables { Tables }
import ./fallback/phrases { Blueprint }
import ./finishing { Finding, Route }
import ./lookback { Lookback }
import ./meter { Meter, Obstacle }
import ./prices { Prices }
import ./search { Search }
import ./sites { Edit, Site, Workspace }
import ./stacks { Stacks }
import ./tape { Tape }

// The limits on one repair. Reading the valid parts of the input costs nothing.
pub data Budget {
  // How many tokens may be inserted or deleted in all.
  max_edits: Size = 100,
  // How many steps may go on trying fixes in all. A step is about one table lookup. It isn't a
  // limit on time, since finding an ending and going far down the stack cost no steps.
  max_steps: Size = 10_000_000,
  // How many of those steps may go on trying every combination of edits at one error. After that,
  // the fallback only tries closing what's open and skipping tokens, which may take more edits.
  // Looking back may take as many again. If either is cut short, both may be repeated at equal
  // prices.
  exhaustive_steps: Size = 100_000,
}

// The parser was stuck at token `at`, and these edits got it going again.
pub data Mended { at: Size, edits: List<Edit> }

pub data GaveUp { at: Size, obstacle: Obstacle, mended: List<Mended> }

// Returns each error with its edits, in the order of their places. A fix may begin up to
// `look_back` tokens before its error.
pub fn find_edits(
  tables: Tables,
  blueprint: Blueprint,
  input: Input,
  prices: Prices,
  look_back: Size,
  budget: Budget,
) -> List<Mended> fails GaveUp {
  claim if succeeds { result.sum(error => error.edits.size) <= budget.max_edits }

  // All the errors share one meter, which starts with `max_steps`.
  claim Meter.new.calls.size <= 1
  claim before Meter.new(steps) { steps == budget.max_steps }

  // The exhaustive search gets all of its steps, unless that would leave less than half. So does
  // looking back, of the steps that remain.
  claim before search_exhaustively(_, effort, _, rest) {
    is_share(effort.at_error, budget.exhaustive_steps, rest.meter.left)
      and is_share(effort.before_error, budget.exhaustive_steps, rest.meter.left - effort.at_error)
  }

  var pricings: List<Prices> = [prices]
  if prices.levelled() is some(level) { pricings.push(level) }
  var routes = finishing.routes_for(blueprint, pricings)
  var work = Workspace { tree: Stacks(tables), meter: Meter(budget.max_steps) }
  var tape = Tape(look_back)
  var mended = List<Mended>(), room = budget.max_edits
  end = input.tokens.size
  tape.read_on(edit work.tree, input, end)
  while tape.at < end {
    at = tape.at
    site = Site { input, tape, prices, max_edits: room }
    fix = fix_error(site, pricings, edit routes, budget, edit work) catch obstacle {
      fail GaveUp { at, obstacle, mended }
    }

    if fix.size > room { panic("a fix keeps to the budget") }

    tape.go_back(fix[0].at)
    for change in fix {
      tape.read_on(edit work.tree, input, change.at)
      tape.make_edit(edit work.tree, change.inserted)
    }

    room -= fix.size
    mended.push(Mended { at, edits: fix })
    tape.read_on(edit work.tree, input, end)
  }

  mended
}

// A search that isn't cut short finds the best fix. One that is may have spent its steps on cheap
// edits that lead nowhere, so then the error is also fixed as it would be at equal prices.
fn fix_error(
  site: Site,
  pricings: [Prices],
  edit routes: [Route],
  budget: Budget,
  edit work: Workspace,
) -> List<Edit> fails Obstacle {
  effort = Effort(budget, work.meter)
  var findings: List<Finding> = [search_exhaustively(site, effort, :at_the_best, edit work)]
  if findings[0].is_cut_short and pricings.get(1) is some(prices) {
    (level, share) = (Site { ..site, prices }, Effort(budget, work.meter))
    second = some(search_exhaustively(level, share, :separately, edit work)) catch :out_of_steps {
      none
    }

    if second is some(finding) { findings.push(finding) }
  }

  finishing.best_fix(findings, edit routes, edit work)
}

spec fn is_share(steps: Int, wanted: Int, left: Int) -> Bool {
  steps <= wanted and 2 * steps <= left and (steps == wanted or 2 * steps >= left - 1)
}

// The steps for fixes that begin at the error, and for those that begin before it. They're kept
// apart, so that looking back never costs the first search a fix.
data Effort { at_error: Int, before_error: Int }

// Half of the steps are held back, so that one hard error can't use them all in vain.
fn Effort.new(budget: Budget, meter: Meter) -> Effort {
  at_error = min(budget.exhaustive_steps, meter.left / 2)
  Effort { at_error, before_error: min(budget.exhaustive_steps, (meter.left - at_error) / 2) }
}

// Whether the search at the error stops once looking back has beaten it. At prices that aren't the
// caller's it mustn't, since its fix could still be the better one at theirs.
type Stopping = at_the_best | separately

// The two searches keep pace by cost, so that neither tries what the other has already beaten.
fn search_exhaustively(
  site: Site,
  effort: Effort,
  stopping: Stopping,
  edit work: Workspace,
) -> Finding fails Obstacle {
  var reserve = work.meter.left - effort.at_error, is_finished = true
  var here = Search.at_error(site, edit work)
  var earlier = Lookback(site, effort.before_error)
  while is_finished and here.next_cost() is some(cost) {
    left = work.meter.left
    earlier.try_below(cost, here.best, site, edit work)
    reserve -= left - work.meter.left
    if stopping == :at_the_best and earlier.best is some(fix) and fix.rank < cost { break }
    is_finished = here.try_all(cost, site, reserve, edit work)
  }

  earlier.try_below(Int.max_value(), here.best, site, edit work)
  Finding {
    site,
    here: here.best,
    earlier: earlier.best,
    is_cut_short: not is_finished or earlier.is_cut_short,
    obstacle: if is_finished and here.best is none { here.obstacle(site) } else { none },
  }
}
