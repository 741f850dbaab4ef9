// Runs the two exhaustive searches for one error: from the stuck token, and from before it.

import ./lookback { Lookback }
import ./meter { Meter, Obstacle }
import ./prices { Pricing }
import ./search { Search }
import ./sites { Fix, Site, Workspace }

// The steps for fixes that begin at the error, and for those that begin before it. They're kept
// apart, so that looking back never costs the first search a fix.
pub data Effort { at_error: Int, before_error: Int }

// Half of the steps are held back, so that one hard error can't use them all in vain.
pub fn Effort.new(exhaustive_steps: Size, meter: Meter) -> Effort {
  at_error = min(exhaustive_steps, meter.left / 2)
  Effort { at_error, before_error: min(exhaustive_steps, (meter.left - at_error) / 2) }
}

// What the two searches found under one pricing. There's an obstacle if the one at the error ended
// with no fix, and not for want of steps.
pub data Finding {
  pricing: Pricing,
  here: Fix? = none,
  earlier: Fix? = none,
  is_cut_short: Bool,
  obstacle: Obstacle? = none,
}

// The two keep pace by cost, so that neither tries what the other has already beaten.
pub fn run_searches(site: Site, effort: Effort, edit work: Workspace) -> Finding fails Obstacle {
  pricing = site.prices.pricing
  var reserve = work.meter.left - effort.at_error, is_finished = true
  var here = Search.at_error(site, edit work)
  var earlier = Lookback(site, effort.before_error)
  while is_finished and here.next_cost() is some(cost) {
    left = work.meter.left
    earlier.try_below(cost, here.best, site, edit work)
    reserve -= left - work.meter.left

    // A fix that loses at equal prices could still be the better one at the caller's.
    if pricing == :callers and earlier.best is some(fix) and fix.rank < cost { break }
    is_finished = here.try_all(cost, site, reserve, edit work)
  }

  earlier.try_below(Int.max_value(), here.best, site, edit work)
  Finding {
    pricing,
    here: here.best,
    earlier: earlier.best,
    is_cut_short: not is_finished or earlier.is_cut_short,
    obstacle: if is_finished and here.best is none { here.obstacle(site) } else { none },
  }
}
