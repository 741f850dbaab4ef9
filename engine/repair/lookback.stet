// Searches for fixes that begin before the token where the parser is stuck.
//
// Each beginning has a search of its own, on the stack that the parser had there. They take turns,
// cheapest first and then nearest first, so a distant one is only opened if it could still win.

import ./search { Search }
import ./sites { Fix, Site, Workspace }

pub type Lookback {
  pub readonly best: Fix?,
  // Whether its effort ran out while a better fix could still have been found.
  pub readonly is_cut_short: Bool = false,
  // How many more steps it may spend.
  effort: Int,
  // The first begins one token back.
  searches: List<Search>,
  // The cost that each search tries next, and how far back it begins.
  turns: Heap<(Int, Int)>,
}

pub fn Lookback.new(site: Site, effort: Int) -> Lookback {
  var turns = Heap<(Int, Int)>()
  if site.tape.earliest() < site.error_at() { turns.push((site.prices.lowest, 1), (a, b) => a < b) }
  Lookback { best: none, effort, searches: [], turns }
}

// Tries the fixes that cost less than `limit` and could beat `rival`, while its effort lasts.
pub fn Lookback.try_below(edit self, limit: Int, rival: Fix?, site: Site, edit work: Workspace) {
  while not @is_cut_short and @turns.peek() is some((cost, distance)) and cost < limit {
    start = site.error_at() - distance
    if not could_beat(rival, cost, start) or not could_beat(@best, cost, start) { break }

    @turns.pop((a, b) => a < b)
    reserve = work.meter.left - @effort
    is_finished = @effort > 0 and @take_turn(cost, distance, reserve, site, edit work)
    (@effort, @is_cut_short) = (work.meter.left - reserve, not is_finished)
  }
}

// Whether a fix that costs this much and begins there would win, if no error followed it.
fn could_beat(rival: Fix?, cost: Int, start: Int) -> Bool {
  fix = rival else return true
  (cost, 0, -start) < fix.standing()
}

// Returns false if the meter fell to `reserve` first. Running out of steps altogether is no worse,
// since there may be a fix without looking back.
fn Lookback.take_turn(
  edit self,
  cost: Int,
  distance: Int,
  reserve: Int,
  site: Site,
  edit work: Workspace,
) -> Bool {
  start = site.error_at() - distance
  if distance > @searches.size {
    work.meter.spend(1) catch _ { return false }
    @searches.push(Search.before_error(site, start))
    if site.tape.earliest() < start { @turns.push((cost, distance + 1), (a, b) => a < b) }
  }

  edit search = @searches[distance - 1]
  is_finished = search.try_all(cost, site, reserve, edit work) catch _ { false }
  if search.best is some(fix) and fix.beats(@best) { @best = fix }
  if search.next_cost() is some(next) { @turns.push((next, distance), (a, b) => a < b) }
  is_finished
}
