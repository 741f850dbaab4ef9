// Searches for fixes that begin before the token where the parser is stuck.
//
// Each beginning has a search of its own, on the stack that the parser had there. They take turns,
// cheapest first and then nearest first, so a distant one is only opened if it could still win.

import ./meter { Meter }
import ./search { Fix, Job, Search }
import ./stacks { Stacks }
import ./tape { Tape }

pub type Lookback {
  pub readonly best: Fix?,
  // Whether its effort ran out while a better fix could still have been found.
  pub readonly is_cut_short: Bool = false,
  error_at: Size,
  max_edits: Size,
  // How many more steps it may spend.
  effort: Int,
  // The first begins one token back.
  searches: List<Search>,
  // The cost that each search tries next, and how far back it begins.
  turns: Heap<(Int, Int)>,
}

// The tape is at the error.
pub fn Lookback.new(job: Job, tape: Tape, max_edits: Size, effort: Int) -> Lookback {
  var turns = Heap<(Int, Int)>()
  if tape.earliest() < tape.at { turns.push((job.prices.lowest, 1), (a, b) => a < b) }
  Lookback { best: none, error_at: tape.at, max_edits, effort, searches: [], turns }
}

// Tries the fixes that cost less than `limit` and could beat `rival`, while its effort lasts.
pub fn Lookback.try_below(
  edit self,
  limit: Int,
  rival: Fix?,
  job: Job,
  tape: Tape,
  edit tree: Stacks,
  edit meter: Meter,
) {
  while not @is_cut_short and @turns.peek() is some((cost, distance)) and cost < limit {
    start = @error_at - distance
    if not could_beat(rival, cost, start) or not could_beat(@best, cost, start) { break }

    @turns.pop((a, b) => a < b)
    reserve = meter.left - @effort
    is_finished =
      @effort > 0 and @take_turn(cost, distance, reserve, job, tape, edit tree, edit meter)
    (@effort, @is_cut_short) = (meter.left - reserve, not is_finished)
  }
}

// Whether a fix that costs this much and begins there would win, if no error followed it.
fn could_beat(rival: Fix?, cost: Int, start: Int) -> Bool {
  fix = rival else return true
  (cost, 0, -start) < fix.standing()
}

// Returns false if the meter fell to `reserve` first. Running out of steps altogether is no worse,
// since there may be a fix without looking back.
fn Lookback.take_turn(
  edit self,
  cost: Int,
  distance: Int,
  reserve: Int,
  job: Job,
  tape: Tape,
  edit tree: Stacks,
  edit meter: Meter,
) -> Bool {
  start = @error_at - distance
  site = job.site(tape.stack_at(start), @error_at)
  if distance > @searches.size {
    meter.spend(1) catch _ { return false }
    @searches.push(Search.before_error(site, start, @max_edits))
    if tape.earliest() < start { @turns.push((cost, distance + 1), (a, b) => a < b) }
  }

  edit search = @searches[distance - 1]
  is_finished = search.try_all(cost, site, reserve, edit tree, edit meter) catch _ { false }
  if search.best is some(fix) and fix.beats(@best) { @best = fix }
  if search.next_cost() is some(next) { @turns.push((next, distance), (a, b) => a < b) }
  is_finished
}
