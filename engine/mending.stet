// Repairs a whole input, one syntax error after another.

import ./endings { Endings }
import ./finishing
import ./lookback { Lookback }
import ./meter { Meter, Obstacle }
import ./phrases { Finisher }
import ./search { Edit, Fix, Job, Search, Site }
import ./stacks { Stacks }
import ./tables { Tables }
import ./tape { Tape }

// The limits on one repair. Reading the valid parts of the input costs nothing.
pub data Budget {
  // How many tokens may be inserted or deleted in all.
  max_edits: Size = 100,
  // How much searching there may be in all. A step is about one table lookup.
  max_steps: Size = 10_000_000,
  // How many of those steps may go on trying every combination of edits at one error. After that,
  // it only tries closing what's open and skipping tokens, which is quick but may take more edits.
  // Looking back may take as many again.
  exhaustive_steps: Size = 100_000,
}

// The parser was stuck at `input[at]`, and these edits got it going again.
pub data Mended { at: Size, edits: List<Edit> }

pub data GaveUp { at: Size, obstacle: Obstacle, mended: List<Mended> }

// Returns each error with its edits, in the order of their places. A fix may begin up to
// `look_back` tokens before its error.
pub fn find_edits(
  tables: Tables,
  job: Job,
  finisher: Finisher,
  look_back: Size,
  budget: Budget,
) -> List<Mended> fails GaveUp {
  claim if succeeds { result.sum(error => error.edits.size) <= budget.max_edits }

  // All the errors share one meter, which starts with `max_steps`.
  claim Meter.new.calls.size <= 1
  claim before Meter.new(steps) { steps == budget.max_steps }

  // The exhaustive search gets all of its steps, unless that would leave less than half. So does
  // looking back, of the steps that remain.
  claim before search_exhaustively(_, _, _, effort, _, rest) {
    is_share(effort.at_error, budget.exhaustive_steps, rest.left)
      and is_share(effort.before_error, budget.exhaustive_steps, rest.left - effort.at_error)
  }

  var choices = finishing.endings_for(finisher, job.prices)
  var tree = Stacks(tables), tape = Tape(look_back), meter = Meter(budget.max_steps)
  var mended = List<Mended>(), room = budget.max_edits
  tape.read_on(edit tree, job.input, job.stand_ins)
  while tape.at < job.input.size {
    at = tape.at

    // Half of the steps are held back, so that one hard error can't use them all in vain.
    at_error = min(budget.exhaustive_steps, meter.left / 2)
    before_error = min(budget.exhaustive_steps, (meter.left - at_error) / 2)
    effort = Effort { at_error, before_error }
    fix = match search_exhaustively(job, tape, room, effort, edit tree, edit meter) {
      :found(best) => best.edits
      :cut_short(rival) =>
        fall_back(job.site(tape.stack, at), edit choices, rival, room, edit tree, edit meter)
    } catch obstacle {
      fail GaveUp { at, obstacle, mended }
    }

    if fix.size > room { panic("a fix keeps to the budget") }

    tape.go_back(fix[0].at)
    for change in fix {
      tape.read_on(edit tree, job.input[..change.at], job.stand_ins)
      tape.make_edit(edit tree, change.inserted)
    }

    room -= fix.size
    mended.push(Mended { at, edits: fix })
    tape.read_on(edit tree, job.input, job.stand_ins)
  }

  mended
}

spec fn is_share(steps: Int, wanted: Int, left: Int) -> Bool {
  steps <= wanted and 2 * steps <= left and (steps == wanted or 2 * steps >= left - 1)
}

// The steps for fixes that begin at the error, and for those that begin before it. They're kept
// apart, so that looking back never costs the first search a fix.
data Effort { at_error: Int, before_error: Int }

// `cut_short` means that the search at the error spent its effort and found nothing. It has the
// best fix that looking back found.
type Finding = found(Fix) | cut_short(Fix?)

// The two searches keep pace by cost, so that neither tries what the other has already beaten. The
// tape is at the error.
fn search_exhaustively(
  job: Job,
  tape: Tape,
  max_edits: Size,
  effort: Effort,
  edit tree: Stacks,
  edit meter: Meter,
) -> Finding fails Obstacle {
  var reserve = meter.left - effort.at_error, is_finished = true
  var here = Search.at_error(job.site(tape.stack, tape.at), max_edits, edit tree, edit meter)
  var earlier = Lookback(job, tape, max_edits, effort.before_error)
  while is_finished and here.next_cost() is some(cost) {
    left = meter.left
    earlier.try_below(cost, here.best, job, tape, edit tree, edit meter)
    reserve -= left - meter.left
    if earlier.best is some(fix) and fix.rank < cost { break }
    is_finished = here.try_all(cost, job.site(tape.stack, tape.at), reserve, edit tree, edit meter)
  }

  earlier.try_below(Int.max_value(), here.best, job, tape, edit tree, edit meter)
  if here.best is none and not is_finished { return :cut_short(earlier.best) }
  if earlier.best is some(fix) and fix.beats(here.best) { return :found(fix) }
  :found(here.best else fail here.obstacle())
}

// Returns the quick fix, unless `rival` beats it.
fn fall_back(
  site: Site,
  edit choices: [Endings],
  rival: Fix?,
  max_edits: Size,
  edit tree: Stacks,
  edit meter: Meter,
) -> List<Edit> fails Obstacle {
  found = rival
    else return finishing.rough_fix(site, edit choices, max_edits, edit tree, edit meter).edits

  // Each edit costs at least 1, so a longer fix would lose. Without this limit, every error could
  // skip to the end of the input in vain.
  most = min(max_edits, found.rank)
  draft = finishing.rough_fix(site, edit choices, most, edit tree, edit meter) catch _ {
    return found.edits
  }

  rough = site.judge(draft, edit tree, edit meter) catch _ { return found.edits }
  if rough.beats(found) { rough.edits } else { found.edits }
}
