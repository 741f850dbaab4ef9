// Repairs a whole input, one syntax error after another.

import ./finishing { Finisher }
import ./prices { Prices }
import ./meter { Meter, Obstacle }
import ./search { Edit, Site }
import ./tables { Tables }
import ./tape { Tape }

// The limits on one repair. Reading the valid parts of the input costs nothing.
pub data Budget {
  // How many tokens may be inserted or deleted in all.
  max_edits: Size = 100,
  // How much searching there may be in all. A step is about one table lookup.
  max_steps: Size = 10_000_000,
  // How many of those steps may go on trying every combination of edits at one error. After that,
  // it only tries closing what's open and skipping tokens, which is quick but may take more edits.
  exhaustive_steps: Size = 100_000,
}

// The parser was stuck at `input[at]`, and these edits got it going again.
pub data Mended { at: Size, edits: List<Edit> }

pub data GaveUp { at: Size, obstacle: Obstacle, mended: List<Mended> }

// Returns each error with its edits, in the order of their places. `input` ends with the end token.
pub fn find_edits(
  tables: Tables,
  finisher: Finisher,
  input: [i32],
  budget: Budget,
  prices: Prices,
) -> List<Mended> fails GaveUp {
  claim if succeeds { result.sum(error => error.edits.size) <= budget.max_edits }

  // All the errors share one meter, which starts with `max_steps`.
  claim Meter.new.calls.size <= 1
  claim before Meter.new(steps) { steps == budget.max_steps }

  // The exhaustive search gets all of its steps, unless that would leave less than half.
  claim before Site.cheapest_fix(_, _, steps, rest) {
    steps <= budget.exhaustive_steps
      and 2 * steps <= rest.left
      and (steps == budget.exhaustive_steps or 2 * steps >= rest.left - 1)
  }

  fillers = finisher.fillers(prices)
  var tape = Tape(0), meter = Meter(budget.max_steps)
  var mended = List<Mended>(), room = budget.max_edits
  tape.read_on(tables, input)
  while tape.at < input.size {
    error_at = tape.at
    site = Site { tables, prices, stack: tape.stack(), input, error_at }

    // Half of the steps are held back, so that one hard error can't use them all in vain.
    effort = min(budget.exhaustive_steps, meter.left / 2)
    fix = (site.cheapest_fix(room, effort, edit meter)
        else finisher.rough_fix(site, fillers, room, edit meter)) catch obstacle {
      fail GaveUp { at: error_at, obstacle, mended }
    }

    if fix.size > room { panic("a fix keeps to the budget") }

    for change in fix {
      tape.read_on(tables, input[..change.at])
      tape.make_edit(tables, change.inserted)
    }

    room -= fix.size
    mended.push(Mended { at: error_at, edits: fix })
    tape.read_on(tables, input)
  }

  mended
}
