// Fixes an error by inserting the start of an ending, and deleting tokens, until the two meet.
//
// This is Röhrich's method. If there's an ending and no edit is forbidden, it always works, since
// at worst it deletes all the rest and inserts the whole ending.
//
// Trying every place to resume at every stop of the ending would be quadratic when both are long.
// But whether a fix works depends only on the few tokens after it. So each run of those is tried
// just where it first comes, and only at the stops where all but its last token could be read.

import ../meter { Obstacle }
import ../sites { Draft, Edit, Place, Site, Workspace }
import ./endings { Endings }
import ./stops { Stops }

// The run at position `shorter`, and one more token. Reading a whole one shows that a fix works.
data Run { shorter: Size, token: i32, stand_in: i32?, is_whole: Bool }

// A run of `size` tokens first comes after deleting this many, at this cost.
data Trial {
  size: Size = 0,
  deleted: Size = 0,
  cost: Int = 0,
  // How many of the shorter run's stops it has been tried at, and those where it could be read.
  tried: Size = 0,
  stops: List<Size> = [],
  // The longer runs that have been tried at all of those.
  waiting: List<Size> = [],
}

// The position of the run of no tokens, which can be read at every stop. Its turn is used to look
// for new runs, after deleting one more token than last time.
const empty_run = 0

// It's the turn of the run at this position, and a fix would cost this much.
data Turn { cost: Int, deleted: Size, run: Size }

fn comes_first(a: Turn, b: Turn) -> Bool { (a.cost, a.deleted) < (b.cost, b.deleted) }

// Tries splices, cheapest first.
pub type Splicer {
  pub readonly stops: Stops,
  runs: Map<Run, Trial> = Map(),
  turns: Heap<Turn> = Heap(),
  most_deleted: Size = 0,
}

pub fn Splicer.new(
  take stops: Stops,
  site: Site,
  edit endings: Endings,
  edit work: Workspace,
) -> Splicer fails Obstacle {
  var splicer = Splicer { stops }
  if splicer.stops.list_more(site, edit endings, edit work) {
    splicer.runs[Run { shorter: empty_run, token: -1, stand_in: none, is_whole: false }] = Trial {
      stops: [0],
    }

    splicer.turns.push(
      Turn { cost: splicer.stops.listed[0].cost, deleted: 0, run: empty_run },
      comes_first,
    )
  }

  splicer
}

// The least that a fix can still cost, or none if there's no more to try.
pub fn Splicer.next_cost(self) -> Int? { @turns.peek()?.cost }

// Whether a splicer that has tried everything got as far as `max_edits`.
pub fn Splicer.is_out_of_edits(self, site: Site) -> Bool {
  @stops.listed.any(stop => stop.edits + @most_deleted >= site.max_edits)
}

// Takes the next turn. If that finds a fix, it returns it and has no more to try.
pub fn Splicer.try_next(
  edit self,
  site: Site,
  edit endings: Endings,
  edit work: Workspace,
) -> Draft? fails Obstacle {
  turn = @turns.pop(comes_first) else panic("there's a next turn")
  if turn.run == empty_run {
    @find_runs(turn, site, edit work)
    return none
  }

  Run { shorter, is_whole, .. } = @runs.key_at(turn.run)
  Trial { size, tried, .. } = @runs.value_at(turn.run)
  stop = @runs.value_at(shorter).stops[tried]
  (branch, at) = (@stops.listed[stop].branch, site.error_at() + turn.deleted)
  work.meter.spend(1 + branch.pushed.size)
  if site.reach(branch, at, at + size, edit work) == at + size {
    if is_whole {
      @turns.clear()
      var edits = @stops.edits_to(stop, site)
      for index in site.error_at()..at { edits.push(Edit { at: index, inserted: none }) }
      return Draft { edits, cost: turn.cost, place: Place { branch, at } }
    }

    @pass(site, turn.run, stop)
  }

  if stop + 1 == @stops.listed.size and @stops.list_more(site, edit endings, edit work) {
    @pass(site, empty_run, stop + 1)
  }

  @runs.value_at(turn.run).tried += 1
  @queue(site, turn.run)
  none
}

// Adds the new runs that begin after a turn's deletions, and queues one more deletion.
fn Splicer.find_runs(edit self, turn: Turn, site: Site, edit work: Workspace) fails Obstacle {
  (at, first) = (site.error_at() + turn.deleted, @stops.listed[0])
  (goal, cost) = (site.goal(at), turn.cost - first.cost)
  @most_deleted = turn.deleted
  if first.edits + turn.deleted < site.max_edits
      and at < site.input.tokens.size - 1
      and site.prices.deletion(at) is some(price) {
    @turns.push(Turn { ..turn, cost: turn.cost + price, deleted: turn.deleted + 1 }, comes_first)
  }

  var shorter: Size = empty_run
  for index in at..goal {
    work.meter.spend(1)
    (stand_in, count) = (site.input.stand_in(index), @runs.size)
    run = Run { shorter, token: site.input.tokens[index], stand_in, is_whole: index + 1 == goal }
    shorter =
      @runs.position_or_insert(run, Trial { size: index + 1 - at, deleted: turn.deleted, cost })
    if shorter == count { @queue(site, shorter) }
  }
}

// Records that a run can be read at a stop.
fn Splicer.pass(edit self, site: Site, run: Size, stop: Size) {
  edit trial = @runs.value_at(run)
  trial.stops.push(stop)
  waiting = replace(edit trial.waiting, [])
  for longer in waiting { @queue(site, longer) }
}

// Gives a run its next turn, or has it wait until the shorter run has another stop.
fn Splicer.queue(edit self, site: Site, run: Size) {
  Trial { deleted, cost, tried, .. } = @runs.value_at(run)
  edit shorter = @runs.value_at(@runs.key_at(run).shorter)
  index = shorter.stops.get(tried) else {
    shorter.waiting.push(run)
    return
  }

  stop = @stops.listed[index]
  if stop.edits + deleted <= site.max_edits {
    @turns.push(Turn { cost: stop.cost + cost, deleted, run }, comes_first)
  }
}
