// Fixes an error by inserting the start of an ending, and deleting tokens, until the two meet.
//
// This is Röhrich's method. If there's an ending and no edit is forbidden, it always works, since
// at worst it deletes all the rest and inserts the whole ending. It can first drop tokens before
// the error, and then each drop has an ending of its own.

import ./drops { Drop, Drops }
import ./endings { Ending, Endings }
import ./meter { Meter, Obstacle }
import ./numbered
import ./search { Draft, Edit, Place, Preview, Site }
import ./stacks { Branch, Stacks }
import ./tape { Tape }

// A drop and the start of its ending: how many edits they take, what those cost, and where they
// lead. `ending` is the rest, until its next token has been tried.
data Stop { way: Way, edits: Size, cost: Int, branch: Branch, ending: Ending? }

// A stop comes straight after a drop, or from inserting a token at the stop with this index.
type Way = dropping(Drop) | inserting(Size, Int)

fn is_cheaper(a: Stop, b: Stop) -> Bool { a.cost < b.cost }

// Inserts an ending as far as one of its stops, and then deletes some tokens.
data Splice { stop: Size, deleted: Size, cost: Int }

fn is_better(a: Splice, b: Splice) -> Bool { (a.cost, a.deleted) < (b.cost, b.deleted) }

// Tries splices, cheapest first. It spells no more of an ending than it tries.
pub type Splicer {
  pub readonly max_edits: Size,
  drops: Drops,
  // These are in order of cost, and none that's waiting is cheaper than the last.
  stops: List<Stop> = [],
  waiting: Heap<Stop> = Heap(),
  // The drops' endings soon run together, and only the first to get somewhere goes on.
  reached: Set<Branch> = Set(),
  splices: Heap<Splice> = Heap(),
  most_deleted: Size = 0,
  previews: Set<Preview> = Set(),
}

pub fn Splicer.new(
  site: Site,
  tape: Tape,
  take drops: Drops,
  max_edits: Size,
  edit choice: Endings,
  edit tree: Stacks,
  edit meter: Meter,
) -> Splicer fails Obstacle {
  var splicer = Splicer { max_edits, drops }
  splicer.add_stop(site, tape, edit choice, edit tree, edit meter)
  if splicer.stops.first() is some(first) {
    splicer.splices.push(Splice { stop: 0, deleted: 0, cost: first.cost }, is_better)
  }

  splicer
}

// What the next splice costs, or none if they've all been tried.
pub fn Splicer.next_cost(self) -> Int? { @splices.peek()?.cost }

// Whether a splicer that has tried them all got as far as `max_edits`.
pub fn Splicer.is_out_of_edits(self) -> Bool {
  @stops.any(stop => stop.edits + @most_deleted >= @max_edits)
}

// Returns the next splice's edits if they're a fix, and then has no more to try.
pub fn Splicer.try_next(
  edit self,
  site: Site,
  tape: Tape,
  edit choice: Endings,
  edit tree: Stacks,
  edit meter: Meter,
) -> Draft? fails Obstacle {
  Splice { stop, deleted, cost } = @splices.pop(is_better) else panic("there's a next splice")
  resume_at = site.error_at + deleted
  edit_count = @stops[stop].edits + deleted
  if stop == 0 {
    @most_deleted = deleted
    if edit_count < @max_edits
        and resume_at < site.input.size - 1
        and site.prices.deletion(resume_at) is some(price) {
      @splices.push(Splice { stop, deleted: deleted + 1, cost: cost + price }, is_better)
    }

    // Deleting more only to resume at the same few tokens can't help. Without this, every token of
    // a long run of junk would be tried at every stop of a long ending.
    if not @previews.add(site.preview(resume_at, edit meter)) { return none }
  }

  if edit_count > 0 {
    meter.spend(1 + @stops[stop].branch.pushed.size)
    if site.recovers(@stops[stop].branch, resume_at, edit tree, edit meter) {
      @splices.clear()
      var edits = @edits_to(site, stop)
      for at in site.error_at..resume_at { edits.push(Edit { at, inserted: none }) }
      return Draft { edits, cost, place: Place { branch: @stops[stop].branch, at: resume_at } }
    }
  }

  if stop + 1 == @stops.size {
    @insert_more(site, stop, choice, edit tree, edit meter)
    @add_stop(site, tape, edit choice, edit tree, edit meter)
  }

  if @stops.get(stop + 1) is some(next) and next.edits + deleted <= @max_edits {
    more = next.cost - @stops[stop].cost
    @splices.push(Splice { stop: stop + 1, deleted, cost: cost + more }, is_better)
  }

  none
}

// Queues the stop that's one token further along an ending, if that may be inserted.
fn Splicer.insert_more(
  edit self,
  site: Site,
  stop: Size,
  choice: Endings,
  edit tree: Stacks,
  edit meter: Meter,
) fails Obstacle {
  var ending = @stops[stop].ending.take() else return
  last = @stops[stop]
  if last.edits == @max_edits { return }
  token = choice.next_token(edit ending, edit meter)
  if token == numbered.end_token { return }
  price = site.prices.insertions[token] else return
  branch = search.after(last.branch, token, edit tree, edit meter)
    else panic("the parser accepts an ending")
  way = Way.inserting(stop, token)
  @waiting.push(
    Stop { way, edits: last.edits + 1, cost: last.cost + price, branch, ending },
    is_cheaper,
  )
}

// Adds the cheapest stop that's left, if there is one.
fn Splicer.add_stop(
  edit self,
  site: Site,
  tape: Tape,
  edit choice: Endings,
  edit tree: Stacks,
  edit meter: Meter,
) fails Obstacle {
  loop {
    stop = if @drops.next_cost() is some(cost)
        and cost < (@waiting.peek()?.cost else Int.max_value()) {
      meter.spend(1)
      drop = @drops.next(site, tape)
      (edits, branch) = (drop.edit_count(site), Branch { base: drop.stack })
      if edits > @max_edits { continue }
      ending = choice.of(drop.stack, tree) else continue
      Stop { way: :dropping(drop), edits, cost, branch, ending }
    } else {
      @waiting.pop(is_cheaper) else return
    }

    if @reached.add(stop.branch) {
      @stops.push(stop)
      return
    }
  }
}

fn Splicer.edits_to(self, site: Site, stop: Size) -> List<Edit> {
  var inserted = List<Edit>(), index = stop
  loop {
    match @stops[index].way {
      :dropping(drop) => return drop.edits(site) + inserted.reversed()
      :inserting(previous, token) => {
        inserted.push(Edit { at: site.error_at, inserted: token })
        index = previous
      }
    }
  }
}
