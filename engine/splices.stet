// Fixes an error by inserting the start of an ending, and deleting tokens, until the two meet.
//
// This is Röhrich's method. If there's an ending and no edit is forbidden, it always works, since
// at worst it deletes all the rest and inserts the whole ending.

import ./endings { Ending, Endings }
import ./meter { Meter, Obstacle }
import ./search { Draft, Edit, Place, Preview, Site }
import ./stacks { Branch, Stacks }
import ./numbered

// The start of an ending: how many tokens it has, what they cost, and where they lead.
data Stop { edits: Size, cost: Int, branch: Branch }

// Inserts an ending as far as one of its stops, and then deletes some tokens.
data Splice { stop: Size, deleted: Size, cost: Int }

fn is_better(a: Splice, b: Splice) -> Bool { (a.cost, a.deleted) < (b.cost, b.deleted) }

// Tries the splices of one ending, cheapest first. It spells no more of the ending than it tries.
pub type Splicer {
  max_edits: Size,
  // What's left of the ending, or none if no more can be inserted.
  ending: Ending? = none,
  inserted: List<Int> = [],
  stops: List<Stop> = [],
  splices: Heap<Splice> = Heap(),
  most_deleted: Size = 0,
  previews: Set<Preview> = Set(),
}

pub fn Splicer.new(site: Site, edit choice: Endings, max_edits: Size, tree: Stacks) -> Splicer {
  var splicer = Splicer { max_edits }
  splicer.ending = choice.of(site.stack, tree) else return splicer
  splicer.stops.push(Stop { edits: 0, cost: 0, branch: site.root() })
  splicer.splices.push(Splice { stop: 0, deleted: 0, cost: 0 }, is_better)
  splicer
}

// What the next splice costs, or none if they've all been tried.
pub fn Splicer.next_cost(self) -> Int? { @splices.peek()?.cost }

// Why a splicer that has tried them all has found no fix.
pub fn Splicer.obstacle(self) -> Obstacle {
  if @stops.any(stop => stop.edits + @most_deleted >= @max_edits) {
    :out_of_edits
  } else {
    :dead_end
  }
}

// Returns the next splice's edits, if they're a fix.
pub fn Splicer.try_next(
  edit self,
  site: Site,
  choice: Endings,
  edit tree: Stacks,
  edit meter: Meter,
) -> Draft? fails Obstacle {
  Splice { stop, deleted, cost } = @splices.pop(is_better) else panic("there's a next splice")
  resume_at = site.error_at + deleted
  if stop == 0 {
    @most_deleted = deleted
    if deleted < @max_edits
        and resume_at < site.input.size - 1
        and site.prices.deletion(resume_at) is some(price) {
      @splices.push(Splice { stop, deleted: deleted + 1, cost: cost + price }, is_better)
    }

    // Deleting more only to resume at the same few tokens can't help. Without this, every token of
    // a long run of junk would be tried at every stop of a long ending.
    if not @previews.add(site.preview(resume_at, edit meter)) { return none }
  }

  if 0 < @stops[stop].edits + deleted <= @max_edits {
    meter.spend(1 + @stops[stop].branch.pushed.size)
    if site.recovers(@stops[stop].branch, resume_at, edit tree, edit meter) {
      var edits = @inserted[..stop].map(token => Edit { at: site.error_at, inserted: token })
      for at in site.error_at..resume_at { edits.push(Edit { at, inserted: none }) }
      return Draft { edits, cost, place: Place { branch: @stops[stop].branch, at: resume_at } }
    }
  }

  if stop + 1 == @stops.size { @add_stop(site, choice, edit tree, edit meter) }
  if stop + 1 < @stops.size and @stops[stop].edits + deleted < @max_edits {
    more = @stops[stop + 1].cost - @stops[stop].cost
    @splices.push(Splice { stop: stop + 1, deleted, cost: cost + more }, is_better)
  }

  none
}

// Inserts one more token of the ending, unless the policy forbids it.
fn Splicer.add_stop(edit self, site: Site, choice: Endings, edit tree: Stacks, edit meter: Meter)
    fails Obstacle {
  var ending = @ending.take() else return
  token = choice.next_token(edit ending, edit meter)
  if token == numbered.end_token { return }
  price = site.prices.insertions[token] else return
  last = @stops[@stops.size - 1]
  branch = search.after(last.branch, token, edit tree, edit meter)
    else panic("the parser accepts an ending")
  @stops.push(Stop { edits: last.edits + 1, cost: last.cost + price, branch })
  @inserted.push(token)
  @ending = ending
}
