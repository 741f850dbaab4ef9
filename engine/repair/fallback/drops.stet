// Lists the ways to drop tokens before an error, cheapest first.

import ../meter { Obstacle }
import ../sites { Edit, Site, Workspace }
import ../stacks { Branch, Stack }

// A drop that begins further back than this keeps nothing. The ways to keep some tokens and drop
// others double with each one.
const max_choices = 8

// Deletes the tokens from `start` up to the error, except those in `kept`, which leaves this stack.
pub data Drop { start: Size, kept: List<Size> = [], cost: Int = 0, stack: Stack }

pub fn Drop.edit_count(self, site: Site) -> Size { site.error_at() - @start - @kept.size }

pub fn Drop.edits(self, site: Site) -> List<Edit> {
  var edits = List<Edit>()
  for at in @start..site.error_at() {
    if not @kept.has(at) { edits.push(Edit { at, inserted: none }) }
  }

  edits
}

fn comes_first(a: Drop, b: Drop) -> Bool { (a.cost, b.start) < (b.cost, a.start) }

pub type Drops { due: Heap<Drop> = Heap() }

// Has just the drop of no tokens.
pub fn Drops.at_error(site: Site) -> Drops {
  var drops = Drops {}
  drops.due.push(Drop { start: site.error_at(), stack: site.tape.stack }, comes_first)
  drops
}

// Has each drop of one token or more that the policy allows.
pub fn Drops.before_error(site: Site, edit work: Workspace) -> Drops fails Obstacle {
  var drops = Drops {}, begun = List<Drop>()
  for at in max(site.tape.earliest(), site.error_at() - max_choices)..site.error_at() {
    var longer = List<Drop>()
    for drop in begun {
      gap = drop.kept.count(index => index >= at - sites.max_gap)
      if gap == sites.max_gap { continue }
      branch = site.after_reading(Branch { base: drop.stack }, at, edit work) else continue
      longer.push(Drop { ..drop, kept: drop.kept + [Size(at)], stack: work.tree.add(branch) })
    }

    if site.prices.deletion(at) is some(price) {
      begun.push(Drop { start: at, stack: site.tape.stack_at(at) })
      for drop in take begun { longer.push(Drop { ..drop, cost: drop.cost + price }) }
    }

    begun = longer
  }

  // Those that keep nothing come one from another, as far back as they're needed.
  for drop in take begun {
    if not drop.kept.is_empty() { drops.due.push(drop, comes_first) }
  }

  drops.widen(Drop { start: site.error_at(), stack: site.tape.stack }, site)
  drops
}

pub fn Drops.next_cost(self) -> Int? { @due.peek()?.cost }

pub fn Drops.next(edit self, site: Site) -> Drop {
  drop = @due.pop(comes_first) else panic("there's a next drop")
  if drop.kept.is_empty() and drop.start < site.error_at() { @widen(drop, site) }
  drop
}

fn Drops.widen(edit self, drop: Drop, site: Site) {
  if drop.start == site.tape.earliest() { return }
  start = drop.start - 1
  price = site.prices.deletion(start) else return
  @due.push(Drop { start, cost: drop.cost + price, stack: site.tape.stack_at(start) }, comes_first)
}
