// Lists the ways to drop tokens before an error, cheapest first.

import ../meter { Meter, Obstacle }
import ../search { Edit, Site }
import ../stacks { Branch, Stack, Stacks }
import ../tape { Tape }

// A drop that begins further back than this keeps nothing. The ways to keep some tokens and drop
// others double with each one.
const max_choices = 8

// Deletes the tokens from `start` up to the error, except those in `kept`, which leaves this stack.
pub data Drop { start: Size, kept: List<Size> = [], cost: Int = 0, stack: Stack }

pub fn Drop.edit_count(self, site: Site) -> Size { site.error_at - @start - @kept.size }

pub fn Drop.edits(self, site: Site) -> List<Edit> {
  var edits = List<Edit>()
  for at in @start..site.error_at {
    if not @kept.has(at) { edits.push(Edit { at, inserted: none }) }
  }

  edits
}

fn comes_first(a: Drop, b: Drop) -> Bool { (a.cost, b.start) < (b.cost, a.start) }

pub type Drops { due: Heap<Drop> = Heap() }

// Has just the drop of no tokens.
pub fn Drops.at_error(site: Site) -> Drops {
  var drops = Drops {}
  drops.due.push(Drop { start: site.error_at, stack: site.stack }, comes_first)
  drops
}

// Has each drop of one token or more that the policy allows. The tape is at the error.
pub fn Drops.before_error(site: Site, tape: Tape, edit tree: Stacks, edit meter: Meter) -> Drops
    fails Obstacle {
  var drops = Drops {}, begun = List<Drop>()
  for at in max(tape.earliest(), site.error_at - max_choices)..site.error_at {
    var longer = List<Drop>()
    for drop in begun {
      gap = drop.kept.count(index => index >= at - search.max_gap)
      if gap == search.max_gap { continue }
      branch =
        site.after_reading(Branch { base: drop.stack }, at, edit tree, edit meter) else continue
      longer.push(Drop { ..drop, kept: drop.kept + [Size(at)], stack: tree.add(branch) })
    }

    if site.prices.deletion(at) is some(price) {
      begun.push(Drop { start: at, stack: tape.stack_at(at) })
      for drop in take begun { longer.push(Drop { ..drop, cost: drop.cost + price }) }
    }

    begun = longer
  }

  // Those that keep nothing come one from another, as far back as they're needed.
  for drop in take begun {
    if not drop.kept.is_empty() { drops.due.push(drop, comes_first) }
  }

  drops.widen(Drop { start: site.error_at, stack: site.stack }, site, tape)
  drops
}

pub fn Drops.next_cost(self) -> Int? { @due.peek()?.cost }

pub fn Drops.next(edit self, site: Site, tape: Tape) -> Drop {
  drop = @due.pop(comes_first) else panic("there's a next drop")
  if drop.kept.is_empty() and drop.start < site.error_at { @widen(drop, site, tape) }
  drop
}

fn Drops.widen(edit self, drop: Drop, site: Site, tape: Tape) {
  if drop.start == tape.earliest() { return }
  start = drop.start - 1
  price = site.prices.deletion(start) else return
  @due.push(Drop { start, cost: drop.cost + price, stack: tape.stack_at(start) }, comes_first)
}
