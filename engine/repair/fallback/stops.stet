// Lists where the start of an ending can take the parser, cheapest first. Each drop has an ending
// of its own, and no more of one is spelled than is asked for.

import ../../numbered
import ../meter { Obstacle }
import ../sites { Edit, Site, Workspace }
import ../stacks { Branch }
import ./drops { Drop, Drops }
import ./endings { Ending, Endings }

// A drop and the start of its ending: how many edits they take, what those cost, and where they
// lead. `ending` is the rest, until its next token has been tried.
pub type Stop {
  pub readonly edits: Size,
  pub readonly cost: Int,
  pub readonly branch: Branch,
  origin: Origin,
  ending: Ending?,
}

// A stop comes straight after a drop, or from inserting a token at the stop with this index.
type Origin = dropping(Drop) | inserting(Size, Int)

fn is_cheaper(a: Stop, b: Stop) -> Bool { a.cost < b.cost }

pub type Stops {
  pub readonly listed: List<Stop> = [],
  drops: Drops,
  waiting: Heap<Stop> = Heap(),
  // The drops' endings soon run together, and only the first to get somewhere goes on.
  reached: Set<Branch> = Set(),
}

pub fn Stops.new(take drops: Drops) -> Stops { Stops { drops } }

// Lists the next stop, or returns false if there are no more.
pub fn Stops.list_more(edit self, site: Site, edit endings: Endings, edit work: Workspace) -> Bool
    fails Obstacle {
  @insert_more(site, endings, edit work)
  loop {
    stop = if @drops.next_cost() is some(cost)
        and cost < (@waiting.peek()?.cost else Int.max_value()) {
      work.meter.spend(1)
      drop = @drops.next(site)
      (edits, branch) = (drop.edit_count(site), Branch { base: drop.stack })
      if edits > site.max_edits { continue }
      ending = endings.of(drop.stack, work.tree) else continue
      Stop { edits, cost, branch, origin: :dropping(drop), ending }
    } else {
      @waiting.pop(is_cheaper) else return false
    }

    // The drop of no tokens is the only one in its list.
    if @listed.first()?.edits == 0 or @reached.add(stop.branch) {
      @listed.push(stop)
      return true
    }
  }
}

// Queues the stop that's one token on from the last one listed, if that may be inserted.
fn Stops.insert_more(edit self, site: Site, endings: Endings, edit work: Workspace) fails Obstacle {
  edit last = @listed.last() else return
  var ending = last.ending.take() else return
  if last.edits == site.max_edits { return }
  token = endings.next_token(edit ending, edit work.meter)
  if token == numbered.end_token { return }
  price = site.prices.insertions[token] else return
  branch = sites.after(last.branch, token, edit work) else panic("the parser accepts an ending")
  (edits, cost) = (last.edits + 1, last.cost + price)
  origin = Origin.inserting(@listed.size - 1, token)
  @waiting.push(Stop { edits, cost, branch, origin, ending }, is_cheaper)
}

pub fn Stops.edits_to(self, stop: Size, site: Site) -> List<Edit> {
  var inserted = List<Edit>(), index = stop
  loop {
    match @listed[index].origin {
      :dropping(drop) => return drop.edits(site) + inserted.reversed()
      :inserting(previous, token) => {
        inserted.push(Edit { at: site.error_at(), inserted: token })
        index = previous
      }
    }
  }
}
