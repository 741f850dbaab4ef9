// What each part of the search is charged. The counts are worked out by hand.

import ../samples { Stuck, sample }

const plenty = 1_000_000

fn spent<T>(stuck: Stuck, work: fn(edit Stacks, edit Meter) -> T fails Obstacle) -> Int {
  var tree = stuck.tree(), meter = Meter(plenty)
  _ = work(edit tree, edit meter)
  plenty - meter.left
}

test "trying a token costs a step, and one for each state copied and each reduction" {
  stuck = Stuck(sample("S=L2 L=1L L="), "?")
  site = stuck.site()
  var branch = site.root(), tree = stuck.tree(), meter = Meter(plenty)
  for depth in 0..20 {
    expect spent(stuck, (edit own, edit fresh) => after(branch, '1', edit own, edit fresh))
      == 1 + depth

    // It reduces the empty L and every 1 before the 2, and S after it.
    expect spent(stuck, (edit own, edit fresh) => after(branch, '2', edit own, edit fresh))
      == 1 + depth + (1 + depth) + 1
    branch = after(branch, '1', edit tree, edit meter) else panic("a 1 can always follow")
  }
}

test "reading on costs a step for each token and each reduction" {
  count = each(0, 1, 30)
  stuck = Stuck(sample("S=L2 L=1L L="), "?{"1".repeat(count)}2")
  site = stuck.site()
  expect spent(
    stuck,
    (edit tree, edit meter) => site.reach(site.root(), 1, 1 + count, edit tree, edit meter),
  ) == count
  expect spent(
    stuck,
    (edit tree, edit meter) => site.reach(site.root(), 1, 2 + count, edit tree, edit meter),
  ) == 2 * (count + 1)
}

test "a token pays for going down the stack eight times at most, whether or not it's the first" {
  count = each(0, 7, 8, 9, 1000)
  stuck = Stuck(sample("S=L2 L=1L L="), "{"1".repeat(count)}?2")
  var tree = stuck.tree()
  for _ in 0..2 {
    var meter = Meter(plenty)
    expect stuck.site().reach(stuck.site().root(), count + 1, count + 2, edit tree, edit meter)
      == count + 2
    expect plenty - meter.left == 2 + min(count, 8)
  }
}

test "a node costs a step for each of its edits, even if it has been seen" {
  stuck = Stuck(sample("S=1"), "?")
  site = stuck.site()
  (edits, place) =
    (List.filled(7, Edit { at: 0, inserted: none }), Place { branch: site.root(), at: 0 })
  var search = Search { max_edits: 100, seen: Map.of_pairs([(place, 7)]) }
  expect spent(
    stuck,
    (edit tree, edit meter) => search.visit(
      site,
      Draft { edits, cost: 7, place },
      edit tree,
      edit meter,
    ),
  ) == 7
}

// Runs a search to its end, or until it has spent `effort` steps.
fn best_fix(stuck: Stuck, max_edits: Size, effort: Int, edit meter: Meter) -> List<Edit>? {
  (site, reserve) = (stuck.site(), meter.left - effort)
  var tree = stuck.tree()
  var search = Search.at_error(site, max_edits, edit tree, edit meter)
  while search.next_cost() is some(cost) {
    if not search.try_all(cost, site, reserve, edit tree, edit meter) { return search.best?.edits }
  }

  search.best?.edits else fail search.obstacle()
}

test "a hopeless search spends its effort, and at most one more try" {
  effort = each(100, 1000, 10_000)
  stuck = Stuck(sample("E=E+T E=T T=(E) T=1"), "?".repeat(200))
  var meter = Meter(plenty)
  expect best_fix(stuck, 1000, effort, edit meter) is none
  expect effort <= plenty - meter.left <= effort + 40
}

// The tokens that the best fix inserts.
fn inserted(stuck: Stuck, max_edits: Size) -> Text {
  var meter = Meter(plenty)
  edits = best_fix(stuck, max_edits, plenty, edit meter) else panic("there's a fix")
  edits.filter_map(change => change.inserted).map(token => "{Char(u8(token))}").join("")
}

test "the cheapest fix that fits is chosen, even if it passes a place that a cheaper one did" {
  stuck = Stuck(sample("S=A3 A=11 A=2"), "", [('2', 5)])
  expect inserted(stuck, 3) == "113"
  expect inserted(stuck, 2) == "23"
}

test "a tie goes by the first edit, however the cost is shared among the edits" {
  expect inserted(Stuck(sample("S=1 S=23"), "", [('1', 2)]), 9) == "1"
  expect inserted(Stuck(sample("S=12 S=3"), "", [('3', 2)]), 9) == "12"
  expect inserted(Stuck(sample("S=12 S=34"), "", [('1', 2), ('4', 2)]), 9) == "12"
}

test "an edit that has no cost isn't tried" {
  expect inserted(Stuck(sample("S=2 S=13"), "", [('2', none)]), 9) == "13"
  expect inserted(Stuck(sample("S=1"), "?1", [('?', none)]), 9) fails :dead_end
}
