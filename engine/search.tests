// What each part of the search is charged. The counts are worked out by hand.

import ./samples { Stuck, sample }

const plenty = 1_000_000

fn spent<T>(work: fn(edit Meter) -> T fails Obstacle) -> Int {
  var meter = Meter(plenty)
  _ = work(edit meter)
  plenty - meter.left
}

test "trying a token costs a step, and one for each state copied and each reduction" {
  stuck = Stuck(sample("S=L2 L=1L L="), "?")
  site = stuck.site()
  var branch = site.root(), meter = Meter(plenty)
  for depth in 0..20 {
    expect spent((edit fresh) => site.after(branch, '1', edit fresh)) == 1 + depth

    // It reduces the empty L and every 1 before the 2, and S after it.
    expect spent((edit fresh) => site.after(branch, '2', edit fresh)) == 1 + depth + (1 + depth) + 1
    branch = site.after(branch, '1', edit meter) else panic("a 1 can always follow")
  }
}

test "reading on costs a step for each token and each reduction" {
  count = each(0, 1, 30)
  stuck = Stuck(sample("S=L2 L=1L L="), "?{"1".repeat(count)}2")
  site = stuck.site()
  expect spent((edit meter) => site.reach(site.root(), 1, 1 + count, edit meter)) == count
  expect spent((edit meter) => site.reach(site.root(), 1, 2 + count, edit meter)) == 2 * (count + 1)
}

test "a node costs a step for each of its edits, even if it has been seen" {
  stuck = Stuck(sample("S=1"), "?")
  site = stuck.site()
  (edits, place) =
    (List.filled(7, Edit { at: 0, inserted: none }), Place { branch: site.root(), at: 0 })
  var search = Search { seen: Set.of([place]) }
  expect spent((edit meter) => search.visit(site, edits, place, edit meter)) == 7
}

test "a hopeless search spends its effort, and at most one more try" {
  effort = each(100, 1000, 10_000)
  stuck = Stuck(sample("E=E+T E=T T=(E) T=1"), "?".repeat(200))
  var meter = Meter(plenty)
  expect stuck.site().cheapest_fix(1000, effort, edit meter) is none
  expect effort <= plenty - meter.left <= effort + 40
}
