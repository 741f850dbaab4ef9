// What the search is charged, and which fix it finds.

import ../samples { Stuck, plenty, sample }

test "a node costs a step for each of its edits, even if it has been seen" {
  stuck = Stuck(sample("S=1"), "?")
  site = stuck.site()
  (edits, place) =
    (List.filled(7, Edit { at: 0, inserted: none }), Place { branch: site.root(), at: 0 })
  var search = Search { seen: Map.of_pairs([(place, 7)]) }
  expect stuck.spent((edit work) => search.visit(site, Draft { edits, cost: 7, place }, edit work))
    == 7
}

// Runs a search to its end, or until it has spent `effort` steps.
fn search_for_fix(site: Site, effort: Int, edit work: Workspace) -> List<Edit>? {
  reserve = work.meter.left - effort
  var search = Search.at_error(site, edit work)
  while search.next_cost() is some(cost) {
    if not search.try_all(cost, site, reserve, edit work) { return search.best?.edits }
  }

  search.best?.edits else fail search.obstacle(site)
}

test "a hopeless search spends its effort, and at most one more try" {
  effort = each(100, 1000, 10_000)
  stuck = Stuck(sample("E=E+T E=T T=(E) T=1"), "?".repeat(200))
  var work = stuck.workspace()
  expect search_for_fix(stuck.site(1000), effort, edit work) is none
  expect effort <= plenty - work.meter.left <= effort + 40
}

// The tokens that the best fix inserts.
fn inserted(stuck: Stuck, max_edits: Size) -> Text {
  var work = stuck.workspace()
  edits = search_for_fix(stuck.site(max_edits), plenty, edit work) else panic("there's a fix")
  edits.filter_map(change => change.inserted).map(token => "{Char(u8(token))}").join("")
}

test "the cheapest fix that fits is chosen, even if it passes a place that a cheaper one did" {
  stuck = Stuck(sample("S=A3 A=11 A=2"), "", [('2', 5)])
  expect inserted(stuck, 3) == "113"
  expect inserted(stuck, 2) == "23"
}

test "a tie goes by the first edit, however the cost is shared among the edits" {
  expect inserted(Stuck(sample("S=1 S=23"), "", [('1', 2)]), 9) == "1"
  expect inserted(Stuck(sample("S=12 S=3"), "", [('3', 2)]), 9) == "12"
  expect inserted(Stuck(sample("S=12 S=34"), "", [('1', 2), ('4', 2)]), 9) == "12"
}

test "an edit that has no cost isn't tried" {
  expect inserted(Stuck(sample("S=2 S=13"), "", [('2', none)]), 9) == "13"
  expect inserted(Stuck(sample("S=1"), "?1", [('?', none)]), 9) fails :dead_end
}
