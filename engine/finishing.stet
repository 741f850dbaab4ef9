// Chooses a fix when the exhaustive search is cut short, as it is by a deeply nested input that's
// cut off, by a long run of junk, or by many edits that are cheaper than the one that's needed.
//
// It takes the best of what each search found, and of what each ending gives where a search found
// nothing. None of those depends on the others, so having more of them can't make the fix worse.

import ./endings { Endings }
import ./meter { Meter, Obstacle }
import ./numbered { Lightest }
import ./phrases { Finisher }
import ./prices { Prices }
import ./search { Edit, Fix, Site }
import ./splices { Splicer }
import ./stacks { Stacks }

// With this added to each token's cost, the shorter of two endings is the lighter, and cost only
// breaks a tie. That holds up to four million tokens.
const weight_of_length = 1 << 32

// A token that may not be inserted is only part of an ending if every ending has one. What comes
// before it is still of use, since the user may have written that token further on.
const weight_of_forbidden = 1 << 60

// The endings that are lightest in one sense, for the pricing with this index. The caller's own
// prices come first.
pub type Route { pricing: Size, endings: Endings }

// Each pricing has its cheapest endings of those that may be inserted, and then its shortest if
// they can differ. A dearer ending may fit the edits that are left.
pub fn routes_for(finisher: Finisher, pricings: [Prices]) -> List<Route> {
  from finisher

  var routes = List<Route>()
  for pricing, prices in pricings {
    routes.push(Route { pricing, endings: Endings(finisher, lightest(finisher, prices, 0)) })
    if not prices.are_level(prices.insertions) {
      shortest = lightest(finisher, prices, weight_of_length)
      routes.push(Route { pricing, endings: Endings(finisher, shortest) })
    }
  }

  routes
}

fn lightest(finisher: Finisher, prices: Prices, extra: Int) -> Lightest {
  if prices.insertions.all(cost => cost == prices.usual) { return finisher.grammar.shortest }
  weights = prices.insertions.map(price => price.map(cost => cost + extra) else weight_of_forbidden)
  Lightest(finisher.grammar.rules, weights, finisher.grammar.symbol_count())
}

// What the exhaustive searches found under one pricing, at the error and before it. There's an
// obstacle if the first ended with no fix, and not for want of steps.
pub data Finding { site: Site, here: Fix?, earlier: Fix?, is_cut_short: Bool, obstacle: Obstacle? }

// A route that's being tried. Each unit of its splicer's costs is at least `scale` of the caller's.
data Runner { route: Size, scale: Int, splicer: Splicer }

// The least that its fix could cost the caller. One that has no more to try comes first.
fn Runner.bound(self) -> Int { (@splicer.next_cost() else 0).saturating_mul(@scale) }

// A fix at the caller's prices. A tie goes to the earlier pricing, and then to the earlier route.
data Entry { fix: Fix, pricing: Size, route: Size? = none }

fn best_of(entries: [Entry]) -> Fix? {
  entries.min_by(entry => (entry.fix.standing(), entry.pricing, entry.route else -1))?.fix
}

// The routes keep pace by cost, and stop once they can't win. Otherwise one of them could skip to
// the end of the input in vain, at every error.
pub fn best_fix(
  findings: [Finding],
  edit routes: [Route],
  max_edits: Size,
  edit tree: Stacks,
  edit meter: Meter,
) -> List<Edit> fails Obstacle {
  own = findings[0].site
  var entries = List<Entry>(), runners = List<Runner>()
  for pricing, finding in findings {
    for found in [finding.here, finding.earlier] {
      fix = found else continue
      entries.push(Entry { fix: own.rank(fix.edits, fix.shortfall), pricing })
    }
  }

  for index, edit route in routes {
    finding = findings.get(route.pricing) else continue
    if finding.here is not none or finding.obstacle is not none { continue }
    scale = if route.pricing == 0 { 1 } else { Int(own.prices.lowest) }
    splicer = Splicer(finding.site, edit route.endings, max_edits, tree)
    runners.push(Runner { route: index, scale, splicer })
  }

  var best = best_of(entries), obstacle = Obstacle.dead_end
  while runners.find_min_by(runner => runner.bound()) is some(next) {
    edit runner = runners[next]
    if best is some(leader) and leader.rank < runner.bound() { break }
    if runner.splicer.next_cost() is none {
      if runner.splicer.obstacle() == :out_of_edits { obstacle = :out_of_edits }
      _ = runners.remove(next)
      continue
    }

    index = runner.route
    route = routes[index]
    found = runner.splicer.try_next(
      findings[route.pricing].site,
      route.endings,
      edit tree,
      edit meter,
    ) catch e {
      return best?.edits else fail e
    }

    draft = found else continue
    _ = runners.remove(next)
    if best is none and runners.is_empty() { return draft.edits }
    fix = own.judge(draft, edit tree, edit meter) catch _ { return best?.edits else draft.edits }
    entries.push(Entry { fix, pricing: route.pricing, route: index })
    best = best_of(entries)
  }

  best?.edits else fail findings[0].obstacle else obstacle
}
