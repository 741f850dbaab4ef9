// Chooses a fix when the exhaustive search is cut short, as it is by a deeply nested input that's
// cut off, by a long run of junk, or by many edits that are cheaper than the one that's needed.
//
// It takes the best of what each search found, and of what each ending gives where a search found
// nothing. None of those depends on the others, so having more of them can't make the fix worse.

import ../numbered { Lightest }
import ./fallback/drops { Drops }
import ./fallback/endings { Endings }
import ./fallback/phrases { Blueprint }
import ./fallback/splices { Splicer }
import ./fallback/stops { Stops }
import ./meter { Obstacle }
import ./prices { Prices }
import ./sites { Draft, Edit, Fix, Site, Workspace }

// With this added to each token's cost, the shorter of two endings is the lighter, and cost only
// breaks a tie. That holds up to four million tokens.
const weight_of_length = 1 << 32

// A token that may not be inserted is only part of an ending if every ending has one. What comes
// before it is still of use, since the user may have written that token further on.
const weight_of_forbidden = 1 << 60

// The endings that are lightest in one sense, for the pricing with this index. The caller's own
// prices come first.
pub type Route { pricing: Size, endings: Endings }

// Each pricing has its cheapest endings of those that may be inserted, and then its shortest if
// they can differ. A dearer ending may fit the edits that are left.
pub fn routes_for(blueprint: Blueprint, pricings: [Prices]) -> List<Route> {
  from blueprint

  var routes = List<Route>()
  for pricing, prices in pricings {
    routes.push(Route { pricing, endings: Endings(blueprint, lightest(blueprint, prices, 0)) })
    if not prices.are_level(prices.insertions) {
      shortest = lightest(blueprint, prices, weight_of_length)
      routes.push(Route { pricing, endings: Endings(blueprint, shortest) })
    }
  }

  routes
}

fn lightest(blueprint: Blueprint, prices: Prices, extra: Int) -> Lightest {
  if prices.insertions.all(cost => cost == prices.usual) { return blueprint.grammar.shortest }
  weights = prices.insertions.map(price => price.map(cost => cost + extra) else weight_of_forbidden)
  Lightest(blueprint.grammar.rules, weights, blueprint.grammar.symbol_count())
}

// What the exhaustive searches found under one pricing, at the error and before it. There's an
// obstacle if the first ended with no fix, and not for want of steps.
pub data Finding { site: Site, here: Fix?, earlier: Fix?, is_cut_short: Bool, obstacle: Obstacle? }

// Dropping tokens is for where nothing works from the stuck one. Finding that out can take the
// whole stack or the rest of the input, so a drop is also taken if it saves more than this many
// usual costs.
const head_start = 100

// A route that's being tried, from the stuck token and from before it.
data Runner {
  route: Size,
  // An edit that costs its splicers 1 costs the caller at least this much.
  scale: Int,
  here: Splicer,
  // This is true until `earlier` has been started, if it's to be.
  may_drop: Bool,
  earlier: Splicer? = none,
}

// The least that a fix that it has yet to find could cost the caller, or none if it has finished.
fn Runner.bound(self) -> Int? {
  if @may_drop { return 0 }
  (here, earlier) = (@here.next_cost(), @earlier?.next_cost())
  if here is some(one) and earlier is some(other) { return min(one, other) * @scale }
  (try (here else earlier)) * @scale
}

fn Runner.try_next(edit self, site: Site, edit endings: Endings, edit work: Workspace) -> Draft?
    fails Obstacle {
  lead = (@here.next_cost() else Int.max_value()) - head_start * site.prices.usual
  if @may_drop and lead > 0 {
    drops = Drops.before_error(site, edit work)
    @earlier = Splicer(Stops(drops), site, edit endings, edit work)
    @may_drop = false
    return none
  }

  if edit @earlier is some(splicer) and splicer.next_cost() is some(cost) and cost < lead {
    return splicer.try_next(site, edit endings, edit work)
  }

  draft = try @here.try_next(site, edit endings, edit work)
  (@may_drop, @earlier) = (false, none)
  draft
}

// A fix at the caller's prices. A tie goes to the earlier pricing, and then to the earlier route.
data Entry { fix: Fix, pricing: Size, route: Size? = none }

fn best_of(entries: [Entry]) -> Fix? {
  entries.min_by(entry => (entry.fix.standing(), entry.pricing, entry.route else -1))?.fix
}

// The routes keep pace by cost, and stop once they can't win. Otherwise one of them could skip to
// the end of the input in vain, at every error.
pub fn best_fix(findings: [Finding], edit routes: [Route], edit work: Workspace) -> List<Edit>
    fails Obstacle {
  own = findings[0].site
  var entries = List<Entry>(), runners = List<Runner>()
  for pricing, finding in findings {
    for found in [finding.here, finding.earlier] {
      fix = found else continue
      entries.push(Entry { fix: own.rank(fix.edits, fix.shortfall), pricing })
    }
  }

  var best = best_of(entries)
  _ = {
    for index, edit route in routes {
      finding = findings.get(route.pricing) else continue
      if finding.here is not none or not finding.is_cut_short { continue }
      stops = Stops(Drops.at_error(finding.site))
      runners.push(Runner {
        route: index,
        scale: if route.pricing == 0 { 1 } else { own.prices.lowest },
        here: Splicer(stops, finding.site, edit route.endings, edit work),
        may_drop: finding.earlier is none and own.tape.earliest() < own.error_at(),
      })
    }

    while next_runner(runners, best) is some(next) {
      index = runners[next].route
      pricing = routes[index].pricing
      draft = runners[next].try_next(findings[pricing].site, edit routes[index].endings, edit work)
        else continue
      if best is none and next_runner(runners, none) is none { return draft.edits }
      fix = own.judge(draft, edit work) catch _ { return best?.edits else draft.edits }
      entries.push(Entry { fix, pricing, route: index })
      best = best_of(entries)
    }
  } catch e {
    return best?.edits else fail e
  }

  if best is some(fix) { return fix.edits }
  if findings[0].obstacle is some(obstacle) { fail obstacle }
  fail if runners.any(runner => runner.here.is_out_of_edits(own)) {
    Obstacle.out_of_edits
  } else {
    :dead_end
  }
}

// The runner whose fix could be the cheapest, unless none could match the best.
fn next_runner(runners: [Runner], best: Fix?) -> Size? {
  next = try runners.find_min_by(runner => runner.bound() else Int.max_value())
  bound = try runners[next].bound()
  if best is some(fix) and fix.rank < bound { none } else { next }
}
