// Finds fixes when an exhaustive search is cut short, as it is by a deeply nested input that's cut
// off, by a long run of junk, or by many edits that are cheaper than the one that's needed.
//
// An ending is some tokens that would finish the input. The fallback inserts the start of one, and
// skips tokens, until the parser can read on. Each of the files in fallback/ builds on the next:
//
// - runner.stet decides at one error when to try dropping tokens before it.
// - splices.stet looks for the cheapest way to join a stop to the rest of the input.
// - stops.stet lists the stops, which are where a drop and the start of its ending can lead.
// - drops.stet lists the ways to drop tokens, and endings.stet finds the ending for a stack.
// - phrases.stet finds the tokens that finish one rule, which endings are made of.

import ../numbered { Lightest }
import ./exhaustive { Finding }
import ./fallback/endings { Endings }
import ./fallback/phrases { Blueprint }
import ./fallback/runner { Runner }
import ./meter { Obstacle }
import ./prices { Prices }
import ./sites { Draft, Finder, Method, Site, Workspace }

// With this added to each token's cost, the shorter of two endings is the lighter, and cost only
// breaks a tie. That holds up to four million tokens.
const weight_of_length = 1 << 32

// A token that may not be inserted is only part of an ending if every ending has one. What comes
// before it is still of use, since the user may have written that token further on.
const weight_of_forbidden = 1 << 60

// One kind of ending, under one pricing. What `endings` learns is kept from error to error.
data Lane {
  prices: read Prices,
  method: Method,
  endings: Endings,
  // This is none if the lane isn't needed at the current error.
  runner: Runner? = none,
}

// No fix that it has yet to find costs less than this at the site's prices, which are the caller's.
fn Lane.bound(self, site: Site) -> Int? {
  cost = try (try @runner).bound()
  match @prices.pricing {
    :callers => cost
    :equal => cost * site.prices.lowest
  }
}

// One of these serves all the errors of a repair. The sites that it's given have the caller's
// prices.
pub type Fallback { lanes: List<Lane> }

pub fn Fallback.new(blueprint: Blueprint, prices: Prices, equal_prices: Prices?) -> Fallback {
  var lanes = lanes_for(blueprint, prices)
  if equal_prices is some(equal) { lanes.append(lanes_for(blueprint, equal)) }
  Fallback { lanes }
}

// A pricing has its cheapest endings of those that may be inserted, and then its shortest if they
// can differ. A dearer ending may fit the edits that are left.
fn lanes_for(blueprint: Blueprint, prices: Prices) -> List<Lane> {
  cheapest = Endings(blueprint, lightest(blueprint, prices, 0))
  var lanes: List<Lane> = [Lane { prices, method: :cheapest_ending, endings: cheapest }]
  if not prices.are_level(prices.insertions) {
    shortest = Endings(blueprint, lightest(blueprint, prices, weight_of_length))
    lanes.push(Lane { prices, method: :shortest_ending, endings: shortest })
  }

  lanes
}

fn lightest(blueprint: Blueprint, prices: Prices, extra: Int) -> Lightest {
  if prices.insertions.all(cost => cost == prices.usual) { return blueprint.grammar.shortest }
  weights = prices.insertions.map(price => price.map(cost => cost + extra) else weight_of_forbidden)
  Lightest(blueprint.grammar.rules, weights, blueprint.grammar.symbol_count())
}

// Begins a new error. A lane runs if its pricing's searches were cut short with no fix from the
// stuck token, and it may drop tokens if they found none before it either.
pub fn Fallback.start(edit self, site: Site, findings: [Finding], edit work: Workspace)
    fails Obstacle {
  for edit lane in @lanes {
    lane.runner = none
    finding = findings.first_where(each => each.pricing == lane.prices.pricing) else continue
    if finding.here is not none or not finding.is_cut_short { continue }
    may_drop = finding.earlier is none and site.tape.earliest() < site.error_at()
    lane.runner =
      Runner(Site { ..site, prices: lane.prices }, may_drop, edit lane.endings, edit work)
  }
}

// Returns another fix, or none once no lane could match the best rank so far. The lanes keep pace
// by cost, or else one of them could skip to the end of the input in vain, at every error.
pub fn Fallback.next_fix(
  edit self,
  site: Site,
  best_rank: Int?,
  edit work: Workspace,
) -> (Draft, Finder)? fails Obstacle {
  while @cheapest_lane(site) is some((index, bound)) and bound <= (best_rank else bound) {
    edit lane = @lanes[index]
    edit runner = lane.runner else panic("a lane that has a bound is running")
    priced = Site { ..site, prices: lane.prices }
    if runner.try_next(priced, edit lane.endings, edit work) is some(draft) {
      return (draft, Finder { pricing: lane.prices.pricing, method: lane.method })
    }
  }

  none
}

// The index of the first lane whose fix could be the cheapest, and its bound.
fn Fallback.cheapest_lane(self, site: Site) -> (Size, Int)? {
  var cheapest: (Size, Int)? = none
  for index, lane in @lanes {
    bound = lane.bound(site) else continue
    if cheapest is some((_, least)) and least <= bound { continue }
    cheapest = (index, bound)
  }

  cheapest
}

pub fn Fallback.is_finished(self) -> Bool { @lanes.all(lane => lane.runner?.bound() is none) }

// Why it found no fix, once it has tried everything.
pub fn Fallback.obstacle(self, site: Site) -> Obstacle {
  is_out_of_edits = @lanes.any(lane => lane.runner is some(runner) and runner.is_out_of_edits(site))
  if is_out_of_edits { :out_of_edits } else { :dead_end }
}
