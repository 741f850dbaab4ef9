// What each edit of one input costs. An edit that has no cost is forbidden.

import ../numbered

pub type Cost = Int where 1 <= it <= 1000

// The tokens `start..end`, which all cost the same to insert.
pub data Band { start: Int, end: Int, cost: Cost }

// Repair uses the caller's prices, and sometimes also those that `levelled` makes of them.
pub type Pricing = callers | equal

pub type Prices {
  pub readonly pricing: Pricing,
  pub readonly usual: Cost,
  // No edit costs less than this.
  pub readonly lowest: Cost,
  // This is indexed by token.
  pub readonly insertions: List<Cost?>,
  // The kinds that may be inserted, cheapest first and otherwise in order.
  pub readonly bands: List<Band>,
  // This is indexed like the input, since kinds that the rules never mention share one number.
  deletions: List<Cost?>,
}

// `deletions` may stop short, and then the rest of the input has the usual cost.
pub fn Prices.new(
  usual: Cost,
  take insertions: List<Cost?>,
  take deletions: List<Cost?>,
  pricing: Pricing = :callers,
) -> Prices {
  var bands = List<Band>()
  for token in numbered.first_kind..insertions.size {
    cost = insertions[token] else continue
    if edit bands.last() is some(band) and band.end == token and band.cost == cost {
      band.end += 1
    } else {
      bands.push(Band { start: token, end: token + 1, cost })
    }
  }

  bands.sort_by_int(band => band.cost)
  var lowest = min(usual, bands.first()?.cost else usual)
  for price in deletions {
    if price is some(cost) { lowest = min(lowest, cost) }
  }

  Prices { pricing, usual, lowest, insertions, bands, deletions }
}

pub fn Prices.deletion(self, at: Size) -> Cost? {
  if at < @deletions.size { @deletions[at] } else { @usual }
}

// Whether all of these that are allowed have the usual cost.
pub fn Prices.are_level(self, costs: [Cost?]) -> Bool {
  costs.all(cost => cost is none or cost == @usual)
}

// Returns prices that forbid the same edits and make the rest cost 1, or none if that's no change.
pub fn Prices.levelled(self) -> Prices? {
  if @are_level(@insertions) and @are_level(@deletions) { return none }
  Prices(1, @insertions.map(at_one), @deletions.map(at_one), :equal)
}

fn at_one(price: Cost?) -> Cost? { price.map(_ => 1) }
