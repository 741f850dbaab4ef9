// What the caller wants of a repair: what each edit costs, which are forbidden, and how far it may
// look back.

import ./engine/repair/prices { Cost }

// A kind that a map leaves out has the usual cost, and one that it maps to none is forbidden.
pub type Policy<Kind: Key + Copy + Owned> {
  pub readonly usual_cost: Cost,
  // How many tokens before the stuck one a fix may begin.
  pub readonly look_back: Size,
  insertions: Map<Kind, Cost?>,
  deletions: Map<Kind, Cost?>,
}

pub data InvalidCost { cost: Int }

InvalidCost is Shown {
  fn text(self) -> Text { "an edit has to cost from 1 to 1,000, and not {@cost}" }
}

// A kind needn't be one that the rules mention. Forbidding an edit overrides any cost that it has.
pub fn Policy.new(
  usual_cost: Int = 1,
  insert_costs: [(Kind, Int)] = [],
  delete_costs: [(Kind, Int)] = [],
  never_insert: [Kind] = [],
  never_delete: [Kind] = [],
  look_back: Size = 0,
) -> Policy<Kind> fails InvalidCost {
  claim succeeds
    == (1 <= usual_cost <= 1000 and are_in_range(insert_costs) and are_in_range(delete_costs))
  claim if succeeds {
    result.usual_cost == usual_cost and result.look_back == look_back
  }

  claim if succeeds {
    every kind: Kind {
      is_as_asked(result.cost_to_insert(kind), kind, usual_cost, insert_costs, never_insert)
        and is_as_asked(result.cost_to_delete(kind), kind, usual_cost, delete_costs, never_delete)
    }
  }

  Policy {
    usual_cost: checked(usual_cost),
    look_back,
    insertions: by_kind(insert_costs, never_insert),
    deletions: by_kind(delete_costs, never_delete),
  }
}

spec fn are_in_range<Kind>(costs: [(Kind, Int)]) -> Bool {
  every pair in costs { 1 <= pair.1 <= 1000 }
}

// An edit is forbidden exactly if the caller said so. Otherwise it has a cost that they gave it, or
// the usual one if they gave none.
spec fn is_as_asked<Kind: Equal>(
  price: Cost?,
  kind: Kind,
  usual: Int,
  costs: [(Kind, Int)],
  forbidden: [Kind],
) -> Bool {
  cost = price else return forbidden.has(kind)
  not forbidden.has(kind)
    and if any pair in costs { pair.0 == kind } {
      any pair in costs { pair.0 == kind and pair.1 == cost }
    } else {
      cost == usual
    }
}

// The policy that sets nothing.
pub fn Policy.plain() -> Policy<Kind> {
  Policy { usual_cost: 1, look_back: 0, insertions: Map(), deletions: Map() }
}

// These two return none if the edit is forbidden.
pub fn Policy.cost_to_insert(self, kind: Kind) -> Cost? {
  if @insertions.get(kind) is some(cost) { cost } else { @usual_cost }
}

pub fn Policy.cost_to_delete(self, kind: Kind) -> Cost? {
  if @deletions.get(kind) is some(cost) { cost } else { @usual_cost }
}

internal fn Policy.lists_deletions(self) -> Bool { not @deletions.is_empty() }

fn checked(cost: Int) -> Cost fails InvalidCost { Cost.of(cost) else fail InvalidCost { cost } }

fn by_kind<Kind: Key + Copy + Owned>(costs: [(Kind, Int)], forbidden: [Kind]) -> Map<Kind, Cost?>
    fails InvalidCost {
  var listed = Map<Kind, Cost?>()
  for (kind, cost) in costs { listed[kind] = checked(cost) }
  for kind in forbidden { listed[kind] = none }
  listed
}
