// Policies as the tests and the slow model see them, and random ones.

import lrparse { Edit, Policy }
import random

// A policy, kept in plain Maps. A cost of 0 forbids an edit.
pub data Wishes {
  usual: Int = 1,
  inserting: Map<Char, Int> = Map(),
  deleting: Map<Char, Int> = Map(),
  look_back: Int = 0,
}

pub fn random_wishes(edit rng: random.Rng) -> Wishes {
  var wishes = Wishes { usual: 1 + rng.below(3), look_back: rng.below(6) }
  for kind in "abc?".chars {
    if rng.chance(0.5) { wishes.inserting[kind] = rng.below(5) }
    if rng.chance(0.5) { wishes.deleting[kind] = rng.below(5) }
  }

  wishes
}

pub fn Wishes.policy(self) -> Policy<Char> {
  Policy(
    @usual,
    priced(@inserting),
    priced(@deleting),
    forbidden(@inserting),
    forbidden(@deleting),
    @look_back,
  )
}

fn priced(costs: Map<Char, Int>) -> List<(Char, Int)> {
  costs.map((kind, cost) => (kind, cost)).filter(pair => pair.1 > 0)
}

fn forbidden(costs: Map<Char, Int>) -> List<Char> { costs.keys().filter(kind => costs[kind] == 0) }

pub fn Wishes.cost(self, input: [Char], change: Edit<Char>) -> Int {
  match change {
    :insert(_, kind) => @inserting.get(kind) else @usual
    :delete(at) => @deleting.get(input[at]) else @usual
  }
}

// Forbids the same edits and looks back as far, but gives every other edit this cost.
pub fn Wishes.levelled(self, cost: Int) -> Wishes {
  Wishes {
    usual: cost,
    inserting: @inserting.filter((_, each) => each == 0),
    deleting: @deleting.filter((_, each) => each == 0),
    look_back: @look_back,
  }
}

// Makes some of the edits far dearer than the rest.
pub fn steep_wishes(edit rng: random.Rng) -> Wishes {
  var wishes = random_wishes(edit rng)
  for _, edit cost in wishes.inserting {
    cost *= if rng.chance(0.3) { 200 } else { 1 }
  }

  for _, edit cost in wishes.deleting {
    cost *= if rng.chance(0.5) { 200 } else { 1 }
  }

  wishes
}
