// Merges states that were split for a contest, wherever that changes no decision.
//
// This runs after precedence has been applied, so two states are never merged on the hope that
// their conflicts will be settled alike. They're merged only if they have the same core, agree on
// every token that both can see, and lead to states that can be merged in turn. The choice of which
// to merge is greedy, since finding the fewest states is NP-hard.

part proofs/merging

import ./states { Decision, Resolved }

pub fn merge(take resolved: List<Resolved>) -> List<Resolved> {
  claim any numbers: List<Int> { is_image(result, resolved, numbers) }

  spec original = resolved
  var groups = Groups {
    parents: List.filled_by(resolved.size, at => Int(at)),
    sizes: List.filled(resolved.size, 1),
    leaders: proof_only(range_list(0, resolved.size)),
    states: resolved,
  }

  var founders_by_core = Map<Int, List<Int>>()
  for state in 0..groups.states.size {
    invariant groups.is_forest() and groups.is_closed() and has_grown(groups.states, original)

    edit founders = founders_by_core.get_or_insert(groups.states[state].core, [])
    if founders.any(founder => groups.leader(founder) == groups.leader(state)) { continue }
    is_joined = founders.any(founder => {
      invariant groups.is_forest() and groups.is_closed() and has_grown(groups.states, original)

      groups.try_join(founder, state)
    })

    if not is_joined { founders.push(state) }
  }

  (merged, _numbers) = groups.renumbered()
  prove is_image(merged, original, _numbers)
  merged
}

// Each state is played by the merged one with its number, which makes all of its decisions, and
// goes where it went. The first state stays first.
pub spec fn is_image(merged: [Resolved], states: [Resolved], numbers: [Int]) -> Bool {
  numbers.size == states.size
    and (states.size == 0 or numbers[0] == 0)
    and every at, state in states {
      merged.get(numbers[at]) is some(image)
        and covers(image, state)
        and every edge, target in state.targets { numbers.get(target) == image.targets[edge] }
    }
}

// Whether a state has the same core as another, and makes every decision that it does.
spec fn covers(state: Resolved, other: Resolved) -> Bool {
  state.core == other.core
    and state.targets.size == other.targets.size
    and state.decisions.size == other.decisions.size
    and every at, decision in other.decisions {
      decision is none or state.decisions[at] == decision
    }
}

// A union-find whose joins can be undone. A group's leader has the decisions of all its members.
type Groups {
  parents: List<Int>,
  sizes: List<Int>,
  leaders: ProofOnly<List<Int>>,
  states: List<Resolved>,
}

data Join { leader: Int, follower: Int, old_decisions: List<Decision?> }

// Returns a state for each group, and the number of each state's group.
fn Groups.renumbered(self) -> (List<Resolved>, List<Int>) {
  proved require @is_forest() and @is_closed()

  claim is_image(result.0, @states, result.1)

  var numbers = Map<Int, Int>(), number_of = List<Int>()
  for state in 0..@states.size {
    invariant number_of.size == state
      and (if state == 0 { numbers.size == 0 } else { number_of[0] == 0 })
    invariant every at in 0..numbers.size { numbers.entry_list()[at].value == at }
    invariant every at in 0..state {
      0 <= number_of[at] < numbers.size
        and numbers.key_at(number_of[at]) == @leaders[at]
        and @stands_for(@leaders[at], at)
    }

    number_of.push(numbers.get_or_insert(@leader(state), numbers.size))
  }

  prove every a in 0..@states.size {
    every b in 0..@states.size {
      if @leaders[a] == @leaders[b] { number_of[a] == number_of[b] }
    }
  }

  merged = List.filled_by(numbers.size, number => {
    state = @states[numbers.key_at(number)]
    Resolved { ..state, targets: state.targets.map(target => number_of[target]) }
  })

  (merged, number_of)
}

fn Groups.leader(self, state: Int) -> Int {
  proved require @is_forest()

  claim @leaders.get(state) == result
  claim if @is_closed() { @stands_for(result, state) }

  var at = state
  while @parents[at] != at {
    invariant @leaders.get(at) == @leaders.get(state)

    at = @parents[at]
  }

  at
}

// Joins two states' groups, and those of their successors, or else changes nothing.
fn Groups.try_join(edit self, first: Int, second: Int) -> Bool {
  proved require @is_forest() and @is_closed()

  claim @is_forest() and @is_closed() and has_grown(@states, old @states)
  claim result or (@parents == old @parents and @states == old @states)

  var pairs = Deque<(Int, Int)>(), joins = List<Join>()
  pairs.push_back((first, second))
  loop {
    invariant @is_forest() and @is_closed_but(pairs.items()) and has_grown(@states, old @states)
    invariant parents_before(@parents, joins) == old @parents
    invariant states_before(@states, joins) == old @states

    spec due = pairs.items()
    spec before = self
    (one, other) = pairs.pop_front() else break
    (a, b) = (@leader(one), @leader(other))
    if a == b {
      proof drops_a_joined_pair(self, due)
      continue
    }

    decisions = combine(@states[a].decisions, @states[b].decisions) else {
      @undo(joins)
      @leaders = proof_only(old @leaders)
      return false
    }

    if @states[a].core != @states[b].core or @states[a].targets.size != @states[b].targets.size {
      panic("the same edge of two states with one core leads to one core")
    }

    (leader, follower) = if @sizes[a] >= @sizes[b] { (a, b) } else { (b, a) }
    old_decisions = replace(edit @states[leader].decisions, decisions)
    spec earlier = joins
    joins.push(Join { leader, follower, old_decisions })
    @parents[follower] = leader
    @sizes[leader] += @sizes[follower]
    @leaders = proof_only(@leaders.map(each => if each == follower { leader } else { each }))
    prove joins[..joins.size - 1] == earlier
    prove @parents.with_item_at(follower, follower) == before.parents
    prove with_decisions(@states, joins[joins.size - 1]) == before.states
    add_pairs(edit pairs, @states[a].targets, @states[b].targets)
    proof joining_keeps_closed(before, self, due, pairs.items(), leader, follower)
  }

  true
}

fn add_pairs(edit pairs: Deque<(Int, Int)>, ones: [Int], others: [Int]) {
  claim every pair in (old pairs).items() { pairs.items().has(pair) }
  claim ones.size <= others.size
    and every at, one in ones { one == others[at] or is_due(pairs.items(), one, others[at]) }

  for at, one in ones {
    if one != others[at] { pairs.push_back((one, others[at])) }
  }
}

fn Groups.undo(edit self, joins: [Join]) {
  claim @parents == parents_before(old @parents, joins)
  claim @states == states_before(old @states, joins)

  for at, join in reverse joins {
    invariant parents_before(@parents, joins[..at]) == parents_before(old @parents, joins)
    invariant states_before(@states, joins[..at]) == states_before(old @states, joins)

    @parents[join.follower] = join.follower
    @sizes[join.leader] -= @sizes[join.follower]
    @states[join.leader].decisions = join.old_decisions
  }
}

// Returns decisions that keep all of both states', or none if they disagree on a token.
fn combine(a: [Decision?], b: [Decision?]) -> List<Decision?>? {
  require a.size == b.size

  claim if result is some(both) {
    both.size == a.size and every at in 0..a.size {
      (a[at] is none or both[at] == a[at])
        and (b[at] is none or both[at] == b[at])
        and (both[at] == a[at] or both[at] == b[at])
    }
  }

  claim if result is none {
    any at in 0..a.size { a[at] is not none and b[at] is not none and a[at] != b[at] }
  }

  for at in 0..a.size {
    if a[at] is not none and b[at] is not none and a[at] != b[at] { return none }
  }

  List.filled_by(a.size, at => a[at] else b[at])
}
