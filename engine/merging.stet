// Merges states that were split for a contest, wherever that changes no decision.
//
// This runs after precedence has been applied, so two states are never merged on the hope that
// their conflicts will be settled alike. They're merged only if they have the same core, agree on
// every token that both can see, and lead to states that can be merged in turn. The choice of which
// to merge is greedy, since finding the fewest states is NP-hard.

import ./states { Decision, Resolved }

// The first state stays first.
pub fn merge(take resolved: List<Resolved>) -> List<Resolved> {
  var groups = Groups {
    parents: List.filled_by(resolved.size, at => Int(at)),
    sizes: List.filled(resolved.size, 1),
    states: resolved,
  }

  var founders_by_core = Map<Int, List<Int>>()
  for state in 0..groups.states.size {
    edit founders = founders_by_core.get_or_insert(groups.states[state].core, [])
    if founders.any(founder => groups.leader(founder) == groups.leader(state)) { continue }
    if not founders.any(founder => groups.try_join(founder, state)) { founders.push(state) }
  }

  var numbers = Map<Int, Int>()
  number_of = List.filled_by(
    groups.states.size,
    state => Int(numbers.get_or_insert(groups.leader(state), numbers.size)),
  )
  numbers.map((leader, _) => {
    state = groups.states[leader]
    Resolved { ..state, targets: state.targets.map(target => number_of[target]) }
  })
}

// A union-find whose joins can be undone. A group's leader has the decisions of all its members.
type Groups { parents: List<Int>, sizes: List<Int>, states: List<Resolved> }

data Join { leader: Int, follower: Int, old_decisions: List<Decision?> }

fn Groups.leader(self, state: Int) -> Int {
  var at = state
  while @parents[at] != at { at = @parents[at] }
  at
}

// Joins two states' groups, and those of their successors, or else changes nothing.
fn Groups.try_join(edit self, first: Int, second: Int) -> Bool {
  var pairs = Deque<(Int, Int)>(), joins = List<Join>()
  pairs.push_back((first, second))
  while pairs.pop_front() is some((one, other)) {
    (a, b) = (@leader(one), @leader(other))
    if a == b { continue }
    decisions = combine(@states[a].decisions, @states[b].decisions) else {
      for join in reverse joins { @undo(join) }
      return false
    }

    (leader, follower) = if @sizes[a] >= @sizes[b] { (a, b) } else { (b, a) }
    old_decisions = replace(edit @states[leader].decisions, decisions)
    joins.push(Join { leader, follower, old_decisions })
    @parents[follower] = leader
    @sizes[leader] += @sizes[follower]
    for edge, target in @states[a].targets {
      if target != @states[b].targets[edge] { pairs.push_back((target, @states[b].targets[edge])) }
    }
  }

  true
}

fn Groups.undo(edit self, join: Join) {
  @parents[join.follower] = join.follower
  @sizes[join.leader] -= @sizes[join.follower]
  @states[join.leader].decisions = join.old_decisions
}

// Returns decisions that keep all of both states', or none if they disagree on a token.
fn combine(a: [Decision?], b: [Decision?]) -> List<Decision?>? {
  require a.size == b.size

  claim if result is some(both) {
    both.size == a.size and every at in 0..a.size {
      (a[at] is none or both[at] == a[at])
        and (b[at] is none or both[at] == b[at])
        and (both[at] == a[at] or both[at] == b[at])
    }
  }

  claim if result is none {
    any at in 0..a.size { a[at] is not none and b[at] is not none and a[at] != b[at] }
  }

  for at in 0..a.size {
    if a[at] is not none and b[at] is not none and a[at] != b[at] { return none }
  }

  List.filled_by(a.size, at => a[at] else b[at])
}
