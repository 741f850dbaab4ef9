// What stays true of the groups while states are merged.

part of merging

// `leaders` has the root that each state's parents lead to.
spec fn Groups.is_forest(self) -> Bool {
  @parents.size == @states.size and @leaders.size == @states.size and every at in 0..@states.size {
    0 <= @parents[at] < @states.size
      and 0 <= @leaders[at] < @states.size
      and @leaders[@parents[at]] == @leaders[at]
      and @parents[@leaders[at]] == @leaders[at]
      and (@parents[at] != at or @leaders[at] == at)
  }
}

spec fn Groups.are_together(self, a: Int, b: Int) -> Bool { @leaders.get(a) == @leaders.get(b) }

spec fn is_due(pairs: [(Int, Int)], a: Int, b: Int) -> Bool {
  any pair in pairs {
    (pair.0 == a and pair.1 == b) or (pair.0 == b and pair.1 == a)
  }
}

// One state covers another, and each edge takes them to the same group, or will once these pairs
// are joined.
spec fn Groups.will_stand_for(self, one: Int, other: Int, pairs: [(Int, Int)]) -> Bool {
  a = @states.get(one) else return false
  b = @states.get(other) else return false
  covers(a, b) and every edge in 0..b.targets.size {
    @are_together(a.targets[edge], b.targets[edge])
      or is_due(pairs, a.targets[edge], b.targets[edge])
  }
}

spec fn Groups.stands_for(self, one: Int, other: Int) -> Bool { @will_stand_for(one, other, []) }

spec fn Groups.is_closed_but(self, pairs: [(Int, Int)]) -> Bool {
  every at, parent in @parents { @will_stand_for(parent, at, pairs) }
}

spec fn Groups.is_closed(self) -> Bool { @is_closed_but([]) }

// The states have at most gained decisions.
spec fn has_grown(states: [Resolved], before: [Resolved]) -> Bool {
  states.size == before.size and every at in 0..states.size {
    covers(states[at], before[at]) and states[at].targets == before[at].targets
  }
}

// What undoing some joins leaves.
spec fn parents_before(parents: [Int], joins: [Join]) -> [Int] {
  last = joins.last() else return parents
  if not 0 <= last.follower < parents.size { return parents }
  parents_before(parents.with_item_at(last.follower, last.follower), joins[..joins.size - 1])
}

spec fn states_before(states: [Resolved], joins: [Join]) -> [Resolved] {
  last = joins.last() else return states
  states_before(with_decisions(states, last), joins[..joins.size - 1])
}

spec fn with_decisions(states: [Resolved], join: Join) -> [Resolved] {
  state = states.get(join.leader) else return states
  states.with_item_at(join.leader, Resolved { ..state, decisions: join.old_decisions })
}

proof fn drops_a_joined_pair(groups: Groups, pairs: [(Int, Int)]) {
  require groups.is_closed_but(pairs), pairs.size > 0, groups.are_together(pairs[0].0, pairs[0].1)

  claim groups.is_closed_but(pairs[1..])
}

proof fn joining_keeps_closed(
  before: Groups,
  after: Groups,
  due: [(Int, Int)],
  pairs: [(Int, Int)],
  leader: Int,
  follower: Int,
) {
  require before.is_forest(), before.is_closed_but(due), due.size > 0
  require 0 <= leader < before.states.size, 0 <= follower < before.states.size
  require before.parents[leader] == leader, leader != follower
  require after.parents == before.parents.with_item_at(follower, leader)
  require after.leaders == before.leaders.map(each => if each == follower { leader } else { each })
  require has_grown(after.states, before.states)
  require every at in 0..before.states.size {
    at == leader or after.states[at] == before.states[at]
  }

  require after.are_together(due[0].0, due[0].1), every pair in due[1..] { pairs.has(pair) }
  require after.will_stand_for(leader, follower, pairs)

  claim after.is_closed_but(pairs)
}
