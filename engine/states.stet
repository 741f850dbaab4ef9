// An automaton that has exactly the conflicts of the canonical LR(1) one, with far fewer states.
//
// A token is contested in a core if it has several actions there under LALR(1) lookaheads. On any
// other token, all of the core's LR(1) states act alike or find an error. So this runs the
// canonical construction, but keeps only the lookaheads that can reach a contest. A grammar with
// no contests gets one state for each core.

import bitset { BitSet }
import ./cores { Core }
import ./numbered { Numbered }
import ./precedence

// What a core does in any of its contexts. `reduces_on` has the tokens for each of its reductions.
pub data Outline { reduces_on: List<BitSet>, contested: List<Size> }

pub data State {
  core: Int,
  // The state that each of the core's edges leads to.
  targets: List<Int>,
  // The rules that can be reduced here on each of the core's contested tokens.
  offers: List<List<Int>>,
}

// There's an outline for each core. The parser starts in the first state.
pub data Automaton { cores: List<Core>, outlines: List<Outline>, states: List<State> }

// What's done on a contested token. A reduction is given by its rule.
pub type Decision = shift | reduce(Int) | reject

// A state whose contests have been decided. A decision is none if its token can't come next.
pub data Resolved { core: Int, targets: List<Int>, decisions: List<Decision?> }

pub fn build(grammar: Numbered) -> Automaton {
  all_cores = cores.build(grammar)
  lalr = lalr_lookaheads(all_cores)
  outlines = List.filled_by(all_cores.size, at => outline(grammar, all_cores[at], lalr[at]))
  states = split(all_cores, outlines, deciding_lookaheads(all_cores, outlines))
  Automaton { cores: all_cores, outlines, states }
}

// A decision that isn't settled is a default, in a conflict that precedence leaves open.
pub data Ruling { decision: Decision, is_settled: Bool }

// Decides what a state does on its core's contested token with this index. Returns none if the
// token can't come next in this state's context.
pub fn Automaton.ruling(self, grammar: Numbered, state: State, contest: Int) -> Ruling? {
  spec next = @outlines[state.core].contested[contest]
  spec has_shift = @cores[state.core].edge_on(next) is not none
  spec rules = state.offers[contest]

  claim (result is none) == (not has_shift and rules.size == 0)
  claim if result is some(ruling) { ruling.is_settled == not @is_open(grammar, state, contest) }

  // It does something that was on offer, and only a conflict makes it reject a token.
  claim if result is some(ruling) {
    match ruling.decision {
      :shift => has_shift
      :reduce(rule) => rules.has(rule)
      :reject => has_shift and rules.size > 0
    }
  }

  // Two reductions are never settled without a shift, and nothing is unless the user ranked it all.
  claim if result is some(ruling) and ruling.is_settled and Int(has_shift) + rules.size > 1 {
    has_shift
      and grammar.ranks[next] is not none
      and every rule in rules { grammar.rules[rule].level is not none }
  }

  // The winner is the one that the levels say.
  claim if result is some(ruling) and ruling.is_settled and has_shift {
    if grammar.ranks[next] is some(rank) {
      (ruling.decision == :shift)
          == (every rule in rules { precedence.loses_to(rank, grammar.rules[rule].level) })
        and every rule in rules {
          (ruling.decision == :reduce(rule)) == precedence.beats(rank, grammar.rules[rule].level)
        }
    }
  }

  token = @outlines[state.core].contested[contest]
  can_shift = @cores[state.core].edge_on(token) is not none
  offers = state.offers[contest]
  if not can_shift and offers.is_empty() { return none }

  levels = offers.map(rule => grammar.rules[rule].level)
  verdict = precedence.decide(can_shift, grammar.ranks[token], levels)
  decision: Decision = match verdict.choice {
    :shift => :shift
    :reduce(at) => :reduce(offers[at])
    :reject => :reject
  }

  Ruling { decision, is_settled: verdict.is_settled }
}

// Whether a state has a conflict on this contested token that precedence doesn't settle.
pub spec fn Automaton.is_open(self, grammar: Numbered, state: State, contest: Int) -> Bool {
  core = @cores.get(state.core) else return false
  outlined = @outlines.get(state.core) else return false
  token = outlined.contested.get(contest) else return false
  rank = grammar.ranks.get(token) else return false
  offers = state.offers.get(contest) else return false
  levels = offers.map(rule => grammar.level_of(rule))
  not precedence.settles(core.edge_on(token) is not none, rank, levels)
}

pub fn Automaton.resolve(self, grammar: Numbered) -> List<Resolved> {
  claim result.size == @states.size and every at, state in @states {
    result[at].core == state.core
      and result[at].targets == state.targets
      and result[at].decisions.size == state.offers.size
      and every contest, decision in result[at].decisions {
        decision == @ruling(grammar, state, contest)?.decision
      }
  }

  @states.map(state => {
    decisions =
      List.filled_by(state.offers.size, contest => @ruling(grammar, state, contest)?.decision)
    Resolved { core: state.core, targets: state.targets, decisions }
  })
}

// Returns the lookaheads that each core's kernel items have in some context.
fn lalr_lookaheads(all_cores: [Core]) -> List<List<BitSet>> {
  var kernels = all_cores.map(core => List.filled(core.kernel.size, BitSet()))
  until_stable(all_cores.size, at => {
    lookaheads = all_cores[at].lookaheads(kernels[at])
    var grown = List<Int>()
    for edge in all_cores[at].edges {
      for item, member in edge.members {
        if grow(edit kernels[edge.target][item], lookaheads[member.source]) {
          grown.push(edge.target)
        }
      }
    }

    grown
  })

  kernels
}

fn outline(grammar: Numbered, core: Core, kernel: [BitSet]) -> Outline {
  lookaheads = core.lookaheads(kernel)
  reduces_on = core.reductions.map(member => lookaheads[member.source])
  var taken = BitSet(), contested = BitSet()
  for edge in core.edges {
    if grammar.is_token(edge.symbol) { taken.add(edge.symbol) }
  }

  for tokens in reduces_on {
    var shared = copy tokens
    shared.retain_all(taken)
    contested.add_all(shared)
    taken.add_all(tokens)
  }

  Outline { reduces_on, contested: contested.list() }
}

// Returns, for each core's kernel items, the lookaheads whose presence can change a contest there
// or in a later core.
fn deciding_lookaheads(all_cores: [Core], outlines: [Outline]) -> List<List<BitSet>> {
  var kernels = all_cores.map(core => List.filled(core.kernel.size, BitSet()))
  var predecessors = List.filled(all_cores.size, List<Int>())
  for at, core in all_cores {
    for edge in core.edges { predecessors[edge.target].push(at) }
  }

  until_stable(all_cores.size, at => {
    core = all_cores[at]
    var wanted = List.filled(core.sources.size, BitSet())
    contested = BitSet.of(outlines[at].contested)
    for member in core.reductions { wanted[member.source].add_all(contested) }
    for edge in core.edges {
      for item, member in edge.members { wanted[member.source].add_all(kernels[edge.target][item]) }
    }

    var has_grown = false
    for index, source in core.sources {
      // A token that's there in every context tells none of them apart.
      wanted[index].remove_all(source.fixed)
      for item in source.inherited {
        if grow(edit kernels[at][item], wanted[index]) { has_grown = true }
      }
    }

    if has_grown { predecessors[at] } else { [] }
  })

  kernels
}

fn split(all_cores: [Core], outlines: [Outline], deciding: [List<BitSet>]) -> List<State> {
  // The goal rule's item has no lookaheads, since the end of the input is one of its symbols.
  var waiting = Deque<(Int, List<BitSet>)>()
  waiting.push_back((0, [BitSet()]))
  var numbers = Map<List<u64>, Int>(), key = List<u64>(), states = List<State>()
  while waiting.pop_front() is some((at, kernel)) {
    core = all_cores[at]
    lookaheads = core.lookaheads(kernel)
    var targets = List<Int>()
    for edge in core.edges {
      var next = copy deciding[edge.target]
      key.clear()
      key.push(u64(edge.target))
      for item, member in edge.members {
        next[item].retain_all(lookaheads[member.source])
        key.push(u64(next[item].key().size))
        key.extend(next[item].key())
      }

      fresh = numbers.size + 1
      target = numbers.get_or_insert(key, fresh)
      if target == fresh { waiting.push_back((edge.target, next)) }
      targets.push(target)
    }

    offers = outlines[at].contested.map(token => {
      core.reductions
        .filter(member => lookaheads[member.source].has(token))
        .map(member => member.item.rule)
    })

    states.push(State { core: at, targets, offers })
  }

  states
}

// Adds `more` to a set, and says whether any of it was new.
fn grow(edit tokens: BitSet, more: BitSet) -> Bool {
  if tokens.has_all(more) { return false }
  tokens.add_all(more)
  true
}

// Calls `update` on every core, and again on those that it returns, until none is due.
fn until_stable(core_count: Size, update: fn(Int) -> List<Int>) {
  var due = Deque<Int>(), is_due = List.filled(core_count, true)
  for core in 0..core_count { due.push_back(core) }
  while due.pop_front() is some(core) {
    is_due[core] = false
    for other in update(core) {
      if not replace(edit is_due[other], true) { due.push_back(other) }
    }
  }
}
