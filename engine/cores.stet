// The LR(0) automaton, with the ways that lookaheads flow through it.
//
// A core is an LR(0) state. Every LR(1) state is a core with a set of lookaheads for each of its
// kernel items, and all its other lookaheads follow from those.

import bitset { BitSet }
import graph { Graph }
import ./numbered { Numbered }

// A rule whose first `dot` symbols have been read.
pub data Item { rule: Int, dot: Int }

// Where an item's lookaheads come from: `fixed` in every context, and all the lookaheads of the
// kernel items in `inherited`. The predicted items of one name share a source.
pub data Source { fixed: BitSet, inherited: List<Size> }

// An item of a core, with the index of its source.
pub data Member { item: Item, source: Int }

// `members` are the items that have `symbol` after the dot, in the order of the target's kernel.
pub data Edge { symbol: Int, target: Int, members: List<Member> }

pub data Core {
  kernel: List<Item>,
  sources: List<Source>,
  // These are sorted by symbol and by rule.
  edges: List<Edge>,
  reductions: List<Member>,
}

// Returns every core. The parser starts in the first, which no edge leads to.
pub fn build(grammar: Numbered) -> List<Core> {
  firsts = first_sets(grammar)
  start: List<Item> = [Item { rule: grammar.goal_rule(), dot: 0 }]
  var kernels: List<List<Item>> = [start], numbers = Map<List<Item>, Int>(), cores = List<Core>()
  while cores.size < kernels.size {
    (members, sources) = close(grammar, firsts, kernels[cores.size])
    var core = Core { kernel: kernels[cores.size], sources, edges: [], reductions: [] }
    var moving = List<(Int, Member)>()
    for member in members.sorted_by(each => (each.item.rule, each.item.dot)) {
      match rest(grammar, member.item).first() {
        some(symbol) => moving.push((symbol, member))
        none => core.reductions.push(member)
      }
    }

    moving.sort_by_int(pair => pair.0)
    for group in moving.chunks_by(pair => pair.0) {
      kernel = group.map(((_, member)) => Item { ..member.item, dot: member.item.dot + 1 })
      target = numbers.get_or_insert(kernel, kernels.size)
      if target == kernels.size { kernels.push(kernel) }
      core.edges.push(Edge { symbol: group[0].0, target, members: group.map(pair => pair.1) })
    }

    cores.push(core)
  }

  cores
}

// Returns the lookaheads of each source, given those of each kernel item.
pub fn Core.lookaheads(self, kernel: [BitSet]) -> List<BitSet> {
  @sources.map(source => {
    var tokens = source.fixed
    for item in source.inherited { tokens.add_all(kernel[item]) }
    tokens
  })
}

pub fn Core.edge_on(self, symbol: Int) -> read Edge? {
  edge = try @edges.get(@edges.partition_point(each => each.symbol < symbol))
  if edge.symbol == symbol { edge } else { none }
}

pub fn rest(grammar: Numbered, item: Item) -> [Int] { grammar.rules[item.rule].symbols[item.dot..] }

// Returns a kernel's items followed by those that it predicts, and their sources.
fn close(grammar: Numbered, firsts: [BitSet], kernel: [Item]) -> (List<Member>, List<Source>) {
  var members = List.filled_by(kernel.size, at => Member { item: kernel[at], source: at })
  var fixed = List.filled(kernel.size, BitSet())
  var inherited = List.filled_by(kernel.size, at => BitSet.of([at]))
  var draws_on = List.filled(kernel.size, List<Int>())
  var source_of = Map<Int, Int>(), done = 0
  while members.get(done) is some(member) {
    done += 1
    symbols = rest(grammar, member.item)
    name = symbols.first() else continue
    if grammar.is_token(name) { continue }

    source = source_of.get_or_insert(name, fixed.size)
    if source == fixed.size {
      fixed.push(BitSet())
      inherited.push(BitSet())
      draws_on.push([])
      for rule in grammar.alternatives[name] {
        members.push(Member { item: Item { rule, dot: 0 }, source })
      }
    }

    for symbol in grammar.leading(symbols[1..]) { fixed[source].add_all(firsts[symbol]) }
    if grammar.can_all_be_empty(symbols[1..]) { draws_on[source].push(member.source) }
  }

  flow = Graph.of_lists(draws_on)
  gather(flow, edit fixed)
  gather(flow, edit inherited)
  sources =
    List.filled_by(fixed.size, at => Source { fixed: fixed[at], inherited: inherited[at].list() })
  (members, sources)
}

// Returns the tokens that each symbol can begin with.
pub fn first_sets(grammar: Numbered) -> List<BitSet> {
  begins_with = Graph.of(grammar.alternatives, (edit edges, rules) => {
    for rule in rules { edges.add_all(grammar.leading(grammar.rules[rule].symbols)) }
  })

  var firsts = List.filled(grammar.symbol_count(), BitSet())
  for token in 0..grammar.token_count() { firsts[token].add(token) }
  gather(begins_with, edit firsts)
  firsts
}

// Adds to each node's set the sets of all the nodes that it can reach.
fn gather(links: Graph, edit sets: [BitSet]) {
  components = links.strongly_connected_components()
  for component in 0..components.count {
    var union = BitSet()
    for node in components.members(component) {
      union.add_all(sets[node])
      for next in links.successors(node) { union.add_all(sets[next]) }
    }

    for node in components.members(component) { sets[node] = union }
  }
}
