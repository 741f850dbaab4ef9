// The finished tables, and the step that feeds them a token.
//
// A state's most common reduction is its default, which takes just a bit for each of its tokens.
// Making it on every other token too would save those bits, but then a token that can't come next
// could unwind the whole stack before it was rejected.
//
// A state that's shared by several contexts still reduces on the tokens of them all. That's safe
// because a reduction never lets a token be shifted that can't come next, and because callers keep
// a step's reductions only if its token is shifted.

import ./cores { Edge }
import ./machine { Rest, will_accept }
import ./masks { Masks }
import ./numbered { Numbered }
import ./sparse { Entry, Sparse }
import ./states { Automaton, Resolved }

pub type State = i32

// A positive action shifts to that state, since nothing leads back to state 0. A negative one
// reduces the rule `-1 - action`.
const reject: i32 = 0

fn reduce(rule: Int) -> i32 { i32(-1 - rule) }

// `name` counts from the first name, and `usual_target` is where most states go after it.
data Reduction { size: u32, name: i32, usual_target: State }

pub type Tables {
  pub readonly token_count: Size,
  // Both matrices have a row for each state, which leaves out what the defaults cover.
  actions: Sparse,
  default_actions: List<i32>,
  default_tokens: Masks,
  gotos: Sparse,
  reductions: List<Reduction>,
}

pub fn Tables.new(grammar: Numbered, automaton: Automaton, resolved: [Resolved]) -> Tables {
  claim result.state_count() == resolved.size

  // Defaults change no action that a state has, and add none.
  claim every state in 0..resolved.size {
    every token: Int {
      allows(action_row(grammar, automaton, resolved[state]), token, result.action(state, token))
    }
  }

  // Nor do they change where a state goes after a name.
  claim every state in 0..resolved.size {
    every rule, production in grammar.rules {
      gives(
        goto_row(grammar, automaton, resolved[state]),
        production.name - grammar.token_count(),
        result.target(state, rule),
      )
    }
  }

  token_count = grammar.token_count()
  (actions, default_actions, default_tokens) =
    pack_actions(resolved.map(state => action_row(grammar, automaton, state)))
  (gotos, usual_targets) = pack_gotos(
    resolved.map(state => goto_row(grammar, automaton, state)),
    grammar.symbol_count() - token_count,
  )

  reductions = grammar.rules.map(rule => {
    name = rule.name - token_count
    Reduction { size: u32(rule.symbols.size), name: i32(name), usual_target: usual_targets[name] }
  })

  Tables { token_count, actions, default_actions, default_tokens, gotos, reductions }
}

// If the row has an entry in this column, then it's this value.
spec fn gives(row: [Entry], column: Int, value: Int) -> Bool {
  sparse.lists(row, column, value) or every entry in row { entry.column != column }
}

// The action is the row's. If that has none, it's to reject.
spec fn allows(row: [Entry], token: Int, action: Int) -> Bool {
  gives(row, token, action) and (sparse.lists(row, token, action) or action == reject)
}

// Returns a matrix of what the defaults don't cover, each row's default, and the tokens it's for.
fn pack_actions(take rows: List<List<Entry>>) -> (Sparse, List<i32>, Masks) {
  claim result.0.row_count() == rows.size and result.1.size == rows.size
  claim every state, row in rows {
    every token: Int {
      usual = if result.2.at(state, token) { result.1[state] } else { reject }
      allows(row, token, result.0.at(state, token) else usual)
    }
  }

  defaults = rows.map(row => default_action(row))
  default_tokens = Masks(rows, defaults)
  for state in 0..rows.size { rows[state].retain(entry => entry.value != defaults[state]) }

  (Sparse(rows), defaults, default_tokens)
}

fn default_action(row: [Entry]) -> i32 {
  claim result == reject or (result < 0 and any entry in row { entry.value == result })

  most_common(row.map(entry => entry.value).filter(action => action < 0)) else reject
}

// Returns each name's usual target, and a matrix of the others. A name with no targets is never
// reduced, so its -1 is never read.
fn pack_gotos(take rows: List<List<Entry>>, name_count: Size) -> (Sparse, List<State>) {
  claim result.0.row_count() == rows.size and result.1.size == name_count
  claim every state, row in rows {
    every name in 0..name_count {
      gives(row, name, result.0.at(state, name) else result.1[name])
    }
  }

  var targets = List.filled(name_count, List<State>())
  for row in rows {
    for entry in row { targets[entry.column].push(entry.value) }
  }

  usual = targets.map(each => most_common(each) else -1)
  for state in 0..rows.size {
    rows[state].retain(entry => entry.value != usual.get(entry.column))
  }

  (Sparse(rows), usual)
}

fn action_row(grammar: Numbered, automaton: Automaton, state: Resolved) -> List<Entry> {
  spec contested = automaton.outlines[state.core].contested
  spec edges = automaton.cores[state.core].edges

  claim every j in 0..result.size {
    every i in 0..j { result[i].column != result[j].column }
  }

  // Each decision is carried out, given that a core lists each of its contested tokens once.
  claim if is_distinct(contested) {
    every contest, token in contested {
      match state.decisions[contest] {
        some(:shift) => if grammar.is_token(token) and any edge in edges { edge.symbol == token } {
          any index, edge in edges {
            edge.symbol == token
              and state.targets.get(index) is some(next)
              and sparse.lists(result, token, next)
          }
        }
        some(:reduce(rule)) => sparse.lists(result, token, -1 - rule)
        some(:reject) => sparse.lists(result, token, reject)
        none => every entry in result { entry.column != token }
      }
    }
  }

  core = automaton.cores[state.core]
  outline = automaton.outlines[state.core]
  var actions = Map<Size, i32>()
  for index, member in core.reductions {
    for token in outline.reduces_on[index].iter() { actions[token] = reduce(member.item.rule) }
  }

  for index, edge in core.edges {
    invariant every i in 0..index {
      if grammar.is_token(edges[i].symbol) {
        has_shift(actions, edges, state.targets, edges[i].symbol)
      }
    }

    if grammar.is_token(edge.symbol) { actions[edge.symbol] = i32(state.targets[index]) }
  }

  spec uncontested = actions
  for contest, token in outline.contested {
    invariant if is_distinct(contested) {
      (every i in contest..contested.size {
        actions.get(contested[i]) == uncontested.get(contested[i])
      })
        and contest <= state.decisions.size
        and every i in 0..contest {
          match state.decisions[i] {
            some(:shift) => actions.get(contested[i]) == uncontested.get(contested[i])
            some(:reduce(rule)) => actions.get(contested[i]) is some(action) and action == -1 - rule
            some(:reject) => actions.get(contested[i]) == reject
            none => not actions.has(contested[i])
          }
        }
    }

    match state.decisions[contest] {
      some(:shift) => {}
      some(:reduce(rule)) => actions[token] = reduce(rule)
      some(:reject) => actions[token] = reject
      none => _ = actions.swap_remove(token)
    }
  }

  sorted_entries(actions)
}

fn sorted_entries(actions: Map<Size, i32>) -> List<Entry> {
  claim every j in 0..result.size {
    every i in 0..j { result[i].column != result[j].column }
  }

  claim every entry in result { actions.get(entry.column) == entry.value }
  claim every column, value in actions { sparse.lists(result, column, value) }

  var row = actions.map((column, value) => Entry { column, value })
  row.sort_by_int(entry => entry.column)
  row
}

spec fn is_distinct(tokens: [Int]) -> Bool {
  every j in 0..tokens.size {
    every i in 0..j { tokens[i] != tokens[j] }
  }
}

spec fn has_shift(actions: Map<Size, i32>, edges: [Edge], targets: [Int], token: Int) -> Bool {
  actions.get(token) is some(action) and any index, edge in edges {
    edge.symbol == token and index < targets.size and targets[index] == action
  }
}

fn goto_row(grammar: Numbered, automaton: Automaton, state: Resolved) -> List<Entry> {
  var row = List<Entry>()
  for index, edge in automaton.cores[state.core].edges {
    if grammar.is_token(edge.symbol) { continue }
    row.push(Entry {
      column: edge.symbol - grammar.token_count(),
      value: i32(state.targets[index]),
    })
  }

  row
}

fn most_common(values: [i32]) -> i32? {
  claim if result is some(value) { values.has(value) }

  sorted = values.sorted()
  runs = sorted.chunks_by(value => value).map(run => (run.size, run[0]))
  runs.max()?.1
}

pub fn Tables.state_count(self) -> Size { @default_actions.size }

// What `feed` finds in the tables. These have a value even for a state or a rule that isn't there.
pub spec fn Tables.action(self, state: Int, token: Int) -> Int {
  usual = if @default_tokens.at(state, token) { @default_actions.get(state) } else { none }
  @actions.at(state, token) else usual else reject
}

pub spec fn Tables.target(self, state: Int, rule: Int) -> Int {
  reduction = @reductions.get(rule) else return 0
  @gotos.at(state, reduction.name) else reduction.usual_target
}

pub spec fn Tables.rule_size(self, rule: Int) -> Int {
  claim result >= 0

  if @reductions.get(rule) is some(reduction) { reduction.size } else { 0 }
}

pub fn Tables.byte_size(self) -> Int {
  defaults = 4 * @default_actions.size + @default_tokens.byte_size()
  @actions.byte_size() + defaults + @gotos.byte_size() + 12 * @reductions.size
}

// A stack that's described by how it differs from another, its base: the base's first `kept`
// states, and then `pushed`. Trying a token on an overlay leaves the base as it was.
pub data Overlay { kept: Int, pushed: List<State> = [] }

pub spec fn Overlay.stack(self, base: [State]) -> [Int] {
  if 0 <= @kept <= base.size { base[..@kept] + @pushed } else { [] }
}

pub fn Overlay.top(self, base: [State]) -> State { @pushed.last() else base[@kept - 1] }

// Makes the reductions that come before a token and then shifts it, or returns false if the token
// can't come next. `on_reduce` gets each reduction's rule and its size. Shifting the end token
// accepts the input.
//
// This is for parsing, which never goes back, and so overwrites one flat stack. Repair does go
// back, and has its own `feed`. repair/stacks.stet says why the two stay apart.
pub fn Tables.feed<E>(
  self,
  base: [State],
  edit overlay: Overlay,
  token: Int,
  on_reduce: fn(Int, Int) fails E,
) -> Bool fails E {
  // It does what the textbook parser would, whatever comes after the token.
  claim if succeeds and 0 <= old overlay.kept <= base.size {
    0 <= overlay.kept <= base.size and every rest: Rest {
      will_accept(self, (old overlay).stack(base), [token] + rest.tokens)
        == (result and will_accept(self, overlay.stack(base), rest.tokens))
    }
  }

  var state = overlay.top(base)
  loop {
    spec stack = overlay.stack(base)

    invariant if 0 <= old overlay.kept <= base.size {
      0 <= overlay.kept <= base.size and stack.last() == state and every rest: Rest {
        will_accept(self, (old overlay).stack(base), [token] + rest.tokens)
          == will_accept(self, stack, [token] + rest.tokens)
      }
    }

    action = @look_up(state, token)
    spec before = overlay.stack(base)
    proof machine.one_move_before_any(self, before, token)
    if action == reject { return false }
    if action > 0 {
      overlay.pushed.push(action)
      return true
    }

    rule = -1 - Int(action)
    on_reduce(rule, @reductions[rule].size)
    state = @apply(base, edit overlay, rule)
  }
}

// The reduction that a state makes before any token that can be read. If it has other things to do,
// this rejects.
pub fn Tables.forced(self, state: State) -> i32 {
  if @actions.is_row_empty(state) { @default_actions[state] } else { reject }
}

pub inline fn Tables.look_up(self, state: State, token: Int) -> i32 {
  claim result == @action(state, token)

  @actions.get(state, token)
    else if @default_tokens.has(state, token) { @default_actions[state] } else { reject }
}

pub fn Tables.size_of(self, rule: Int) -> Int {
  claim result == @rule_size(rule)

  @reductions[rule].size
}

// Returns the state that follows `state` once this rule has been reduced there.
pub inline fn Tables.goto(self, state: State, rule: Int) -> State {
  claim result == @target(state, rule)

  reduction = @reductions[rule]
  @gotos.get(state, reduction.name) else reduction.usual_target
}

// Reduces a rule, and returns the new top state.
pub inline fn Tables.apply(self, base: [State], edit overlay: Overlay, rule: Int) -> State {
  claim if 0 <= old overlay.kept <= base.size {
    0 <= overlay.kept <= base.size
      and overlay.stack(base) == machine.reduced(self, (old overlay).stack(base), rule)
      and overlay.stack(base).last() == result
  }

  size = Int(@reductions[rule].size)
  from_pushed = min(size, overlay.pushed.size)
  overlay.pushed.truncate(overlay.pushed.size - from_pushed)
  overlay.kept -= size - from_pushed
  state = @goto(overlay.top(base), rule)
  overlay.pushed.push(state)
  state
}
