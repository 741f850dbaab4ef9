// Every stack that the parser has had during one repair, as a tree in which they share what they
// have in common. A stack never changes, so going back to one takes no work, and what has been
// learned about it stays true.
//
// One token can unwind a whole right-recursive list, and repair tries many at each error. So a try
// that goes far down leaves shortcuts to where it came out, and a later one takes the first that it
// meets. However many tries there are, each kind of token goes through each state about once.
//
// Parsing has `Tables.feed` and `Refusals` for these two jobs, and neither pair could serve both.
// The tree keeps a node for every token that's read, where a parser's flat stack only needs memory
// for its depth, and is faster. A shortcut also skips reductions, each of which `parse` has to give
// to an action. But a flat stack is overwritten, so repair couldn't go back to one, and `Refusals`
// only notes the tries that fail, where repair also repeats those that succeed.

import ../machine { Rest, will_accept }
import ../tables { State, Tables }

// A stack is known by the index of its top node.
pub type Stack = Int

// The stack that has only the first state.
pub const bottom: Stack = 0

// A token looks for shortcuts once it has gone down this many times, and leaves them this far
// apart.
const stride = 8

data Node { state: State, below: Stack }

// A stack with some more states on it. Trying a token on a branch adds nothing to the tree.
pub data Branch { base: Stack, pushed: List<State> = [] }

// A token has been reduced as far as `state`, on top of `base`. No token stands for them all.
data Descent { base: Stack, state: State, token: Int? }

// The states of each stack in the tree, from the bottom up.
spec data Contents { stacks: List<List<Int>> }

pub type Stacks {
  pub readonly tables: read Tables,
  nodes: List<Node>,
  // What each descent comes to, once there's nothing more to reduce.
  shortcuts: Map<Descent, Branch>,
  contents: ProofOnly<Contents>,
}
  claim are_linked(@nodes, @contents.stacks)
  // A shortcut never changes what the parser accepts.
  claim every descent, end in @shortcuts { is_true(@tables, @contents.stacks, descent, end) }

spec fn are_linked(nodes: [Node], all: [List<Int>]) -> Bool {
  all.size == nodes.size and every at, node in nodes {
    -1 <= node.below < at and all[at] == states_in(all, node.below) + [Int(node.state)]
  }
}

spec fn states_in(all: [List<Int>], stack: Int) -> [Int] {
  if 0 <= stack < all.size { all[stack] } else { [] }
}

spec fn is_true(tables: Tables, all: [List<Int>], descent: Descent, end: Branch) -> Bool {
  token = descent.token else return true
  descent.base < all.size
    and end.base < all.size
    and are_alike(
      tables,
      states_in(all, descent.base) + [Int(descent.state)],
      states_in(all, end.base) + end.pushed,
      token,
    )
}

// Whether the textbook parser accepts the same inputs that begin with this token from both stacks.
spec fn are_alike(tables: Tables, one: [Int], other: [Int], token: Int) -> Bool {
  every rest: Rest {
    will_accept(tables, one, [token] + rest.tokens)
      == will_accept(tables, other, [token] + rest.tokens)
  }
}

pub spec fn Stacks.states(self, stack: Int) -> [Int] { states_in(@contents.stacks, stack) }
pub spec fn Stacks.states_of(self, branch: Branch) -> [Int] { @states(branch.base) + branch.pushed }

pub fn Stacks.new(tables: Tables) -> Stacks {
  claim result.states(bottom) == [0]

  Stacks {
    tables,
    nodes: [Node { state: 0, below: -1 }],
    shortcuts: Map(),
    contents: proof_only(Contents { stacks: [[0]] }),
  }
}

pub fn Stacks.top(self, stack: Stack) -> State {
  claim @states(stack).last() == result

  @nodes[stack].state
}

// The stack that's left once this many states are popped.
pub fn Stacks.below(self, stack: Stack, count: Int) -> Stack {
  claim if count >= 0 {
    result <= stack
      and count <= @states(stack).size
      and @states(result) == @states(stack)[..@states(stack).size - count]
  }

  var rest = stack
  for popped in 0..count {
    invariant rest <= stack
      and popped <= @states(stack).size
      and @states(rest) == @states(stack)[..@states(stack).size - popped]

    rest = @nodes[rest].below
  }

  rest
}

// Makes a branch a stack of its own.
pub fn Stacks.add(edit self, branch: Branch) -> Stack {
  require -1 <= branch.base < @nodes.size

  claim @states(result) == (old self).states_of(branch)
  claim identical(@tables, old @tables)

  var stack = branch.base
  for state in branch.pushed { stack = @push(stack, state) }

  stack
}

inline fn Stacks.push(edit self, below: Stack, state: State) -> Stack {
  proved require -1 <= below < @nodes.size

  claim 0 <= result < @nodes.size and @states(result) == (old self).states(below) + [Int(state)]
  claim identical(@tables, old @tables)

  @contents = proof_only(Contents { stacks: @contents.stacks + [@states(below) + [Int(state)]] })
  @nodes.push(Node { state, below })
  @nodes.size - 1
}

// Makes the reductions that come before a token and then shifts it, or returns false if the token
// can't come next.
pub fn Stacks.feed<E>(edit self, edit branch: Branch, token: Int, on_reduce: fn() fails E) -> Bool
    fails E {
  claim identical(@tables, old @tables) and @contents == old @contents

  // It does what the textbook parser would, whatever comes after the token.
  claim if succeeds {
    every rest: Rest {
      will_accept(@tables, @states_of(old branch), [token] + rest.tokens)
        == (result and will_accept(@tables, @states_of(branch), rest.tokens))
    }
  }

  action = @unwind(edit branch, token, on_reduce)
  proof machine.one_move_before_any(@tables, @states_of(branch), token)
  if action > 0 { branch.pushed.push(action) }
  action > 0
}

// Makes the reductions that would come before any token that can be read. Stacks that differ only
// in which keyword or operator was just read are usually equal afterward.
pub fn Stacks.settle<E>(edit self, edit branch: Branch, on_reduce: fn() fails E) fails E {
  _ = @unwind(edit branch, none, on_reduce)
}

// Reduces for as long as the tables say to, and returns what they say then. `on_reduce` is called
// for each reduction until there could be a shortcut. So how often it's called depends neither on
// the length of a list, nor on what was tried before.
inline fn Stacks.unwind<E>(
  edit self,
  edit branch: Branch,
  token: Int?,
  on_reduce: fn() fails E,
) -> i32 fails E {
  require branch.base < @nodes.size

  claim identical(@tables, old @tables) and @contents == old @contents
  claim if succeeds and token is some(next) {
    @leads_to(old branch, branch, next) and @ends_with(branch, next, result)
  }

  var state = @top_of(branch), depth = 0
  loop {
    invariant @states_of(branch).last() == state

    // No reduction changes what the parser accepts.
    invariant if token is some(next) { @leads_to(old branch, branch, next) }

    action = @action(state, token)
    if action >= 0 { return action }

    on_reduce()
    base = branch.base
    proof if token is some(next) {
      machine.one_move_before_any(@tables, @states_of(branch), next)
    }

    state = @reduce(edit branch, -1 - Int(action))
    if branch.base != base { depth += 1 }
    if depth == stride { return @unwind_far(edit branch, token) }
  }
}

spec fn Stacks.leads_to(self, start: Branch, end: Branch, token: Int) -> Bool {
  end.base < @nodes.size and are_alike(@tables, @states_of(start), @states_of(end), token)
}

spec fn Stacks.ends_with(self, branch: Branch, token: Int, action: Int) -> Bool {
  action >= 0
    and @states_of(branch).last() is some(state)
    and @tables.action(state, token) == action
}

// Does the rest of `unwind`, by any shortcut that it meets.
fn Stacks.unwind_far(edit self, edit branch: Branch, token: Int?) -> i32 {
  require branch.base < @nodes.size

  claim identical(@tables, old @tables) and @contents == old @contents
  claim if token is some(next) {
    @leads_to(old branch, branch, next) and @ends_with(branch, next, result)
  }

  var passed = List<Descent>(), depth = 0
  loop {
    invariant if token is some(next) { @leads_to(old branch, branch, next) }
    invariant every descent in passed {
      descent.token == token and is_true(@tables, @contents.stacks, descent, branch)
    }

    if branch.pushed is [state] {
      descent = Descent { base: branch.base, state, token }
      if @shortcuts.get(descent) is some(end) {
        branch = copy end
      } else if depth % stride == 0 {
        passed.push(descent)
      }

      depth += 1
    }

    action = @action(@top_of(branch), token)
    if action >= 0 {
      for descent in passed {
        invariant every each, end in @shortcuts { is_true(@tables, @contents.stacks, each, end) }

        @shortcuts[descent] = branch
      }

      return action
    }

    proof if token is some(next) {
      machine.one_move_before_any(@tables, @states_of(branch), next)
    }

    _ = @reduce(edit branch, -1 - Int(action))
  }
}

inline fn Stacks.action(self, state: State, token: Int?) -> i32 {
  if token is some(next) { @tables.look_up(state, next) } else { @tables.forced(state) }
}

pub fn Stacks.top_of(self, branch: Branch) -> State {
  claim @states_of(branch).last() == result

  branch.pushed.last() else @top(branch.base)
}

// Reduces a rule, and returns the new top state.
inline fn Stacks.reduce(self, edit branch: Branch, rule: Int) -> State {
  claim branch.base <= old branch.base
    and @states_of(branch) == machine.reduced(@tables, @states_of(old branch), rule)
    and @states_of(branch).last() == result

  size = @tables.size_of(rule)
  from_pushed = min(size, branch.pushed.size)
  branch.pushed.truncate(branch.pushed.size - from_pushed)
  branch.base = @below(branch.base, size - from_pushed)
  state = @tables.goto(@top_of(branch), rule)
  branch.pushed.push(state)
  state
}
