// Every stack that the parser has had during one repair, as a tree in which they share what they
// have in common. A stack never changes, so going back to one takes no work, and what has been
// learned about it stays true.
//
// One token can unwind a whole right-recursive list, and repair tries many at each error. So a try
// that goes far down leaves shortcuts to where it came out, and a later one takes the first that it
// meets. However many tries there are, each kind of token goes through each state about once.

import ./tables { State, Tables }

// A stack is known by the index of its top node.
pub type Stack = Int

// The stack that has only the first state.
pub const bottom: Stack = 0

// A token looks for shortcuts once it has gone down this many times, and leaves them this far
// apart.
const stride = 8

data Node { state: State, below: Stack }

// A stack with some more states on it. Trying a token on a branch adds nothing to the tree.
pub data Branch { base: Stack, pushed: List<State> = [] }

// A token has been reduced as far as `state`, on top of `base`. No token stands for them all.
data Descent { base: Stack, state: State, token: Int? }

pub type Stacks {
  pub readonly tables: read Tables,
  nodes: List<Node>,
  // What each descent comes to, once there's nothing more to reduce.
  shortcuts: Map<Descent, Branch>,
}

pub fn Stacks.new(tables: Tables) -> Stacks {
  Stacks { tables, nodes: [Node { state: 0, below: -1 }], shortcuts: Map() }
}

pub fn Stacks.top(self, stack: Stack) -> State { @nodes[stack].state }

// The stack that's left once this many states are popped.
pub fn Stacks.below(self, stack: Stack, count: Int) -> Stack {
  var rest = stack
  for _ in 0..count { rest = @nodes[rest].below }
  rest
}

// Makes a branch a stack of its own.
pub fn Stacks.add(edit self, branch: Branch) -> Stack {
  var stack = branch.base
  for state in branch.pushed {
    @nodes.push(Node { state, below: stack })
    stack = @nodes.size - 1
  }

  stack
}

// Makes the reductions that come before a token and then shifts it, or returns false if the token
// can't come next.
pub fn Stacks.feed<E>(edit self, edit branch: Branch, token: Int, on_reduce: fn() fails E) -> Bool
    fails E {
  action = @unwind(edit branch, token, on_reduce)
  if action > 0 { branch.pushed.push(action) }
  action > 0
}

// Makes the reductions that would come before any token that can be read. Stacks that differ only
// in which keyword or operator was just read are usually equal afterward.
pub fn Stacks.settle<E>(edit self, edit branch: Branch, on_reduce: fn() fails E) fails E {
  _ = @unwind(edit branch, none, on_reduce)
}

// Reduces for as long as the tables say to, and returns what they say then. `on_reduce` is called
// for each reduction until there could be a shortcut. So how often it's called depends neither on
// the length of a list, nor on what was tried before.
inline fn Stacks.unwind<E>(
  edit self,
  edit branch: Branch,
  token: Int?,
  on_reduce: fn() fails E,
) -> i32 fails E {
  var state = @top_of(branch), depth = 0
  loop {
    action = @action(state, token)
    if action >= 0 { return action }

    on_reduce()
    base = branch.base
    state = @reduce(edit branch, -1 - Int(action))
    if branch.base != base { depth += 1 }
    if depth == stride { return @unwind_far(edit branch, token) }
  }
}

// Does the rest of `unwind`, by any shortcut that it meets.
fn Stacks.unwind_far(edit self, edit branch: Branch, token: Int?) -> i32 {
  var passed = List<Descent>(), depth = 0
  loop {
    if branch.pushed is [state] {
      descent = Descent { base: branch.base, state, token }
      if @shortcuts.get(descent) is some(end) {
        branch = copy end
      } else if depth % stride == 0 {
        passed.push(descent)
      }

      depth += 1
    }

    action = @action(@top_of(branch), token)
    if action >= 0 {
      for descent in passed { @shortcuts[descent] = branch }
      return action
    }

    _ = @reduce(edit branch, -1 - Int(action))
  }
}

inline fn Stacks.action(self, state: State, token: Int?) -> i32 {
  if token is some(next) { @tables.look_up(state, next) } else { @tables.forced(state) }
}

pub fn Stacks.top_of(self, branch: Branch) -> State { branch.pushed.last() else @top(branch.base) }

// Reduces a rule, and returns the new top state.
inline fn Stacks.reduce(self, edit branch: Branch, rule: Int) -> State {
  size = @tables.size_of(rule)
  from_pushed = min(size, branch.pushed.size)
  branch.pushed.truncate(branch.pushed.size - from_pushed)
  branch.base = @below(branch.base, size - from_pushed)
  state = @tables.goto(@top_of(branch), rule)
  branch.pushed.push(state)
  state
}
