// Remembers where a soft keyword couldn't be shifted.
//
// A keyword can unwind a whole right-recursive list before it's rejected, and then be read as one
// more item. Doing that afresh for each item would take quadratic time. So a try leaves a note in
// each block of the stack that it comes down into, and a later one stops at the first note it
// meets.

import ./machine { will_accept }
import ./tables { Branch, State, Tables }

// Most tries stay within one block, and so leave no note.
const block_size = 16

data Refusal { branch: Branch, token: Int }

// The notes are about branches of one stack, and are filed by how many of its states they keep.
pub type Refusals { blocks: List<Set<Refusal>> = [] }

pub fn Refusals.new() -> Refusals {
  claim result.blocks.size == 0

  Refusals {}
}

pub spec fn Refusals.are_true(self, tables: Tables, base: [State]) -> Bool {
  @blocks.size * block_size <= base.size and every at, block in @blocks {
    every note in block {
      note.branch.kept < (at + 1) * block_size and is_true(note, tables, base)
    }
  }
}

spec fn is_true(note: Refusal, tables: Tables, base: [State]) -> Bool {
  0 <= note.branch.kept <= base.size
    and not will_accept(tables, note.branch.stack(base), [note.token])
}

// Call this when the stack changes, with the number of states that it kept.
pub inline fn Refusals.forget_above(edit self, kept: Size) { @blocks.truncate(kept / block_size) }

// Says whether a token can come after a branch, which it uses up.
pub fn Refusals.can_shift(
  edit self,
  tables: Tables,
  base: [State],
  edit branch: Branch,
  token: Int,
) -> Bool {
  spec is_sane = 0 <= old branch.kept <= base.size and (old self).are_true(tables, base)
  spec can_come = will_accept(tables, (old branch).stack(base), [token])

  // The notes never change the answer.
  claim if is_sane { result == can_come and @are_true(tables, base) }

  var state = branch.top(base), passed = List<Refusal>()
  loop {
    invariant if is_sane {
      0 <= branch.kept <= base.size
        and branch.stack(base).last() == state
        and will_accept(tables, branch.stack(base), [token]) == can_come
    }

    invariant if is_sane {
      every note in passed {
        0 <= note.branch.kept
          and (note.branch.kept / block_size + 1) * block_size <= base.size
          and will_accept(tables, note.branch.stack(base), [note.token]) == can_come
      }
    }

    action = tables.look_up(state, token)
    spec stack = branch.stack(base)
    proof if is_sane { machine.one_move(tables, stack, [token]) }
    if action > 0 { return true }
    if action == 0 { break }

    above = branch.kept / block_size
    state = tables.apply(base, edit branch, -1 - Int(action))
    if branch.kept / block_size < above {
      note = Refusal { branch, token }
      if @blocks.get(branch.kept / block_size) is some(block) and block.has(note) { break }
      passed.push(note)
    }
  }

  for note in passed {
    at = note.branch.kept / block_size
    @blocks.grow_to(at + 1, Set())
    @blocks[at].add(note)
  }

  false
}
