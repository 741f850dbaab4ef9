// Remembers where a soft keyword couldn't be shifted.
//
// A keyword can unwind a whole right-recursive list before it's rejected, and then be read as one
// more item. Doing that afresh for each item would take quadratic time. So a try leaves a note in
// each block of the stack that it comes down into, and a later one stops at the first note it
// meets. A token that's shifted needs no note, since parsing then keeps its reductions. Repair
// doesn't, and so has the shortcuts of repair/stacks.stet instead.

import ./machine { will_accept }
import ./tables { Overlay, State, Tables }

// Most tries stay within one block, and so leave no note.
const block_size = 16

data Refusal { overlay: Overlay, token: Int }

// The notes are about overlays of one stack, and are filed by how many of its states they keep.
pub type Refusals { blocks: List<Set<Refusal>> = [] }

pub fn Refusals.new() -> Refusals {
  claim result.blocks.size == 0

  Refusals {}
}

pub spec fn Refusals.are_true(self, tables: Tables, base: [State]) -> Bool {
  @blocks.size * block_size <= base.size and every at, block in @blocks {
    every note in block {
      note.overlay.kept < (at + 1) * block_size and is_true(note, tables, base)
    }
  }
}

spec fn is_true(note: Refusal, tables: Tables, base: [State]) -> Bool {
  0 <= note.overlay.kept <= base.size
    and not will_accept(tables, note.overlay.stack(base), [note.token])
}

// Call this when the stack changes, with the number of states that it kept.
pub inline fn Refusals.forget_above(edit self, kept: Size) { @blocks.truncate(kept / block_size) }

// Says whether a token can come after an overlay, which it uses up.
pub fn Refusals.can_shift(
  edit self,
  tables: Tables,
  base: [State],
  edit overlay: Overlay,
  token: Int,
) -> Bool {
  spec is_sane = 0 <= old overlay.kept <= base.size and (old self).are_true(tables, base)
  spec can_come = will_accept(tables, (old overlay).stack(base), [token])

  // The notes never change the answer.
  claim if is_sane { result == can_come and @are_true(tables, base) }

  var state = overlay.top(base), passed = List<Refusal>()
  loop {
    invariant if is_sane {
      0 <= overlay.kept <= base.size
        and overlay.stack(base).last() == state
        and will_accept(tables, overlay.stack(base), [token]) == can_come
    }

    invariant if is_sane {
      every note in passed {
        0 <= note.overlay.kept
          and (note.overlay.kept / block_size + 1) * block_size <= base.size
          and will_accept(tables, note.overlay.stack(base), [note.token]) == can_come
      }
    }

    action = tables.look_up(state, token)
    spec stack = overlay.stack(base)
    proof if is_sane { machine.one_move(tables, stack, [token]) }
    if action > 0 { return true }
    if action == 0 { break }

    above = overlay.kept / block_size
    state = tables.apply(base, edit overlay, -1 - Int(action))
    if overlay.kept / block_size < above {
      note = Refusal { overlay, token }
      if @blocks.get(overlay.kept / block_size) is some(block) and block.has(note) { break }
      passed.push(note)
    }
  }

  for note in passed {
    at = note.overlay.kept / block_size
    @blocks.grow_to(at + 1, Set())
    @blocks[at].add(note)
  }

  false
}
