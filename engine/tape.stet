// A recognizer that can go back over the last tokens that it read, and forward again.
//
// It keeps only the states that each token replaced, so neither way copies the whole stack.

import ./recognizer { Recognizer }
import ./tables { Branch, State, Tables }

pub type Tape {
  // The index of the input's next token.
  pub readonly at: Size,
  reader: Recognizer,
  memory: Size,
  // The last of each is the stack one token away, as a branch of the current one.
  behind: Deque<Branch>,
  ahead: List<Branch>,
}

// `memory` is how many tokens it may go back.
pub fn Tape.new(memory: Size) -> Tape {
  Tape { at: 0, reader: Recognizer(), memory, behind: Deque(), ahead: [] }
}

pub fn Tape.stack(self) -> [State] { @reader.stack }

// The first index that it can go back to.
pub fn Tape.earliest(self) -> Int { @at - @behind.size }

// Reads as much more of the input as it can.
pub fn Tape.read_on(edit self, tables: Tables, input: [i32], stand_ins: [i32?]) {
  @ahead.clear()
  while @at < input.size {
    token = @reader.reading_of(tables, input, stand_ins, @at)
    if @memory == 0 {
      if not @reader.read(tables, token) { return }
    } else {
      before = @reader.read_undoably(tables, token) else return
      if @behind.size == @memory { @behind.pop_front() }
      @behind.push_back(before)
    }

    @at += 1
  }
}

// Goes to an index that it remembers, and returns how many tokens and states that moved.
pub fn Tape.seek(edit self, to: Size) -> Size {
  var moved = 0
  while @at > to {
    before = @behind.pop_back() else panic("it goes back no further than `earliest`")
    after = @reader.switch_to(before)
    moved += 1 + before.pushed.size + after.pushed.size
    @ahead.push(after)
    @at -= 1
  }

  while @at < to {
    after = @ahead.pop() else panic("it goes forward no further than it has read")
    before = @reader.switch_to(after)
    moved += 1 + before.pushed.size + after.pushed.size
    @behind.push_back(before)
    @at += 1
  }

  moved
}

// Inserts a token here, or deletes one if given none. There's no going back over an edit.
pub fn Tape.make_edit(edit self, tables: Tables, inserted: Int?) {
  @behind = Deque()
  @ahead.clear()
  if inserted is some(token) {
    if not @reader.read(tables, token) { panic("the search has read this token") }
  } else {
    @at += 1
  }
}
