import ./samples { Stuck, sample }

const sums = "E=T+E E=T T=(E) T=1"

test "wherever it goes, the stack is that of a fresh reading" (memory: u8, stops: List<u8>) {
  stuck = Stuck(sample(sums), "1+(1+1+((1)+1))+1?")
  var tape = Tape(memory)
  tape.read_on(stuck.tables, stuck.input, [])
  earliest = max(stuck.at - Int(memory), 0)
  expect tape.at == stuck.at and tape.earliest() == earliest
  for stop in stops {
    at = earliest + Int(stop) % (stuck.at - earliest + 1)
    _ = tape.seek(at)
    var fresh = Recognizer(), start = copy stuck.input[..at]
    expect fresh.read_all(stuck.tables, edit start, []) == tape.at
    expect tape.stack() == fresh.stack and tape.earliest() == earliest
  }
}

test "it can go back to the end of an edit, and no further" {
  stuck = Stuck(sample(sums), "1+?1+1?")
  var tape = Tape(100)
  tape.read_on(stuck.tables, stuck.input, [])
  tape.make_edit(stuck.tables, none)
  tape.read_on(stuck.tables, stuck.input, [])
  expect tape.at == 6 and tape.earliest() == 3
}

test "going over a token moves only the states that it changed" {
  stuck = Stuck(sample(sums), "{"(".repeat(each(1, 1000))}1+1)?")
  var tape = Tape(1)
  tape.read_on(stuck.tables, stuck.input, [])

  // The bracket replaced "T + 1" with "E )".
  expect tape.seek(stuck.at - 1) == 1 + 3 + 2
  expect tape.seek(stuck.at) == 1 + 3 + 2
}

// A 2 closes a round bracket. In an angle bracket, it unwinds the list in vain and stands for a 1.
test "a keyword that was refused is tried again once the stack under it has changed" {
  (ones, rules) = ("1".repeat(40), sample("S=L L=IL L= I=1 I=(L2 I=<L>"))
  (is_edited, text) = each((false, "<{ones}2>({ones}2"), (true, "<{ones}2"))
  stuck = Stuck(rules, text)
  stand_ins = stuck.input.map(token => if token == '2' { some(i32('1')) } else { none })
  var tape = Tape(100)
  tape.read_on(stuck.tables, stuck.input, stand_ins)
  if is_edited {
    _ = tape.seek(0)
    tape.make_edit(stuck.tables, '(')
    tape.make_edit(stuck.tables, none)
    tape.read_on(stuck.tables, stuck.input, stand_ins)
  }

  expect tape.at == stuck.input.size
}
