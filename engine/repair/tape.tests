import ../recognizer { Recognizer }
import ../samples { Stuck, sample }

const right_sums = "E=T+E E=T T=(E) T=1"

test "wherever the tape goes, its stack is that of a fresh reading" (memory: u8, stops: List<u8>) {
  stuck = Stuck(sample(right_sums), "1+(1+1+((1)+1))+1?")
  var tree = Stacks(stuck.tables), tape = Tape(memory)
  tape.read_on(edit tree, stuck.input, stuck.input.tokens.size)
  earliest = max(stuck.at - Int(memory), 0)
  expect tape.at == stuck.at and tape.earliest() == earliest
  for stop in stops {
    at = earliest + Int(stop) % (stuck.at - earliest + 1)
    var fresh = Recognizer(), start = Input { tokens: stuck.input.tokens[..at] }
    expect fresh.read_all(stuck.tables, edit start) == at
    expect tree.below(tape.stack_at(at), fresh.stack.size - 1) == stacks.bottom
    for depth, state in fresh.stack.reversed() {
      expect tree.top(tree.below(tape.stack_at(at), depth)) == state
    }

    var gone_back = copy tape
    gone_back.go_back(at)
    expect gone_back.at == at and gone_back.stack == tape.stack_at(at)
    expect gone_back.earliest() == earliest
  }
}

test "the tape can go back to the end of an edit, and no further" {
  stuck = Stuck(sample(right_sums), "1+?1+1?")
  var tree = Stacks(stuck.tables), tape = Tape(100)
  tape.read_on(edit tree, stuck.input, stuck.input.tokens.size)
  tape.make_edit(edit tree, none)
  tape.read_on(edit tree, stuck.input, stuck.input.tokens.size)
  expect tape.at == 6 and tape.earliest() == 3
}

// A 2 closes a round bracket. In an angle bracket, it unwinds the list in vain and stands for a 1.
test "a keyword that was refused is tried again once the stack under it has changed" {
  (ones, rules) = ("1".repeat(40), sample("S=L L=IL L= I=1 I=(L2 I=<L>"))
  (is_edited, text) = each((false, "<{ones}2>({ones}2"), (true, "<{ones}2"))
  stuck = Stuck(rules, text)
  tokens = stuck.input.tokens
  stand_ins = tokens.map(token => if token == '2' { some(i32('1')) } else { none })
  input = Input { tokens, stand_ins }
  var tree = Stacks(stuck.tables), tape = Tape(100)
  tape.read_on(edit tree, input, tokens.size)
  if is_edited {
    tape.go_back(0)
    tape.make_edit(edit tree, '(')
    tape.make_edit(edit tree, none)
    tape.read_on(edit tree, input, tokens.size)
  }

  expect tape.at == tokens.size
}
