import random
import ../samples { Stuck, sample }

// A 2 ends a list in round brackets, and a 3 is a last item, which is reduced whatever follows.
const lists = "S=L L=IL L= L=3 I=1 I=(L2 I=<L>"

test "a token comes to the same branch whatever shortcuts there are" (seed: u32) {
  var rng = random.new(seed)
  stuck = Stuck(sample(lists), "")
  var tree = Stacks(stuck.tables), known: List<Stack> = [bottom]
  for _ in 0..300 {
    base = known[max(known.size - 1 - rng.below(40) / 37 * rng.below(30), 0)]
    var fresh = Stacks { ..tree, shortcuts: Map() }
    var branch = Branch { base }, expected = Branch { base }
    token = "111111111111(<23>"[rng.below(17)]
    is_shifted = tree.feed(edit branch, token, () => {})
    expect is_shifted == fresh.feed(edit expected, token, () => {})
    tree.settle(edit branch, () => {})
    fresh.shortcuts.clear()
    fresh.settle(edit expected, () => {})
    expect branch == expected
    if is_shifted and token != '3' { known.push(tree.add(branch)) }
  }

  expect not tree.shortcuts.is_empty()
}
