// What trying tokens is charged. The counts are worked out by hand.

import ../samples { Stuck, sample }

test "trying a token costs a step, and one for each state copied and each reduction" {
  stuck = Stuck(sample("S=L2 L=1L L="), "?")
  var branch = stuck.site().root(), work = stuck.workspace()
  for depth in 0..20 {
    expect stuck.spent((edit fresh) => after(branch, '1', edit fresh)) == 1 + depth

    // It reduces the empty L and every 1 before the 2, and S after it.
    expect stuck.spent((edit fresh) => after(branch, '2', edit fresh))
      == 1 + depth + (1 + depth) + 1
    branch = after(branch, '1', edit work) else panic("a 1 can always follow")
  }
}

test "reading on costs a step for each token and each reduction" {
  count = each(0, 1, 30)
  stuck = Stuck(sample("S=L2 L=1L L="), "?{"1".repeat(count)}2")
  site = stuck.site()
  expect stuck.spent((edit work) => site.reach(site.root(), 1, 1 + count, edit work)) == count
  expect stuck.spent((edit work) => site.reach(site.root(), 1, 2 + count, edit work))
    == 2 * (count + 1)
}

test "a token pays for going down the stack eight times at most, whether or not it's the first" {
  count = each(0, 7, 8, 9, 1000)
  stuck = Stuck(sample("S=L2 L=1L L="), "{"1".repeat(count)}?2")
  site = stuck.site()
  var work = stuck.workspace()
  for _ in 0..2 {
    left = work.meter.left
    expect site.reach(site.root(), count + 1, count + 2, edit work) == count + 2
    expect left - work.meter.left == 2 + min(count, 8)
  }
}
