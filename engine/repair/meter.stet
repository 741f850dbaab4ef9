// Counts the work that a repair has left. A step is about one table lookup.

pub type Obstacle = out_of_edits | out_of_steps | dead_end

// It can't be copied or topped up, so all that's done with one meter shares one budget.
pub unique type Meter { pub readonly left: Size }
  claim every method { @left <= old @left }

pub fn Meter.new(steps: Size) -> Meter {
  claim result.left == steps

  Meter { left: steps }
}

pub fn Meter.spend(edit self, steps: Size) fails Obstacle {
  claim if steps <= old @left {
    succeeds and @left == old @left - steps
  } else {
    fails :out_of_steps
  }

  if steps > @left { fail :out_of_steps }
  @left -= steps
}
