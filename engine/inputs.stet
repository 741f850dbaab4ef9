// The user's tokens as the engine reads them, and the rule for reading a soft keyword.

pub data Input {
  // The number of each token's kind, and then the end token.
  tokens: List<i32>,
  // This is indexed like `tokens`, and has what each soft keyword stands for. It may stop short, so
  // a grammar with no soft keywords pays nothing for it.
  stand_ins: List<i32?> = [],
}

// What the token at this index stands for, or none if it isn't a soft keyword.
pub inline fn Input.stand_in(self, at: Int) -> i32? { try @stand_ins.get(at) }

// What the token at this index is read as. A soft keyword is itself if that can come next, which
// each reader finds out on its own kind of stack.
pub inline fn Input.reading_of<E>(self, at: Int, can_come: fn(i32) -> Bool fails E) -> i32 fails E {
  other = @stand_in(at) else return @tokens[at]
  if can_come(@tokens[at]) { @tokens[at] } else { other }
}
