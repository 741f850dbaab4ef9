// Why reading soft keywords by their numbers is the same as by their kinds, and changes no input
// that parses without them.

part of lrparse

spec fn Alphabet.encodes(self, input: Input, kinds: [Kind]) -> Bool {
  input.tokens == @numbers(kinds) + [numbered.end_token] and @are_stand_ins(input.stand_ins, kinds)
}

spec fn Alphabet.are_stand_ins(self, listed: [i32?], kinds: [Kind]) -> Bool {
  listed.size <= kinds.size and every at, kind in kinds {
    if listed.get(at) is some(some(token)) {
      @stand_ins.get(kind) is some(other) and token == @token_number(other)
    } else {
      @stand_ins.get(kind) is none
    }
  }
}

proof fn readings_agree<Kind: Key + Copy + Owned, Label>(
  parser: Parser<Kind, Label>,
  kinds: [Kind],
  input: Input,
) {
  require parser.alphabet.encodes(input, kinds)

  claim machine.readings(parser.tables, [0], input, 0, input.tokens.size)
    == parser.alphabet.numbers(parser.as_read(kinds)) + [numbered.end_token]

  first_readings_agree(parser, kinds, input, kinds.size)
}

proof fn first_readings_agree<Kind: Key + Copy + Owned, Label>(
  parser: Parser<Kind, Label>,
  kinds: [Kind],
  input: Input,
  count: Int,
) {
  require parser.alphabet.encodes(input, kinds), 0 <= count <= kinds.size
  decreases count

  claim machine.readings(parser.tables, [0], input, 0, count)
    == parser.alphabet.numbers(parser.as_read(kinds[..count]))

  if count > 0 { first_readings_agree(parser, kinds, input, count - 1) }
}

// If the rules alone accept an input, none of its tokens is read as another kind.
proof fn sentences_are_read_as_written<Kind: Key + Copy + Owned, Label>(
  parser: Parser<Kind, Label>,
  kinds: [Kind],
) {
  claim if parser.reads(kinds) { parser.as_read(kinds) == kinds }

  machine.shifts_the_start(parser.tables, [0], parser.alphabet.numbers(kinds), [numbered.end_token])
  if parser.can_begin_with(kinds) { beginnings_are_read_as_written(parser, kinds) }
}

proof fn beginnings_are_read_as_written<Kind: Key + Copy + Owned, Label>(
  parser: Parser<Kind, Label>,
  kinds: [Kind],
) {
  require parser.can_begin_with(kinds)
  decreases kinds.size

  claim parser.as_read(kinds) == kinds

  if kinds.last() is some(last) {
    before = kinds[..kinds.size - 1]
    machine.shifts_the_start(parser.tables, [0], parser.alphabet.numbers(before), [
      parser.alphabet.token_number(last),
    ])
    beginnings_are_read_as_written(parser, before)
  }
}
