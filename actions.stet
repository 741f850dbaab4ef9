// Parsing tokens into the user's own values.

part of lrparse

// What a rule matched: one child for each of its symbols, counting from 0. A child is a token, or
// the value that the action returned for a name.
pub type Children<Token, Value> {
  pub readonly size: Size,
  // The rule matched `tokens[start..end]`.
  pub readonly start: Size,
  pub readonly end: Size,
  tokens: [Token],
  // This is the parser's whole stack, and the children are its last `size` slots.
  slots: List<Slot<Value>>,
}

// A name's value is none once it's been taken.
data Slot<Value> { start: Size, is_token: Bool, value: Value? }

pub fn Children.is_token(self, index: Int) -> Bool { @slots[@slot_index(index)].is_token }

// Returns a child that's a token. It panics if the rule has a name there.
pub fn Children.token(self, index: Int) -> read Token {
  if not @is_token(index) { panic("this child is a value, and not a token") }
  @tokens[@slots[@slot_index(index)].start]
}

// Moves a child's value out, so that building on it copies nothing. It panics if the rule has a
// token there, or if the value has already been taken.
pub fn Children.value(edit self, index: Int) -> Value {
  if @is_token(index) { panic("this child is a token, and not a value") }
  at = @slot_index(index)
  @slots[at].value.take() else panic("this child's value has already been taken")
}

fn Children.slot_index(self, index: Int) -> Int {
  if not 0 <= index < @size { panic("the rule has no child with this index") }
  @slots.size - @size + index
}

// Calls `action` for each rule that's matched, children first and from left to right, and returns
// its value for the start rule. It stops if an action fails. The tokens are checked before any
// action runs, so none does if there's a syntax error.
pub fn Parser.parse<Kind: Key + Copy + Owned, Label, Token, Value, E>(
  self,
  tokens: [Token],
  kind_of: pure fn(Token) -> Kind,
  action: fn(Label, edit Children<Token, Value>) -> Value fails E,
) -> Value fails SyntaxError<Kind> | E {
  // Input that isn't accepted never gets a value.
  claim if not @accepts(tokens, kind_of) { fails }

  input = @checked_input(tokens, kind_of)
  var stack = Overlay { kept: 0, pushed: [0] }
  var children = Children<Token, Value> { size: 0, start: 0, end: 0, tokens, slots: [] }
  for at, token in input {
    is_shifted = @tables.feed([], edit stack, token, (rule, size) => {
      first = children.slots.size - size
      start = if size == 0 { at } else { children.slots[first].start }
      (children.size, children.start, children.end) = (size, start, at)
      value = action(@labels[rule], edit children)
      children.slots.truncate(first)
      children.slots.push(Slot { start, is_token: false, value })
    })

    if not is_shifted { panic("the input was checked") }
    children.slots.push(Slot { start: at, is_token: true, value: none })
  }

  children.slots[0].value.take() else panic("an accepted input leaves the start rule's value")
}
