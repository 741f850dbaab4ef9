// Compiling a grammar, and checking input against it.

part of lrparse

// What to do about conflicts that precedence doesn't settle. `shift_or_first_rule` is what yacc
// does. It can make the parser reject some of the grammar's sentences.
pub type Unsettled = refuse | shift_or_first_rule

// The conflicts that precedence doesn't settle. `Grammar.explain` describes each.
pub data Conflicts<Kind> { conflicts: List<Conflict<Kind>> }

Conflicts<Kind> is Shown {
  fn text(self) -> Text {
    "the grammar has {@conflicts.size.with_noun("conflict", "conflicts")} that precedence doesn't settle"
  }
}

// The rules with this name can come back to it with no token read, other than by plain left
// recursion. With its conflicts settled, the parser could go round them forever.
pub data EndlessRule { name: Text }

EndlessRule is Shown {
  fn text(self) -> Text { "{@name} can derive itself without reading a token" }
}

pub type Parser<Kind: Key + Copy + Owned, Label> {
  alphabet: Alphabet<Kind>,
  labels: List<Label>,
  tables: Tables,
  blueprint: Blueprint,
}

// Builds the grammar's parser. That's quick for the usual grammars, but a contrived one can take
// time and memory that are exponential in its size.
pub fn Grammar.compile<Kind: Key + Copy + Owned, Label: Equal + Copy>(
  self,
  unsettled: Unsettled = :refuse,
  max_example_size: Size = default_max_example_size,
) -> Parser<Kind, Label> fails GrammarError | Conflicts<Kind> | ExampleTooLong | EndlessRule {
  // An open conflict stops the build, unless the caller allows it, and a settled one never does.
  claim if unsettled == :refuse and number(self) returns (_, numbers) {
    if has_open_conflict(numbers, states.build(numbers)) { fails } else { never fails Conflicts }
  }

  claim if unsettled == :shift_or_first_rule { never fails Conflicts }

  (alphabet, rules) = number(self)
  automaton = states.build(rules)
  if unsettled == :refuse {
    conflicts = find_conflicts(alphabet, rules, automaton, max_example_size, :open)
    if not conflicts.is_empty() { fail Conflicts { conflicts } }
  }

  if loops.find(rules) is some(name) { fail EndlessRule { name: alphabet.name(name) } }
  merged = merging.merge(automaton.resolve(rules))
  tables = Tables(rules, automaton, merged)
  blueprint = Blueprint(rules, automaton, merged)
  Parser { alphabet, labels: @rules.map(rule => rule.label), tables, blueprint }
}

pub fn Parser.state_count(self) -> Size { @tables.state_count() }

// The size of the packed action and goto tables.
pub fn Parser.table_bytes(self) -> Int { @tables.byte_size() }

pub data SyntaxError<Kind> {
  // The index of the first token that can't be read, or the number of tokens if they end too soon.
  at: Size,
  // That token's own kind, or none at the end.
  found: Kind?,
  // Exactly the kinds that could be read there as themselves, in the order that the rules first
  // mention them.
  expected: List<Kind>,
  // Whether the input could have ended there.
  could_end: Bool,
}

SyntaxError<Kind: Shown> is Shown {
  fn text(self) -> Text {
    found = if @found is some(kind) { "{kind} at token {@at}" } else { "end of input" }
    var wanted = @expected.map(kind => "{kind}")
    if @could_end { wanted.push("the end") }
    if wanted.is_empty() {
      "unexpected {found}"
    } else {
      "unexpected {found}: expected {wanted.join(" or ")}"
    }
  }
}

// Says whether the tokens parse, in time that's linear in their number.
pub fn Parser.accepts<Kind: Key + Copy + Owned, Label, Token>(
  self,
  tokens: [Token],
  kind_of: pure fn(Token) -> Kind,
) -> Bool {
  spec kinds = tokens.map(token => kind_of(token))

  claim result == @reads(@as_read(kinds))

  // Soft keywords never turn away what the rules alone accept.
  claim if @reads(kinds) { result }

  var input = @encode(tokens, kind_of), reader = Recognizer()
  proof readings_agree(self, kinds, input)
  proof sentences_are_read_as_written(self, kinds)
  reader.read_all(@tables, edit input) == input.tokens.size
}

// Whether the textbook LR parser, with these tables, accepts tokens of these kinds.
spec fn Parser.reads(self, kinds: [Kind]) -> Bool {
  machine.will_accept(@tables, [0], @alphabet.numbers(kinds) + [numbered.end_token])
}

// The kinds that tokens are read as. A soft keyword is replaced just where it would be a syntax
// error.
spec fn Parser.as_read(self, kinds: [Kind]) -> [Kind] {
  claim result.size == kinds.size

  last = kinds.last() else return []
  before = @as_read(kinds[..kinds.size - 1])
  if @alphabet.stand_ins.get(last) is some(other) and not @can_begin_with(before + [last]) {
    before + [other]
  } else {
    before + [last]
  }
}

// Whether the textbook parser shifts all of these.
spec fn Parser.can_begin_with(self, kinds: [Kind]) -> Bool {
  machine.will_accept(@tables, [0], @alphabet.numbers(kinds))
}

// Like `accepts`, but says what's wrong.
pub fn Parser.check<Kind: Key + Copy + Owned, Label, Token>(
  self,
  tokens: [Token],
  kind_of: pure fn(Token) -> Kind,
) fails SyntaxError<Kind> {
  claim succeeds == @accepts(tokens, kind_of)

  _ = @checked_input(tokens, kind_of)
}

// Returns the numbers that the tokens are read as, if they parse.
fn Parser.checked_input<Kind: Key + Copy + Owned, Label, Token>(
  self,
  tokens: [Token],
  kind_of: pure fn(Token) -> Kind,
) -> List<i32> fails SyntaxError<Kind> {
  spec kinds = tokens.map(token => kind_of(token))

  claim succeeds == @accepts(tokens, kind_of)
  claim if succeeds {
    result == @alphabet.numbers(@as_read(kinds)) + [numbered.end_token]
  }

  var input = @encode(tokens, kind_of), reader = Recognizer()
  proof readings_agree(self, kinds, input)
  at = reader.read_all(@tables, edit input)
  if at == input.tokens.size { return take input.tokens }

  var expected = List<Kind>()
  for kind, token in @alphabet.tokens {
    if reader.can_read(@tables, token) { expected.push(kind) }
  }

  could_end = reader.can_read(@tables, numbered.end_token)
  found: Kind? = if at < tokens.size { kind_of(tokens[at]) } else { none }
  fail SyntaxError { at, found, expected, could_end }
}

fn Parser.encode<Kind: Key + Copy + Owned, Label, Token>(
  self,
  tokens: [Token],
  kind_of: pure fn(Token) -> Kind,
) -> Input {
  claim @alphabet.encodes(result, tokens.map(token => kind_of(token)))

  var numbers = tokens.map(token => i32(@alphabet.token_number(kind_of(token))))
  numbers.push(numbered.end_token)
  Input { tokens: numbers, stand_ins: @stand_ins(tokens, kind_of) }
}

// Returns the number of the kind that each token may stand for, or nothing if no keyword is soft.
fn Parser.stand_ins<Kind: Key + Copy + Owned, Label, Token>(
  self,
  tokens: [Token],
  kind_of: pure fn(Token) -> Kind,
) -> List<i32?> {
  claim @alphabet.are_stand_ins(result, tokens.map(token => kind_of(token)))

  if @alphabet.stand_ins.is_empty() { return [] }
  tokens.map(token => {
    @alphabet.stand_ins.get(kind_of(token)).map(kind => i32(@alphabet.token_number(kind)))
  })
}
