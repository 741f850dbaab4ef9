// Grammars as the user writes them, and their translation into numbers.

part of lrparse

// One of the user's token kinds, or the name of one or more rules.
pub type Symbol<Kind> = token(Kind) | rule(Text)

// Says that `symbols`, in that order, make a `name`. Rules with the same name are alternatives.
// The label is passed to the parser's action, and rules may share one.
pub data Rule<Kind, Label> { name: Text, symbols: List<Symbol<Kind>>, label: Label }

pub fn Rule.new(
  take name: Text,
  take symbols: List<Symbol<Kind>>,
  take label: Label,
) -> Rule<Kind, Label> {
  Rule { name, symbols, label }
}

// How `a - b - c` groups: `:left`, `:right`, or `:nonassociative` to make it a syntax error.
pub type Associativity = precedence.Associativity

// Tokens that bind equally tightly. A rule has the level of its last token, unless some level
// lists its label, as a unary minus needs.
pub data Level<Kind, Label> {
  associativity: Associativity,
  tokens: List<Kind> = [],
  labels: List<Label> = [],
}

// A keyword that's read as another kind wherever it would be a syntax error and that kind wouldn't.
// Wherever the keyword itself can come next, it's the keyword.
pub data SoftKeyword<Kind> { keyword: Kind, stands_for: Kind }

pub fn SoftKeyword.new(take keyword: Kind, take stands_for: Kind) -> SoftKeyword<Kind> {
  SoftKeyword { keyword, stands_for }
}

// `start` names the rules that a whole input has to match. `precedence` goes from the loosest
// level to the tightest. Wherever a rule is given by a number, that's its index in `rules`.
pub data Grammar<Kind, Label> {
  start: Text,
  rules: List<Rule<Kind, Label>>,
  precedence: List<Level<Kind, Label>> = [],
  soft_keywords: List<SoftKeyword<Kind>> = [],
}

pub type GrammarError =
  // No rule has this name.
  | undefined(Text)
  // The levels at these two indexes list the same token or label.
  | ranked_twice(Int, Int)
  // The soft keywords at these two indexes are the same keyword.
  | soft_twice(Int, Int)
  // The soft keyword at the first index stands for the one at the second, which may be itself.
  | stands_for_soft(Int, Int)

GrammarError is Shown {
  fn text(self) -> Text {
    match self {
      :undefined(name) => "no rule is named {name}"
      :ranked_twice(a, b) => "precedence levels {a} and {b} list the same token or label"
      :soft_twice(a, b) => "soft keywords {a} and {b} are the same keyword"
      :stands_for_soft(a, b) => "soft keyword {a} stands for soft keyword {b}"
    }
  }
}

// Returns the rules that no sentence can use, because they can't be reached from the start or can
// never be finished. They're left out of the tables, and cause no conflicts.
pub fn Grammar.unused_rules<Kind: Key + Copy + Owned, Label: Equal>(self) -> List<Int>
    fails GrammarError {
  (_, rules) = number(self)
  var unused = List<Int>()
  for rule, is_used in rules.used_rules()[..@rules.size] {
    if not is_used { unused.push(rule) }
  }

  unused
}

// The numbers that the engine knows a grammar's symbols by. Tokens come first, and then names.
type Alphabet<Kind: Key + Copy + Owned> {
  tokens: Map<Kind, Int>,
  names: Map<Text, Int>,
  // The kind that each soft keyword stands for. Being here doesn't give either one a number.
  stand_ins: Map<Kind, Kind>,
}

fn Alphabet.of<Kind: Key + Copy + Owned, Label>(grammar: Grammar<Kind, Label>) -> Alphabet<Kind>
    fails GrammarError {
  rules = grammar.rules
  var tokens = Map<Kind, Int>(), names = Map<Text, Int>()
  for rule in rules {
    for symbol in rule.symbols {
      if symbol is :token(kind) and not tokens.has(kind) {
        tokens[kind] = numbered.first_kind + tokens.size
      }
    }
  }

  for rule in rules {
    if not names.has(rule.name) {
      names[rule.name] = numbered.first_kind + tokens.size + names.size
    }
  }

  Alphabet { tokens, names, stand_ins: stand_ins_of(grammar.soft_keywords) }
}

fn stand_ins_of<Kind: Key + Copy + Owned>(listed: [SoftKeyword<Kind>]) -> Map<Kind, Kind>
    fails GrammarError {
  // A kind stands for another exactly if it's listed so.
  claim if succeeds {
    (every soft in listed { result.get(soft.keyword) == soft.stands_for })
      and every keyword, other in result {
        any soft in listed { soft.keyword == keyword and soft.stands_for == other }
      }
  }

  claim succeeds == every i, a in listed {
    every j, b in listed {
      a.stands_for != b.keyword and (i == j or a.keyword != b.keyword)
    }
  }

  var places = Map<Kind, Int>()
  for at, soft in listed {
    invariant every i in 0..at { places.get(listed[i].keyword) == i }
    invariant every keyword, i in places { 0 <= i < at and listed[i].keyword == keyword }

    if places.get(soft.keyword) is some(first) { fail :soft_twice(first, at) }
    places[soft.keyword] = at
  }

  var stand_ins = Map<Kind, Kind>()
  for at, soft in listed {
    invariant every i in 0..at {
      not places.has(listed[i].stands_for)
        and stand_ins.get(listed[i].keyword) == listed[i].stands_for
    }

    if places.get(soft.stands_for) is some(other) { fail :stands_for_soft(at, other) }
    stand_ins[soft.keyword] = soft.stands_for
  }

  stand_ins
}

fn Alphabet.token_number(self, kind: Kind) -> Int { @tokens.get(kind) else numbered.unknown_token }

spec fn Alphabet.numbers(self, kinds: [Kind]) -> [Int] { kinds.map(kind => @token_number(kind)) }

fn Alphabet.name_number(self, name: Str) -> Int fails GrammarError {
  @names.get(name) else fail :undefined(name)
}

fn Alphabet.kind(self, token: Int) -> Kind { @tokens.key_at(token - numbered.first_kind) }

fn Alphabet.name(self, symbol: Int) -> Str {
  @names.key_at(symbol - numbered.first_kind - @tokens.size)
}

fn Alphabet.symbol(self, symbol: Int) -> Symbol<Kind> {
  if symbol < numbered.first_kind + @tokens.size {
    :token(@kind(symbol))
  } else {
    :rule(@name(symbol))
  }
}

fn number<Kind: Key + Copy + Owned, Label: Equal>(
  grammar: Grammar<Kind, Label>,
) -> (Alphabet<Kind>, Numbered) fails GrammarError {
  alphabet = Alphabet<Kind>.of(grammar)
  levels = grammar.precedence
  var ranks = List<Rank?>.filled(numbered.first_kind, none)
  for kind, _ in alphabet.tokens {
    level = only_level(levels, each => each.tokens.has(kind))
    ranks.push(level.map(at => Rank { level: at, associativity: levels[at].associativity }))
  }

  var productions = List<Production>()
  for rule in grammar.rules {
    symbols = rule.symbols.map(symbol => match symbol {
      :token(kind) => alphabet.token_number(kind)
      :rule(name) => alphabet.name_number(name)
    })

    var level = only_level(levels, each => each.labels.has(rule.label))
    if level is none
        and rule.symbols.last_where(symbol => symbol is :token(_)) is some(:token(last)) {
      level = only_level(levels, each => each.tokens.has(last))
    }

    productions.push(Production { name: alphabet.name_number(rule.name), symbols, level })
  }

  start = alphabet.name_number(grammar.start)
  rules = Numbered.new(ranks, alphabet.names.size, productions, start)
  (alphabet, rules)
}

fn only_level<Kind, Label>(
  levels: [Level<Kind, Label>],
  lists_it: fn(Level<Kind, Label>) -> Bool,
) -> Int? fails GrammarError {
  first = try levels.find_where(lists_it)
  last = try levels.find_last_where(lists_it)
  if first != last { fail :ranked_twice(first, last) }
  first
}
