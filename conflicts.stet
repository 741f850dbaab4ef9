// Conflicts, and the examples that lead to them.

part of lrparse

// Something that the parser could do at a conflict.
pub type Choice =
  // Go on with this rule, in which the next token is the symbol at this index.
  | shift(Int, Int)
  // Finish this rule.
  | reduce(Int)
  // End the parse.
  | accept

// What precedence makes the parser do: `:shift`, `:reduce(rule)`, or `:reject` at a nonassociative
// level.
pub type Resolution = states.Decision

// After the tokens in `example`, with `next` to come, the rules allow all of `choices`. That may
// mean that the grammar is ambiguous, or just that it needs more than one token of lookahead.
pub data Conflict<Kind> {
  // No shorter input leads to this conflict.
  example: List<Kind>,
  // The same input, with the parts that are already reduced given by their names.
  symbols: List<Symbol<Kind>>,
  // This is none for the end of the input.
  next: Kind?,
  choices: List<Choice>,
  // This is none if precedence doesn't settle the conflict.
  resolution: Resolution?,
}

// A few dozen rules can have a shortest sentence that no memory would hold.
pub const default_max_example_size = 1_000_000

pub data ExampleTooLong { max_example_size: Size }

ExampleTooLong is Shown {
  fn text(self) -> Text {
    "a conflict's shortest example has more than {@max_example_size} tokens (max_example_size)"
  }
}

// Returns the grammar's LR(1) conflicts, including those that precedence settles, with the shortest
// examples first. The same choices on the same token count as one conflict, wherever they arise.
pub fn Grammar.conflicts<Kind: Key + Copy + Owned, Label: Equal>(
  self,
  max_example_size: Size = default_max_example_size,
) -> List<Conflict<Kind>> fails GrammarError | ExampleTooLong {
  (alphabet, rules) = number(self)
  find_conflicts(alphabet, rules, states.build(rules), max_example_size, :all)
}

type Listing = all | open

fn find_conflicts<Kind: Key + Copy + Owned>(
  alphabet: Alphabet<Kind>,
  rules: Numbered,
  automaton: Automaton,
  max_example_size: Size,
  listing: Listing,
) -> List<Conflict<Kind>> fails ExampleTooLong {
  claim if succeeds and listing == :open {
    result.is_empty() == not has_open_conflict(rules, automaton)
  }

  claim if succeeds and listing == :open {
    every conflict in result { conflict.resolution is none }
  }

  routes = Routes(rules, automaton)
  var conflicts = List<Conflict<Kind>>(), seen = Set<(Int, List<Choice>)>()
  for done, at in routes.nearest_first {
    invariant seen.size == conflicts.size
    invariant if listing == :open {
      conflicts.is_empty()
        == every i in 0..done { not is_open_at(rules, automaton, routes.nearest_first[i]) }
    }

    state = automaton.states[at]
    spec was_empty = conflicts.is_empty()
    for contest, token in automaton.outlines[state.core].contested {
      invariant if listing == :open {
        conflicts.is_empty()
          == (was_empty and every i in 0..contest { not automaton.is_open(rules, state, i) })
      }

      offers = state.offers[contest]
      core = automaton.cores[state.core]
      if offers.size + Int(core.edge_on(token) is not none) < 2 { continue }

      ruling = automaton.ruling(rules, state, contest) else panic("a conflict has a ruling")
      choices = shift_choices(rules, core, token) + offers.map(rule => Choice.reduce(rule))
      if (listing == :open and ruling.is_settled) or not seen.add((token, choices)) { continue }
      if routes.distance(at) > max_example_size { fail ExampleTooLong { max_example_size } }

      symbols = routes.symbols_to(at)
      conflicts.push(Conflict {
        example: rules.spell(symbols, max_example_size).map(each => alphabet.kind(each)),
        symbols: symbols.map(symbol => alphabet.symbol(symbol)),
        next: if token == numbered.end_token { none } else { alphabet.kind(token) },
        choices,
        resolution: if ruling.is_settled { ruling.decision } else { none },
      })
    }
  }

  conflicts
}

// Whether precedence leaves a conflict open in some state that an input can lead to.
spec fn has_open_conflict(rules: Numbered, automaton: Automaton) -> Bool {
  any at in Routes(rules, automaton).nearest_first { is_open_at(rules, automaton, at) }
}

spec fn is_open_at(rules: Numbered, automaton: Automaton, at: Int) -> Bool {
  state = automaton.states.get(at) else return false
  any contest in 0..state.offers.size { automaton.is_open(rules, state, contest) }
}

fn shift_choices(rules: Numbered, core: Core, token: Int) -> List<Choice> {
  edge = core.edge_on(token) else return []
  edge.members.map(member => {
    item = member.item
    if item.rule == rules.goal_rule() { Choice.accept } else { :shift(item.rule, item.dot) }
  })
}

// Describes one of this grammar's conflicts in a few lines, for a person. A dot marks the place
// that the parser has got to.
pub fn Grammar.explain<Kind: Shown, Label>(self, conflict: Conflict<Kind>) -> Text {
  next = if conflict.next is some(kind) { "{kind}" } else { "(end)" }
  var lines: List<Text> = [
    "example: {dotted(conflict.example.map(kind => "{kind}"), [next])}",
    "read as: {dotted(words(conflict.symbols), [next])}",
  ]

  for choice in conflict.choices {
    lines.push(match choice {
      :shift(rule, at) => "  shift   {@rules[rule].dotted_at(at)}"
      :reduce(rule) => "  reduce  {@rules[rule].dotted_at(@rules[rule].symbols.size)}"
      :accept => "  accept"
    })
  }

  lines.push(match conflict.resolution {
    none => "precedence doesn't settle this"
    some(:shift) => "precedence says to shift"
    some(:reduce(rule)) =>
      "precedence says to reduce {@rules[rule].dotted_at(@rules[rule].symbols.size)}"
    some(:reject) => "precedence makes this a syntax error"
  })

  lines.join("\n")
}

fn Rule.dotted_at<Kind: Shown, Label>(self, at: Int) -> Text {
  "{@name} -> {dotted(words(@symbols[..at]), words(@symbols[at..]))}"
}

fn dotted(before: [Text], after: [Text]) -> Text { (before + ["•"] + after).join(" ") }

fn words<Kind: Shown>(symbols: [Symbol<Kind>]) -> List<Text> {
  symbols.map(symbol => match symbol {
    :token(kind) => "{kind}"
    :rule(name) => name
  })
}
