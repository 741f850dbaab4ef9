import lrparse {
  Associativity, Choice, Conflict, Conflicts, EndlessRule, ExampleTooLong, Grammar, Rule, Symbol,
}
import random
import ./canonical { Canonical, Offer }
import ./drawing { random_grammar }
import ./helpers { outcome }
import ./language
import ./larger
import ./notation { grammar, level }

fn explained(rules: Grammar<Char, Int>) -> List<Text> {
  rules.conflicts().map(conflict => rules.explain(conflict))
}

test "the dangling else needs two ifs" {
  expect explained(grammar("S=iS S=iSeS S=x")) == [
    """
      example: i i x • e
      read as: i i S • e
        shift   S -> i S • e S
        reduce  S -> i S •
      precedence doesn't settle this
      """,
  ]
}

test "a conflict says how precedence settles it" {
  operators = grammar("E=E+E E=E<E E=n", [level(:nonassociative, "<"), level(:left, "+")])
  expect operators.conflicts().map(conflict => conflict.resolution)
    == [:reduce(0), :reduce(0), :shift, :reject]
  expect explained(operators).map(text => text.lines()[4]).last_items(3) == [
    "precedence says to reduce E -> E + E •",
    "precedence says to shift",
    "precedence makes this a syntax error",
  ]
}

test "a conflict can be at either end of the input" {
  expect explained(grammar("S=S S=")) == [
    """
      example: • (end)
      read as: S • (end)
        accept
        reduce  S -> S •
      precedence doesn't settle this
      """,
  ]
}

test "a grammar that's LR(1) but not LALR(1) has no conflicts" {
  expect grammar("S=aAc S=bBc S=aBd S=bAd A=e B=e").conflicts() == []
}

test "an example comes from a context that has the conflict, even if another is nearer" {
  [conflict] = grammar("S=Ac S=Bd S=xxAc S=xxBc A=e B=e").conflicts() else panic("there's one")
  expect conflict.example == "xxe".char_list() and conflict.next == 'c'
}

test "rules that can never be finished cause no conflicts" {
  expect grammar("S=a S=AU S=BU A=b B=b U=cU").conflicts() == []
}

// A conflict that comes after 2^depth copies of `leaf`.
fn doubling(depth: Int, leaf: [Symbol<Char>]) -> Grammar<Char, Int> {
  var rules = grammar("S=N").rules
  rules[0].symbols = [:rule("N{depth}"), :rule("A")]
  rules.append(grammar("A=a A=a").rules + [Rule("N0", leaf, 0)])
  for n in 0..depth {
    rules.push(Rule("N{n + 1}", [:rule("N{n}"), :rule("N{n}")], 0))
  }

  Grammar { start: "S", rules }
}

test "an example that's too long is refused, and a huge empty derivation isn't walked" {
  expect doubling(3, [:token('x')]).conflicts(9)[0].example == "xxxxxxxxa".char_list()
  expect doubling(3, [:token('x')]).conflicts(8) fails ExampleTooLong { max_example_size: 8 }
  expect doubling(80, [:token('x')]).conflicts() fails ExampleTooLong { .. }
  expect doubling(80, []).conflicts()[0].example == ['a']
}

fn choices_of(model: Canonical, offer: Offer) -> List<Choice> {
  goal = model.grammar.rules.size
  offer.shifts.map(((rule, dot)) => if rule == goal { Choice.accept } else { :shift(rule, dot) })
    + offer.reductions.map(rule => Choice.reduce(rule))
}

// Returns the states that the rules allow the model to be in after some tokens, taking every
// choice. Each is paired with the fewest tokens that lead there.
fn distances(model: Canonical) -> Map<Int, Int> {
  var sizes = Map<Symbol<Char>, Int>.of(model.tokens(), token => (:token(token), 1))
  var reached = Map.of_pairs([(0, 0)])
  loop {
    before = (sizes, reached)
    for rule in model.rules {
      parts = rule.symbols.filter_map(symbol => sizes.get(symbol).map(size => size + 0))
      if parts.size == rule.symbols.size {
        lower(edit sizes.get_or_insert(:rule(rule.name), parts.sum()), parts.sum())
      }
    }

    for (from_state, symbol), target in model.moves {
      size = (reached.get(from_state) else continue) + (sizes.get(symbol) else continue)
      lower(edit reached.get_or_insert(target, size), size)
    }

    if before == (sizes, reached) { return reached }
  }
}

fn lower(edit best: Int, size: Int) { best = min(best, size) }

// Returns none if it compiles, or gets past its conflicts to fail for a loop.
fn refused_for(rules: Grammar<Char, Int>) -> List<Conflict<Char>>? {
  _ = rules.compile() catch e {
    return match e {
      Conflicts(open) => open.conflicts
      EndlessRule(_) => none
      else => panic("{e}")
    }
  }

  none
}

fn expect_canonical_conflicts(rules: Grammar<Char, Int>) {
  model = Canonical(rules)
  var expected = Map<(Char, List<Choice>), Int>()
  for state, size in distances(model) {
    for token in model.tokens() {
      offer = model.offer(state, token)
      if offer.is_conflict() {
        lower(edit expected.get_or_insert((token, choices_of(model, offer)), size), size)
      }
    }
  }

  found = rules.conflicts()
  expect found.size == expected.size
  expect Set.of(found.map(conflict => (conflict.next, conflict.choices))).size == found.size
  expect found.map(conflict => conflict.example.size).is_sorted()
  for conflict in found {
    token = conflict.next else canonical.end
    expect expected.get((token, conflict.choices)) == conflict.example.size

    var state = 0
    for symbol in conflict.symbols { state = model.moves[(state, symbol)] }
    offer = model.offer(state, token)
    expect choices_of(model, offer) == conflict.choices
    expect conflict.resolution == model.resolution(offer, token)
    expect language.derives(rules, conflict.symbols, conflict.example)
  }

  open = found.filter(conflict => conflict.resolution is none)
  expect refused_for(rules) == if open.is_empty() { none } else { some(open) }
}

test "conflicts are the canonical automaton's, and each has a shortest example" (seed: u32) {
  var rng = random.new(seed)
  for _ in 0..5 { expect_canonical_conflicts(random_grammar(edit rng)) }
}

test "larger grammars have the canonical automaton's conflicts, with shortest examples" (
  seed: u32,
) {
  var rng = random.new(seed)
  expect_canonical_conflicts(larger.any_grammar(edit rng))
}

// After an x, and before an a, up to three rules can be reduced, and the a may be shifted too. Each
// rule is looser than the a, level with it, tighter or unranked.
test "every small conflict is settled, or stops the build, as its levels say" {
  can_shift = each(true, false)
  count = each(1..=3)
  associativity = each(Associativity.all)
  ranked = each("a", "")
  var text = if can_shift { "S=xab " } else { "" }
  for name in "ABC"[..count].chars { text.add("S={name}a {name}=x ") }

  for ranking in 0..4.pow(count) {
    var rules = grammar(text, [level(:left, ""), level(associativity, ranked), level(:left, "")])
    for at in 0..count {
      if edit rules.precedence.get(ranking / 4.pow(at) % 4) is some(chosen) {
        chosen.labels.push(Int(can_shift) + 2 * at + 1)
      }
    }

    expect_canonical_conflicts(rules)
    (parser, model) = (rules.compile(:shift_or_first_rule), Canonical(rules))
    for input in ["xa".char_list(), "xab".char_list()] {
      expect outcome(parser, input) == model.outcome(input)
    }
  }
}

test "precedence never lets a choice between reductions compile" {
  expect grammar("S=Aa S=Ba A=x B=x", [level(:left, "a", [2]), level(:left, "", [3])])
    .compile() fails Conflicts { .. }
  expect grammar("S=Aa S=Ba S=xab A=x B=x", [level(:left, "a"), level(:left, "x")])
    .compile() fails Conflicts { .. }
}

// The first a is always reduced before the second, so no input gets as far as the b.
test "a conflict stops the build even if precedence turns away every input that leads to it" {
  rules = grammar("S=Oa S=aaX O=a X=Y X=Z Y=b Z=b", [level(:left, "a")])
  some([conflict]) = refused_for(rules) else panic("it's refused for one conflict")
  expect conflict.example == "aab".char_list() and conflict.next is none
  expect conflict.choices == [:reduce(5), :reduce(6)]

  parser = rules.compile(:shift_or_first_rule)
  expect outcome(parser, "aa".char_list()) == "0(2(a)a)"
  expect outcome(parser, "aab".char_list()) == "error at 2: [] or the end"
}
