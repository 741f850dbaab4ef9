// Runs the package at a real size, and prints how long each part takes: a query language with
// hundreds of keywords, millions of tokens, a thousand typos, and grammars of awkward shapes. Each
// parser is audited.

import random
import /lrparse { Budget, Children, Grammar, Parser, Policy }
import /tests/queries { level, query_grammar, read_grammar, sample_query, tokens_of }

fn timed<T, E>(what: Str, work: fn() -> T fails E) -> T fails E {
  start = Clock.monotonic()
  result = work()
  Console.print("{what}: {(Clock.monotonic() - start).ms()} ms")
  result
}

fn compiled(what: Str, grammar: Grammar<Text, Int>) -> Parser<Text, Int> {
  parser = timed("compile {what} ({grammar.rules.size} rules)", () => grammar.compile())
  Console.print("  {parser.state_count()} states, {parser.table_bytes()} bytes")
  has_conflicts = not grammar.conflicts().is_empty()
  is_right = timed(
    "  audit it",
    () => parser.is_sound(grammar) and (has_conflicts or parser.is_complete(grammar)),
  )
  if not is_right { panic("the tables failed their audit") }
  parser
}

fn count_tokens(_label: Int, edit children: Children<Text, Int>) -> Int {
  var count = 0
  for at in 0..children.size {
    count += if children.is_token(at) { 1 } else { children.value(at) }
  }

  count
}

fn parse_all(what: Str, parser: Parser<Text, Int>, text: Str) {
  tokens = tokens_of(text)
  count = timed(
    "parse {what} ({tokens.size} tokens)",
    () => parser.parse(tokens, word => word, count_tokens),
  )
  if count != tokens.size { panic("the actions didn't see every token once") }
}

// Makes one typo in each copy of the sample, by dropping, adding or replacing a token.
fn repair_typos(parser: Parser<Text, Int>, copies: Int, look_back: Size) {
  sample = tokens_of(sample_query)
  var rng = random.new(1), tokens = List<Text>()
  for _ in 0..copies {
    var damaged = copy sample
    at = rng.below(sample.size)
    kind = rng.below(3)
    if kind > 0 { _ = damaged.remove(at) }
    if kind < 2 { damaged.insert(at, sample[rng.below(sample.size)]) }
    tokens.append(damaged)
  }

  budget = Budget { max_edits: 3 * copies, max_steps: 200_000 * copies }
  repaired = timed(
    "repair {copies} typos, looking back {look_back}",
    () => parser.repair(
      tokens,
      word => word,
      (kind, _) => kind,
      budget,
      Policy(look_back: look_back),
    ),
  )
  Console.print("  {repaired.edits.size} edits")
}

fn awkward_grammars() {
  var chain = ""
  for n in 0..20_000 { chain.add("n{n} : n{n + 1} | t{n % 50} u{n / 50}\n") }
  _ = compiled("a long chain of names", read_grammar(chain + "n20000 : x"))
  _ = compiled("one long rule", read_grammar("s : {"a b ".repeat(25_000)}"))

  var tower = ""
  for n in 0..300 { tower.add("e{n} : e{n} op{n} e{n + 1} | e{n + 1}\n") }
  _ = compiled("a tower of operators", read_grammar(tower + "e300 : x | ( e0 )"))

  // Every context reduces a different rule on the same token, so none of them can share a state.
  var forks = ""
  for context in 0..60 {
    for n in 0..60 { forks.add("s : c{context} n{n} t{(context + n) % 60}\n") }
  }

  for n in 0..60 { forks.add("n{n} : x y z\n") }
  _ = compiled("contexts that have to be split", read_grammar(forks))

  // Any subset of the elses can follow a statement, so this is exponential until it's merged.
  var ifs = "s : x\n", elses = ""
  for n in 0..10 {
    ifs.add("s : if{n} s | if{n} s else{n} s\n")
    elses.add("if{n} else{n} ")
  }

  dangling = Grammar { ..read_grammar(ifs), precedence: [level(:right, elses)] }
  if compiled("ten dangling elses", dangling).state_count() != 44 { panic("they didn't all merge") }
}

fn main() {
  grammar = query_grammar()
  parser = compiled("the query language", grammar)
  if parser.table_bytes() > 200_000 { panic("the tables aren't compact") }
  conflicts = timed("list its conflicts", () => grammar.conflicts())
  Console.print("  {conflicts.size} conflicts, all settled")

  parse_all("queries", parser, "{sample_query} ".repeat(2_000))
  parse_all("ten times as many", parser, "{sample_query} ".repeat(20_000))
  parse_all("deep brackets", parser, "SELECT {"( ".repeat(1_000_000)}id {") ".repeat(1_000_000)};")

  repair_typos(parser, 1000, 0)
  repair_typos(parser, 1000, 5)

  cut_off = tokens_of("SELECT {"id ( ".repeat(100_000)}")
  closed = timed("close 100,000 brackets", () => {
    parser.repair(cut_off, word => word, (kind, _) => kind, Budget { max_edits: 200_000 })
  })

  if closed.edits.size != 100_002 { panic("the ending isn't the shortest") }
  awkward_grammars()
}
