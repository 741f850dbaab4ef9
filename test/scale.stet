// Runs the package at a real size, and prints how long each part takes: a query language with
// hundreds of keywords, millions of tokens, a thousand typos, and grammars of awkward shapes. Each
// parser is audited.

import random
import /lrparse {
  Associativity, Budget, Children, Edit, FixedError, Grammar, Level, Parser, Policy, Rule, Symbol,
}

// Each line is a name and its alternatives. A word that begins some line is a name.
const query_rules = """
  script : | script statement ;
  statement : query | INSERT INTO name ( names ) query | DELETE FROM name where
  statement : UPDATE name SET settings where | CREATE TABLE name ( columns )
  settings : name = expr | settings , name = expr
  columns : column | columns , column
  column : name name | column NOT NULL | column DEFAULT term | column PRIMARY KEY
  query : core order | query UNION core order
  core : SELECT outputs from where group | VALUES ( exprs )
  outputs : * | output | outputs , output
  output : expr | expr AS name
  from : | FROM sources
  sources : source | sources , source
  source : relation | source JOIN relation ON expr | source LEFT JOIN relation ON expr
  relation : name | name AS name | ( query ) AS name
  where : | WHERE expr
  group : | GROUP BY exprs | GROUP BY exprs HAVING expr
  order : | ORDER BY exprs | ORDER BY exprs LIMIT number
  exprs : expr | exprs , expr
  names : name | names , name
  expr : atom | expr OR expr | expr AND expr | NOT expr | expr = expr | expr < expr
  expr : expr + expr | expr - expr | expr * expr | expr / expr | - expr | expr IS NULL
  expr : expr IN ( exprs ) | expr IN ( query ) | expr BETWEEN term AND expr
  term : atom | term + term | term - term | term * term | - term
  atom : number | string | NULL | name | name . name | name ( exprs ) | ( expr ) | ( query )
  atom : EXISTS ( query ) | CASE cases END | CASE cases ELSE expr END | CAST ( expr AS name )
  cases : WHEN expr THEN expr | cases WHEN expr THEN expr
  name : id | keyword
  """

const sample_query = """
  SELECT id . id , K7 ( id + number * - id ) AS K9 FROM id AS id LEFT JOIN ( SELECT * FROM K1 ) AS id
  ON id . id = id . K3 WHERE id IN ( number , string ) AND NOT id BETWEEN number AND number + id
  GROUP BY id ORDER BY CASE WHEN id IS NULL THEN number ELSE id END LIMIT number ;
  UPDATE id SET id = ( id - number ) / number , K2 = string WHERE EXISTS ( SELECT id FROM id ) ;
  """

fn read_grammar(text: Str) -> Grammar<Text, Int> {
  lines = text.lines().map(line => line.words().list())
  names = Set<Str>.of(lines.map(words => words[0]))
  var rules = List<Rule<Text, Int>>()
  for words in lines {
    for alternative in words[2..].split_where(word => word == "|") {
      symbols = alternative.map(word => if names.has(word) {
        Symbol<Text>.rule(word)
      } else {
        :token(word)
      })

      rules.push(Rule(words[0], symbols, rules.size))
    }
  }

  Grammar { start: lines[0][0], rules }
}

fn level(associativity: Associativity, tokens: Str) -> Level<Text, Int> {
  Level { associativity, tokens: tokens.words().map(word => "{word}") }
}

// Like PostgreSQL's, it has hundreds of keywords that can also be names, and of kinds of statement.
fn query_grammar() -> Grammar<Text, Int> {
  var text = "{query_rules}\n"
  for n in 0..400 { text.add("keyword : K{n}\n") }
  for n in 0..300 {
    text.add(
      "statement : ALTER K{n} name SET K{n + 1} expr | DROP K{n} names | SHOW K{n} name where\n"
    )
  }

  precedence = [
    level(:left, "OR"),
    level(:left, "AND"),
    level(:right, "NOT"),
    level(:nonassociative, "= < IS IN BETWEEN"),
    level(:left, "+ -"),
    level(:left, "* /"),
  ]

  Grammar { ..read_grammar(text), precedence }
}

fn timed<T, E>(what: Str, work: fn() -> T fails E) -> T fails E {
  start = Clock.monotonic()
  result = work()
  Console.print("{what}: {(Clock.monotonic() - start).ms()} ms")
  result
}

fn compiled(what: Str, grammar: Grammar<Text, Int>) -> Parser<Text, Int> {
  parser = timed("compile {what} ({grammar.rules.size} rules)", () => grammar.compile())
  Console.print("  {parser.state_count()} states, {parser.table_bytes()} bytes")
  has_conflicts = not grammar.conflicts().is_empty()
  is_right = timed(
    "  audit it",
    () => parser.is_sound(grammar) and (has_conflicts or parser.is_complete(grammar)),
  )
  if not is_right { panic("the tables failed their audit") }
  parser
}

fn count_tokens(_label: Int, edit children: Children<Text, Int>) -> Int {
  var count = 0
  for at in 0..children.size {
    count += if children.is_token(at) { 1 } else { children.value(at) }
  }

  count
}

fn tokens_of(text: Str) -> List<Text> { text.words().map(word => "{word}") }

fn parse_all(what: Str, parser: Parser<Text, Int>, text: Str) {
  tokens = tokens_of(text)
  count = timed(
    "parse {what} ({tokens.size} tokens)",
    () => parser.parse(tokens, word => word, count_tokens),
  )
  if count != tokens.size { panic("the actions didn't see every token once") }
}

// Makes one typo in each copy of the sample, by dropping, adding or replacing a token.
fn repair_typos(parser: Parser<Text, Int>, copies: Int, look_back: Size) {
  sample = tokens_of(sample_query)
  var rng = random.new(1), tokens = List<Text>()
  for _ in 0..copies {
    var damaged = copy sample
    at = rng.below(sample.size)
    kind = rng.below(3)
    if kind > 0 { _ = damaged.remove(at) }
    if kind < 2 { damaged.insert(at, sample[rng.below(sample.size)]) }
    tokens.append(damaged)
  }

  budget = Budget { max_edits: 3 * copies, max_steps: 200_000 * copies }
  repaired = timed(
    "repair {copies} typos, looking back {look_back}",
    () => parser.repair(
      tokens,
      word => word,
      (kind, _) => kind,
      budget,
      Policy(look_back: look_back),
    ),
  )
  Console.print("  {repaired.edits.size} edits")
}

fn replace_first_word(parser: Parser<Text, Int>) {
  tokens = tokens_of("END id , id FROM id WHERE id = number ;")
  policy = Policy<Text>(delete_costs: tokens.map(word => (word, 3)))
  errors = parser.repair(tokens, word => word, (kind, _) => kind, policy: policy).errors
  if errors != [FixedError<Text> { at: 0, edits: [:insert(0, "SELECT"), :delete(0)], cost: 4 }] {
    panic("dear deletions lost more than the first word")
  }
}

// As in MySQL, only a left join needs its ON. The first ON that comes goes to the inner join.
fn finish_joins() {
  var grammar = query_grammar()
  grammar.rules.retain(rule => rule.name != "source")
  joins = read_grammar("""
    source : relation | source JOIN source | source JOIN source ON expr
    source : source LEFT JOIN source ON expr
    relation :
    expr :
    """)

  grammar.rules.extend(joins.rules[..4])
  grammar.precedence.extend([level(:left, "JOIN LEFT"), level(:left, "ON")])
  parser = grammar.compile()
  for depth in [0, 1, 10_000] {
    tokens = tokens_of("{"SELECT * FROM ( ".repeat(depth)}SELECT * FROM id LEFT JOIN id JOIN id")
    budget = Budget { max_edits: max(100, 4 * depth) }
    errors = timed(
      "finish joins in {depth} brackets",
      () => parser.repair(tokens, word => word, (kind, _) => kind, budget).errors,
    )

    if errors.map(error => (error.at, error.cost)) != [(9 + 4 * depth, 5 + 3 * depth)] {
      panic("the joins weren't finished by a shortest ending")
    }
  }
}

fn awkward_grammars() {
  var chain = ""
  for n in 0..20_000 { chain.add("n{n} : n{n + 1} | t{n % 50} u{n / 50}\n") }
  _ = compiled("a long chain of names", read_grammar(chain + "n20000 : x"))
  _ = compiled("one long rule", read_grammar("s : {"a b ".repeat(25_000)}"))

  var tower = ""
  for n in 0..300 { tower.add("e{n} : e{n} op{n} e{n + 1} | e{n + 1}\n") }
  _ = compiled("a tower of operators", read_grammar(tower + "e300 : x | ( e0 )"))

  // Every context reduces a different rule on the same token, so none of them can share a state.
  var forks = ""
  for context in 0..60 {
    for n in 0..60 { forks.add("s : c{context} n{n} t{(context + n) % 60}\n") }
  }

  for n in 0..60 { forks.add("n{n} : x y z\n") }
  _ = compiled("contexts that have to be split", read_grammar(forks))

  // Any subset of the elses can follow a statement, so this is exponential until it's merged.
  var ifs = "s : x\n", elses = ""
  for n in 0..10 {
    ifs.add("s : if{n} s | if{n} s else{n} s\n")
    elses.add("if{n} else{n} ")
  }

  dangling = Grammar { ..read_grammar(ifs), precedence: [level(:right, elses)] }
  if compiled("ten dangling elses", dangling).state_count() != 44 { panic("they didn't all merge") }
}

fn main() {
  grammar = query_grammar()
  parser = compiled("the query language", grammar)
  if parser.table_bytes() > 200_000 { panic("the tables aren't compact") }
  conflicts = timed("list its conflicts", () => grammar.conflicts())
  Console.print("  {conflicts.size} conflicts, all settled")

  parse_all("queries", parser, "{sample_query} ".repeat(2_000))
  parse_all("ten times as many", parser, "{sample_query} ".repeat(20_000))
  parse_all("deep brackets", parser, "SELECT {"( ".repeat(1_000_000)}id {") ".repeat(1_000_000)};")

  repair_typos(parser, 1000, 0)
  repair_typos(parser, 1000, 5)
  stray = tokens_of("SELECT id FROM id ; ORDER BY id ;")
  mended = parser.repair(stray, word => word, (kind, _) => kind, policy: Policy(look_back: 1))
  if mended.edits != [Edit<Text>.delete(4)] { panic("the stray semicolon wasn't deleted") }

  replace_first_word(parser)

  cut_off = tokens_of("SELECT {"id ( ".repeat(100_000)}")
  closed = timed("close 100,000 brackets", () => {
    parser.repair(cut_off, word => word, (kind, _) => kind, Budget { max_edits: 200_000 })
  })

  if closed.edits.size != 100_002 { panic("the ending isn't the shortest") }
  finish_joins()
  awkward_grammars()
}
