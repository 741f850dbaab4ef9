// Single fixes in the query language.

import lrparse { Budget, Edit, FixedError, Parser, Policy }

fn errors_in(
  parser: Parser<Text, Int>,
  text: Str,
  budget: Budget = Budget {},
  policy: Policy<Text> = Policy.plain(),
) -> List<FixedError<Text>> {
  parser.repair(tokens_of(text), word => word, (kind, _) => kind, budget, policy).errors
}

test "looking back deletes a semicolon that cuts a query in two" {
  text = "SELECT id FROM id ; ORDER BY id ;"
  errors = errors_in(query_grammar().compile(), text, policy: Policy(look_back: 1))
  expect errors.flat_map(error => error.edits) == [Edit<Text>.delete(4)]
}

test "a query's wrong first word is replaced, though every deletion is dear" {
  text = "END id , id FROM id WHERE id = number ;"
  policy = Policy<Text>(delete_costs: tokens_of(text).map(word => (word, 3)))
  expect errors_in(query_grammar().compile(), text, policy: policy)
    == [FixedError<Text> { at: 0, edits: [:insert(0, "SELECT"), :delete(0)], cost: 4 }]
}

// As in MySQL, only a left join needs its ON. The first ON that comes goes to the inner join.
fn with_loose_joins() -> Grammar<Text, Int> {
  others = query_text().lines().filter(line => not line.starts_with("source :")).join("\n")
  joins = """
    source : relation | source JOIN source | source JOIN source ON expr
    source : source LEFT JOIN source ON expr
    """

  precedence = query_grammar().precedence + [level(:left, "JOIN LEFT"), level(:left, "ON")]
  Grammar { ..read_grammar("{others}\n{joins}"), precedence }
}

test "joins that precedence groups get a shortest ending, in any number of brackets" {
  parser = with_loose_joins().compile()
  for depth in [0, 1, 10_000] {
    text = "{"SELECT * FROM ( ".repeat(depth)}SELECT * FROM id LEFT JOIN id JOIN id"
    errors = errors_in(parser, text, Budget { max_edits: max(100, 4 * depth) })
    expect errors.map(error => (error.at, error.cost)) == [(9 + 4 * depth, 5 + 3 * depth)]
  }
}
