// A query language of a real size, and the notation that it's written in, whose tokens are words.

import lrparse { Associativity, Grammar, Level, Rule, Symbol }

const query_rules = """
  script : | script statement ;
  statement : query | INSERT INTO name ( names ) query | DELETE FROM name where
  statement : UPDATE name SET settings where | CREATE TABLE name ( columns )
  settings : name = expr | settings , name = expr
  columns : column | columns , column
  column : name name | column NOT NULL | column DEFAULT term | column PRIMARY KEY
  query : core order | query UNION core order
  core : SELECT outputs from where group | VALUES ( exprs )
  outputs : * | output | outputs , output
  output : expr | expr AS name
  from : | FROM sources
  sources : source | sources , source
  source : relation | source JOIN relation ON expr | source LEFT JOIN relation ON expr
  relation : name | name AS name | ( query ) AS name
  where : | WHERE expr
  group : | GROUP BY exprs | GROUP BY exprs HAVING expr
  order : | ORDER BY exprs | ORDER BY exprs LIMIT number
  exprs : expr | exprs , expr
  names : name | names , name
  expr : atom | expr OR expr | expr AND expr | NOT expr | expr = expr | expr < expr
  expr : expr + expr | expr - expr | expr * expr | expr / expr | - expr | expr IS NULL
  expr : expr IN ( exprs ) | expr IN ( query ) | expr BETWEEN term AND expr
  term : atom | term + term | term - term | term * term | - term
  atom : number | string | NULL | name | name . name | name ( exprs ) | ( expr ) | ( query )
  atom : EXISTS ( query ) | CASE cases END | CASE cases ELSE expr END | CAST ( expr AS name )
  cases : WHEN expr THEN expr | cases WHEN expr THEN expr
  name : id | keyword
  """

pub const sample_query = """
  SELECT id . id , K7 ( id + number * - id ) AS K9 FROM id AS id LEFT JOIN ( SELECT * FROM K1 ) AS id
  ON id . id = id . K3 WHERE id IN ( number , string ) AND NOT id BETWEEN number AND number + id
  GROUP BY id ORDER BY CASE WHEN id IS NULL THEN number ELSE id END LIMIT number ;
  UPDATE id SET id = ( id - number ) / number , K2 = string WHERE EXISTS ( SELECT id FROM id ) ;
  """

// Each line is a name and its alternatives. A word that begins some line is a name.
pub fn read_grammar(text: Str) -> Grammar<Text, Int> {
  lines = text.lines().map(line => line.words().list())
  names = Set<Str>.of(lines.map(words => words[0]))
  var rules = List<Rule<Text, Int>>()
  for words in lines {
    for alternative in words[2..].split_where(word => word == "|") {
      symbols = alternative.map(word => if names.has(word) {
        Symbol<Text>.rule(word)
      } else {
        :token(word)
      })

      rules.push(Rule(words[0], symbols, rules.size))
    }
  }

  Grammar { start: lines[0][0], rules }
}

pub fn level(associativity: Associativity, tokens: Str) -> Level<Text, Int> {
  Level { associativity, tokens: tokens.words().map(word => "{word}") }
}

// Like PostgreSQL's, it has hundreds of keywords that can also be names, and of kinds of statement.
fn query_text() -> Text {
  var text = "{query_rules}\n"
  for n in 0..400 { text.add("keyword : K{n}\n") }
  for n in 0..300 {
    text.add(
      "statement : ALTER K{n} name SET K{n + 1} expr | DROP K{n} names | SHOW K{n} name where\n"
    )
  }

  text
}

pub fn query_grammar() -> Grammar<Text, Int> {
  precedence = [
    level(:left, "OR"),
    level(:left, "AND"),
    level(:right, "NOT"),
    level(:nonassociative, "= < IS IN BETWEEN"),
    level(:left, "+ -"),
    level(:left, "* /"),
  ]

  Grammar { ..read_grammar(query_text()), precedence }
}

pub fn tokens_of(text: Str) -> List<Text> { text.words().map(word => "{word}") }
