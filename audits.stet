// Audits of a finished parser, for this package's tests and scripts.

part of lrparse

// A parse tree: a token, or the index of a rule with a tree for each of its symbols.
spec type ParseTree<Kind> = token(Kind) | rule(Int, List<ParseTree<Kind>>)

spec fn Grammar.has_sentence<Kind: Equal, Label>(self, kinds: [Kind]) -> Bool {
  any tree: ParseTree<Kind> {
    @is_tree_for(tree, :rule(@start)) and kinds_in(tree) == kinds
  }
}

spec fn Grammar.is_tree_for<Kind: Equal, Label>(
  self,
  tree: ParseTree<Kind>,
  symbol: Symbol<Kind>,
) -> Bool {
  match tree {
    :token(kind) => symbol is :token(wanted) and kind == wanted
    :rule(index, children) => @rules.get(index) is some(rule)
      and symbol is :rule(name)
      and rule.name == name
      and children.size == rule.symbols.size
      and every at in 0..children.size { @is_tree_for(children[at], rule.symbols[at]) }
  }
}

spec fn kinds_in<Kind>(tree: ParseTree<Kind>) -> [Kind] {
  match tree {
    :token(kind) => [kind]
    :rule(_, children) => children.flat_map(child => kinds_in(child))
  }
}

// If this is true, then the parser accepts nothing but the grammar's sentences, of any length.
internal fn Parser.is_sound<Kind: Key + Copy + Owned, Label: Equal>(
  self,
  grammar: Grammar<Kind, Label>,
) -> Bool fails GrammarError {
  claim if succeeds and result {
    every kinds: List<Kind> {
      if @reads(kinds) { grammar.has_sentence(kinds) }
    }
  }

  (_, rules) = number(grammar)
  if not @alphabet.translates(grammar, rules) { return false }
  if not Audit { grammar: rules, tables: @tables, evidence: Evidence(rules, @tables) }.is_sound() {
    return false
  }

  prove every kinds: List<Kind> {
    if @reads(kinds) { grammar.has_sentence(kinds) }
  } by {
    sentences_agree(@alphabet, grammar, rules, kinds)
  }

  true
}

// If this is true, then the parser accepts every one of the grammar's sentences.
internal fn Parser.is_complete<Kind: Key + Copy + Owned, Label: Equal>(
  self,
  grammar: Grammar<Kind, Label>,
) -> Bool fails GrammarError {
  claim if succeeds and result {
    every kinds: List<Kind> {
      if grammar.has_sentence(kinds) { @reads(kinds) }
    }
  }

  (_, rules) = number(grammar)
  if not @alphabet.translates(grammar, rules) { return false }
  if not Audit {
    grammar: rules,
    tables: @tables,
    evidence: Evidence(rules, @tables),
  }.is_complete() {
    return false
  }

  prove every kinds: List<Kind> {
    if grammar.has_sentence(kinds) { @reads(kinds) }
  } by {
    sentences_agree(@alphabet, grammar, rules, kinds)
  }

  true
}

// Whether `rules` is the grammar, with a different number for each of its kinds and names.
fn Alphabet.translates<Kind: Key + Copy + Owned, Label>(
  self,
  grammar: Grammar<Kind, Label>,
  rules: Numbered,
) -> Bool {
  claim if result { @is_one_to_one(rules.ranks.size) and @gives(grammar, rules) }

  if rules.token_count() != numbered.first_kind + @tokens.size { return false }
  if rules.goal_rule() != grammar.rules.size { return false }
  (every at in 0..@tokens.size { @tokens.get(@tokens.key_at(at)) == numbered.first_kind + at })
    and (every at in 0..@names.size { @names.get(@names.key_at(at)) == rules.token_count() + at })
    and rules.rules[rules.goal_rule()].symbols.first() is some(start)
    and @names.get(grammar.start) == start
    and every at in 0..grammar.rules.size { @translates_rule(grammar.rules[at], rules.rules[at]) }
}

fn Alphabet.translates_rule<Kind: Key + Copy + Owned, Label>(
  self,
  rule: Rule<Kind, Label>,
  production: Production,
) -> Bool {
  @names.get(rule.name) == production.name
    and rule.symbols.size == production.symbols.size
    and every at in 0..rule.symbols.size {
      @symbol_number(rule.symbols[at]) == production.symbols[at]
    }
}

fn Alphabet.symbol_number(self, symbol: Symbol<Kind>) -> Int? {
  match symbol {
    :token(kind) => @tokens.get(kind)
    :rule(name) => @names.get(name)
  }
}
