// Why a grammar and its translation into numbers have the same sentences.

part of lrparse

spec fn Alphabet.is_one_to_one(self, token_count: Int) -> Bool {
  token_count == numbered.first_kind + @tokens.size
    and (every at, entry in @tokens.entry_list() { entry.value == numbered.first_kind + at })
    and every at, entry in @names.entry_list() { entry.value == token_count + at }
}

spec fn Alphabet.gives<Kind: Key + Copy + Owned, Label>(
  self,
  grammar: Grammar<Kind, Label>,
  rules: Numbered,
) -> Bool {
  rules.rules.size == grammar.rules.size + 1
    and @names.get(grammar.start) == sentences.start(rules)
    and every at, rule in grammar.rules { @translates_rule(rule, rules.rules[at]) }
}

spec fn Alphabet.to_numbers(self, tree: ParseTree<Kind>) -> sentences.Tree {
  match tree {
    :token(kind) => :token(@token_number(kind))
    :rule(index, children) => :rule(index, children.map(child => @to_numbers(child)))
  }
}

spec fn Alphabet.to_kinds(self, tree: sentences.Tree) -> ParseTree<Kind> {
  match tree {
    :token(token) => if @tokens.entry_list().get(token - numbered.first_kind) is some(entry) {
      :token(entry.key)
    } else {
      :rule(-1, [])
    }
    :rule(index, children) => :rule(index, children.map(child => @to_kinds(child)))
  }
}

proof fn numbering_keeps_a_tree<Kind: Key + Copy + Owned, Label>(
  alphabet: Alphabet<Kind>,
  grammar: Grammar<Kind, Label>,
  rules: Numbered,
  tree: ParseTree<Kind>,
  symbol: Symbol<Kind>,
  wanted: Int,
) {
  require alphabet.is_one_to_one(rules.ranks.size), alphabet.gives(grammar, rules)
  require alphabet.symbol_number(symbol) == wanted, grammar.is_tree_for(tree, symbol)

  claim sentences.fits(rules, alphabet.to_numbers(tree), wanted)
  claim sentences.leaves(alphabet.to_numbers(tree)) == alphabet.numbers(kinds_in(tree))

  if tree is :rule(index, children) {
    made = children.map(child => alphabet.to_numbers(child))
    prove every at in 0..children.size {
      sentences.fits(rules, made[at], rules.rules[index].symbols[at])
        and sentences.leaves(made[at]) == alphabet.numbers(kinds_in(children[at]))
    } by {
      numbering_keeps_a_tree(
        alphabet,
        grammar,
        rules,
        children[at],
        grammar.rules[index].symbols[at],
        rules.rules[index].symbols[at],
      )
    }

    leaves_agree(alphabet, made, children)
  }
}

proof fn naming_keeps_a_tree<Kind: Key + Copy + Owned, Label>(
  alphabet: Alphabet<Kind>,
  grammar: Grammar<Kind, Label>,
  rules: Numbered,
  tree: sentences.Tree,
  symbol: Symbol<Kind>,
  wanted: Int,
) {
  require alphabet.is_one_to_one(rules.ranks.size), alphabet.gives(grammar, rules)
  require alphabet.symbol_number(symbol) == wanted, sentences.fits(rules, tree, wanted)

  claim grammar.is_tree_for(alphabet.to_kinds(tree), symbol)
  claim sentences.leaves(tree) == alphabet.numbers(kinds_in(alphabet.to_kinds(tree)))
  claim every token in sentences.leaves(tree) { token >= numbered.first_kind }

  if tree is :rule(index, children) {
    made = children.map(child => alphabet.to_kinds(child))
    prove alphabet.translates_rule(grammar.rules[index], rules.rules[index])
    prove every at in 0..children.size {
      grammar.is_tree_for(made[at], grammar.rules[index].symbols[at])
        and sentences.leaves(children[at]) == alphabet.numbers(kinds_in(made[at]))
        and every token in sentences.leaves(children[at]) { token >= numbered.first_kind }
    } by {
      naming_keeps_a_tree(
        alphabet,
        grammar,
        rules,
        children[at],
        grammar.rules[index].symbols[at],
        rules.rules[index].symbols[at],
      )
    }

    leaves_agree(alphabet, children, made)
  }
}

proof fn leaves_agree<Kind: Key + Copy + Owned>(
  alphabet: Alphabet<Kind>,
  trees: [sentences.Tree],
  named: [ParseTree<Kind>],
) {
  require trees.size == named.size
  require every at in 0..trees.size {
    sentences.leaves(trees[at]) == alphabet.numbers(kinds_in(named[at]))
  }

  claim trees.flat_map(tree => sentences.leaves(tree))
    == alphabet.numbers(named.flat_map(tree => kinds_in(tree)))

  if trees.size > 0 { leaves_agree(alphabet, trees[1..], named[1..]) }
}

proof fn sentences_agree<Kind: Key + Copy + Owned, Label>(
  alphabet: Alphabet<Kind>,
  grammar: Grammar<Kind, Label>,
  rules: Numbered,
  kinds: [Kind],
) {
  require alphabet.is_one_to_one(rules.ranks.size), alphabet.gives(grammar, rules)

  claim grammar.has_sentence(kinds) == sentences.is_sentence(rules, alphabet.numbers(kinds))

  start = Symbol<Kind>.rule(grammar.start)
  prove every tree: ParseTree<Kind> {
    if grammar.is_tree_for(tree, start) and kinds_in(tree) == kinds {
      sentences.is_sentence(rules, alphabet.numbers(kinds))
    }
  } by {
    numbering_keeps_a_tree(alphabet, grammar, rules, tree, start, sentences.start(rules))
  }

  prove every tree: sentences.Tree {
    if sentences.fits(rules, tree, sentences.start(rules))
        and sentences.leaves(tree) == alphabet.numbers(kinds) {
      grammar.has_sentence(kinds)
    }
  } by {
    naming_keeps_a_tree(alphabet, grammar, rules, tree, start, sentences.start(rules))
  }
}
