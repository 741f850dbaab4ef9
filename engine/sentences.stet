// What it means for some tokens to be a sentence of a grammar. It's only for claims.

import ./numbered { Numbered }

// A parse tree: a token, or a rule with a tree for each of its symbols.
pub spec type Tree = token(Int) | rule(Int, List<Tree>)

pub spec fn is_sentence(grammar: Numbered, tokens: [Int]) -> Bool {
  any tree: Tree {
    fits(grammar, tree, start(grammar)) and leaves(tree) == tokens
  }
}

// Whether this is a tree for the symbol, made of the user's rules.
pub spec fn fits(grammar: Numbered, tree: Tree, symbol: Int) -> Bool {
  match tree {
    :token(token) => token == symbol and 0 <= symbol < grammar.ranks.size
    :rule(rule, children) => 0 <= rule < grammar.rules.size - 1
      and grammar.rules[rule].name == symbol
      and symbol >= grammar.ranks.size
      and children.size == body(grammar, rule).size
      and every at in 0..children.size { fits(grammar, children[at], body(grammar, rule)[at]) }
  }
}

pub spec fn leaves(tree: Tree) -> [Int] {
  match tree {
    :token(token) => [token]
    :rule(_, children) => children.flat_map(child => leaves(child))
  }
}

pub spec fn body(grammar: Numbered, rule: Int) -> [Int] {
  if 0 <= rule < grammar.rules.size { grammar.rules[rule].symbols } else { [] }
}

// The goal rule comes last, and begins with the start name.
pub spec fn start(grammar: Numbered) -> Int {
  body(grammar, grammar.rules.size - 1).first() else -1
}
