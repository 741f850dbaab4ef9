import lrparse { EndlessRule, ExampleTooLong, GrammarError, InvalidCost, NotRepaired }

test "each failure says what's wrong, and names the limit that it met" {
  expect "{GrammarError.undefined("term")}" == "no rule is named term"
  expect "{GrammarError.ranked_twice(0, 2)}"
    == "precedence levels 0 and 2 list the same token or label"
  expect "{GrammarError.soft_twice(0, 2)}" == "soft keywords 0 and 2 are the same keyword"
  expect "{GrammarError.stands_for_soft(1, 0)}" == "soft keyword 1 stands for soft keyword 0"
  expect "{InvalidCost { cost: 0 }}" == "an edit has to cost from 1 to 1,000, and not 0"
  expect "{EndlessRule { name: "list" }}" == "list can derive itself without reading a token"
  expect "{ExampleTooLong { max_example_size: 8 }}"
    == "a conflict's shortest example has more than 8 tokens (max_example_size)"
  expect "{NotRepaired<Char> { at: 1, obstacle: :out_of_steps }}"
    == "can't repair the syntax error at token 1: the search used up max_steps"
  expect "{NotRepaired<Char> { at: 1, obstacle: :dead_end }}"
    == "can't repair the syntax error at token 1: no way was found to finish the input"
}
