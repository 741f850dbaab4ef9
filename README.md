# lrparse

Turns a grammar, given as an ordinary value, into a compact LR(1) parser. It has typed actions, precedence, soft keywords, repair of broken input, and an example for every conflict. You bring the tokens.

Add it with `stet add PATH/TO/THIS/FOLDER local/lrparse`, and then:

```stet
import local/lrparse { Children, Grammar, Level, Policy, Rule }

type Kind = number | plus | times
type Label = literal | add | multiply
data Token { kind: Kind, value: Int = 0 }

const sums = Grammar<Kind, Label> {
  start: "sum",
  rules: [
    Rule("sum", [:token(:number)], :literal),
    Rule("sum", [:rule("sum"), :token(:plus), :rule("sum")], :add),
    Rule("sum", [:rule("sum"), :token(:times), :rule("sum")], :multiply),
  ],
  precedence: [  // The loosest level comes first.
    Level { associativity: :left, tokens: [:plus] },
    Level { associativity: :left, tokens: [:times] },
  ],
}

fn evaluate(label: Label, edit children: Children<Token, Int>) -> Int {
  match label {
    :literal => children.token(0).value
    :add => children.value(0) + children.value(2)
    :multiply => children.value(0) * children.value(2)
  }
}

fn main() {
  parser = sums.compile()
  two = Token { kind: :number, value: 2 }
  tokens = [two, Token { kind: :plus }, two, Token { kind: :times }, two]
  Console.print("{parser.parse(tokens, token => token.kind, evaluate)}")  // 6

  // "2 + 2 *" lacks a number. You choose the value of each token that's inserted.
  fixed = parser.repair(tokens[..4], token => token.kind, (kind, _) => Token { kind, value: 1 })
  Console.print("{fixed.edits}")  // [insert(4, number)]
  Console.print("{parser.parse(fixed.tokens, token => token.kind, evaluate)}")  // 4

  // A policy steers repair. This one never makes up a number, so it looks back and drops the "*".
  policy = Policy<Kind>(delete_costs: [(:times, 3)], never_insert: [:number], look_back: 1)
  steered = parser.repair(tokens[..4], token => token.kind, (kind, _) => Token { kind }, policy: policy)
  for error in steered.errors {
    Console.print("at {error.at}: {error.edits} costs {error.cost}")  // at 4: [delete(3)] costs 3
  }

  Console.print(sums.explain(sums.conflicts()[0]))
}
```

The last line prints:

    example: number plus number • plus
    read as: sum plus sum • plus
      shift   sum -> sum • plus sum
      reduce  sum -> sum plus sum •
    precedence says to reduce sum -> sum plus sum •

demo/main.stet is a whole calculator, with a scanner, a unary minus and a parser that's built at compile time. Build it with `stet build demo/main.stet -o tmp/demo`, and try `tmp/demo "2 * (3 +"`.

## Soft keywords

A new keyword needn't break input that has it as a name. List it with the kind that it may stand for:

```stet
import local/lrparse { Grammar, Rule, SoftKeyword }

type Kind = select | order | by | id

const queries = Grammar<Kind, Int> {
  start: "query",
  rules: [
    Rule("query", [:token(:select), :token(:id)], 0),
    Rule("query", [:token(:select), :token(:id), :token(:order), :token(:by), :token(:id)], 1),
  ],
  soft_keywords: [SoftKeyword(:order, stands_for: :id), SoftKeyword(:by, stands_for: :id)],
}

fn main() {
  // The first `order` and the last `by` are names.
  tokens: List<Kind> = [:select, :order, :order, :by, :by]
  Console.print("{queries.compile().accepts(tokens, kind => kind)}")  // true
}
```

- Where a soft keyword would be a syntax error and its kind wouldn't, it's read as that kind, with that kind's precedence. Wherever the keyword itself can come next, it's the keyword, even if that leads to an error later. The rules needn't mention it.
- Actions get your own tokens. A `SyntaxError` has the token's own kind as `found`, and expects a soft keyword only where it would be read as itself.
- Repair reads your tokens in the same way. Deleting a soft keyword is priced or forbidden by its own kind, and one is inserted only where it's read as itself.
- Conflicts and their examples are those of the rules as written.
- It's a `GrammarError` to list a keyword twice (`:soft_twice`), or to have one stand for any soft keyword (`:stands_for_soft`).

## Calls

| Call | What it does |
|-|-|
| `grammar.compile()` | Builds a parser. It fails with `Conflicts` if precedence leaves any open. `compile(:shift_or_first_rule)` settles those as yacc does. |
| `grammar.conflicts()` | Lists every conflict, settled or not, with its choices and a shortest input that leads to it. An example ignores precedence, and doesn't show that the grammar is ambiguous. |
| `grammar.explain(conflict)` | Describes a conflict, as above. |
| `grammar.unused_rules()` | Lists the rules that no sentence can use. |
| `parser.parse(tokens, kind_of, action)` | Returns your value for the input. It fails with your action's failure, or with a `SyntaxError` that says where it is and which kinds could have come. On a syntax error, no action runs. |
| `parser.check(tokens, kind_of)`, `parser.accepts(tokens, kind_of)` | The same with no actions, as a failure or as a Bool. |
| `parser.repair(tokens, kind_of, invent, budget, policy)` | Returns `tokens` that parse, the `edits` that made them, and the `errors` that those fixed. Or it fails with `NotRepaired`, which has the `errors` fixed so far. |
| `Policy(usual_cost, insert_costs, delete_costs, never_insert, never_delete, look_back)` | Makes a policy for `repair`. Give just the parts that you want, by label. It fails with `InvalidCost` unless every cost is from 1 to 1,000. `Policy.plain()` sets nothing, and is the default. |
| `policy.cost_to_insert(kind)`, `policy.cost_to_delete(kind)` | Say what an edit costs, or return none if it's forbidden. |
| `parser.state_count()`, `parser.table_bytes()` | Say how large the tables are. |

- **Kinds** can be any type that's a Map's key, and **labels** any that can be compared and copied. Tokens and results are any types of yours, though `repair` has to be able to copy tokens.
- **Children** are numbered like the rule's symbols. `token(i)` reads a token, and `value(i)` moves a result out, once. Asking for the wrong one panics. There are also `size` and `is_token(i)`, and `start` and `end` give the tokens that the rule covers.
- **Precedence** is as in yacc: a rule has the level of its last token. To give it another, list its label in a level's `labels`. A level is `:left`, `:right` or `:nonassociative`.
- **A budget** is `Budget { max_edits: 100, max_steps: 10_000_000, exhaustive_steps: 100_000 }` unless you change it. At each error, repair spends up to `exhaustive_steps` looking for the cheapest fix there that fits the edits left, and as many again on looking back. If that isn't enough, it falls back on skipping tokens and closing what's open, by the cheapest ending that's allowed and that the parser accepts. Where nothing works from the stuck token, the fallback first drops tokens that it may look back over. If a search is cut short and your prices differ, the error is also fixed as it would be at equal prices, which can take as many steps again, and the better fix at your prices is kept. Each error is fixed in turn, so the total needn't be the cheapest.
- **A policy** can price or forbid inserting or deleting any kind, even one that the rules never mention. Other edits have the `usual_cost`, which is 1 unless you change it. `look_back` is how many tokens before the stuck one a fix may begin, 0 unless you change it. A fix never begins before the end of the previous one, and has to get past its error.
- **Each of the `errors`** has `at`, the stuck token's index in your input, its `edits`, and their total `cost`.

## How it works

It builds the LR(0) states, and splits them by only those lookaheads that can affect a conflict. After applying precedence, it merges back the states that decide alike. So it parses as a canonical LR(1) parser would, usually with as few states as LALR(1). A contrived grammar can still take exponential time and memory to build, and its parser can take as long over one token, whatever repair's budget. So build and run one that you don't trust in `tasks.isolated`, with limits.

test/scale.stet has a query language of 1,382 rules. On one core it compiles in about 0.1 s, to 3,593 states in 151 KB. It parses about 19 million tokens a second, and repairs a thousand typos in a quarter of a second, or about twice that if it looks back five tokens.

## What's proved

The proofs are about calls that return, so they don't rule out a panic or say how long a call takes. Those of generic code are for the types and closures that this package's demo and scripts use.

**The language**
- `accepts` is true, and `check` succeeds, exactly when a textbook LR parser with the same tables would accept the input, once its soft keywords are read. `parse` fails on any other input.
- That `compile` builds the right tables for your grammar is only tested, by two audits (audits.stet) that are themselves proved. A parser that passes the first accepts only input that's read as a sentence of its grammar. One that passes the second accepts every sentence, of any length.
- The tests run the first audit on random grammars and on those in test/scale.stet, and the second on the ones that have no conflicts. `compile` runs neither, since an audit takes longer than a build, and other packages can't call them.

**Soft keywords**
- A token is read as another kind exactly where it's one of the parser's soft keywords and would be a syntax error as itself. That's proved of `accepts`, `check` and the check that `parse` begins with.
- Input that the tables accept with no soft keywords is still accepted, and each token is read as itself.
- Checking a list of soft keywords fails exactly if it has a keyword twice, or one that stands for a soft keyword. Otherwise it keeps just the pairs that you listed.
- The rest is only tested: that `compile` checks your list and gives those pairs to the parser, that actions get your own tokens, that one more soft keyword changes no tree of input that parsed, and how repair's search reads and inserts soft keywords.

**Compaction**
- Merging states changes no decision that a state makes, and each move still leads to the same state, or to the one that it was merged into.
- Packing the tables changes no action or goto that a state has. Where it has no action, the tables reject.
- The rest is only tested: that states are split wherever LR(1) needs it, that each has the right actions before it's packed, that these steps together change no conflict and no parse, and that the tables come out small.

**Precedence**
- A conflict is settled exactly when it has a shift, everything in it is ranked and at most one rule wins. The tighter of a token and a rule wins, and associativity breaks a tie.
- Unless it's asked for yacc's defaults, `compile` fails if it finds a conflict that isn't settled. It never fails with `Conflicts` if all are settled, or if it's asked for those defaults.
- What precedence decides is written into the tables, provided that no state lists a token twice among its conflicts.
- Reading the levels from your grammar, finding the conflicts and filling in a `Conflict` are only tested.

**Repair**
- If `accepts` is true, `repair` succeeds whatever its budget and policy, with the same tokens, no edits and no errors.
- Between errors, repair reads on to the end of the input exactly when the textbook parser would, from the stack that repair has then. That's so with soft keywords, and whether or not it may look back. That going back and making a fix's edits leave it with the right stack is only tested.
- What it returns is your input with exactly the edits that it reports. The other tokens are yours, in their order. Its errors list those same edits, in order.
- Making a policy fails exactly when a cost is out of range. It forbids exactly the edits that you listed. Each other edit has a cost that you gave it, or the usual one if you gave none.
- Each error's cost is the sum of its edits' costs under your policy, in a failure too.
- All the errors in an input share one `max_steps`, and no more steps than that are ever counted. At each error, the exhaustive search is allowed `exhaustive_steps`, or half of what's left if that's less. Looking back is allowed the same, of the steps that remain, and so is each of them again at equal prices.
- While a fix is tried, each token that's read counts as a step, and so does each state that's copied to try one. So does each reduction, unless a token goes far down the stack. The other steps, such as those for spelling an ending or for deciding how to read a soft keyword, are only tested, as is that each search stops at its allowance.
- It isn't proved that repair ever finds a fix for broken input. Its steps don't count reading the input, going far down the stack or finding an ending, so `max_steps` isn't a limit on time.

**Checked on every call:** what `repair` returns is accepted, has at most `max_edits` edits, and has the kind of token that each insertion names. No edit that it reports, even in a failure, is forbidden, or further before its error's `at` than `look_back`. Only states with the same LR(0) items are merged.

**Only tested,** by examples and on random grammars of up to eight names and twelve kinds:
- Conflicts, and how each is settled, are those of a textbook canonical LR(1) parser. So is each state's action on each token that can come there, with and without precedence. A token that can't is rejected at once, unless the same items reduce on it in another context.
- `parse` gives that parser's trees, error positions and expected kinds, with and without soft keywords, and runs no action if there's a syntax error.
- Each example leads to its conflict, and is a shortest one.
- How repair chooses among fixes, which is compared with a list of every fix of up to three edits, under random policies and soft keywords. If a grammar has sentences and no conflicts, and no edit is forbidden, a large enough budget repairs any input.
- Each error's `at` is where the parser was stuck, a failure lists every error before it, and no fix begins before the previous one ends.
- Unless `max_steps` runs short, looking back never gives an error a worse-ranked fix, and your prices never give it one that ranks worse, at those prices, than equal ones would.
- The fallback's ending is the cheapest that's allowed, however the conflicts were settled. If no edit is forbidden, a dead end is reported only where no tokens could finish what has been read. Both are compared with a list of every short ending.
- An error is fixed if dropping tokens that may be looked back over, and closing what's open, fits the policy and the budget. That's any of the last eight tokens with at most two kept in a row, or all of them from some token on.
- Making a long list before an error longer changes no fix, and a policy that sets nothing changes no answer.
- A grammar whose parser could loop forever is refused, and unused rules are found.

**Linear time** is only timed. test/linear.stet fails if a token takes over six times as long in a long or deep input as in a short one, up to a million tokens. test/lookback.stet does the same for repairs that look back, with up to 10,000 errors, and test/keywords.stet for a right-recursive list of a million soft keywords. test/growth.stet fails if a token takes over five times as long to repair in an input that's 16 times as long. It has left- and right-recursive lists, blocks that are left open, runs of junk, dangling operators and 100 drawn inputs, under several policies.

So for a given grammar, policy and `exhaustive_steps`, repair's time grows with the length of the input, however its lists recurse and however deeply it nests. These limits are left:
- **Varied junk after deep nesting.** To skip a run of junk, the fallback may try each different run of up to three kinds in it after each closer that it could insert. The grammar limits how many such runs there are, but until the junk begins to repeat them, the time can grow with the depth times the junk's length. In the query language, 32,000 open brackets and as much junk of 400 kinds take about a second. Junk whose first two tokens can often be read takes longer. Steps count this work.
- **Steep prices.** Ruling out a cheaper fix can take as many tries as the cheapest edit fits into the fix's cost, which is up to 1,000 for each of its edits.
- **The exhaustive search** can take all of `exhaustive_steps` at every error, or four times that with prices and looking back. With no limit on those steps, it's exponential in the edits that a fix needs.
