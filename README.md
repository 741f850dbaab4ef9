# lrparse

lrparse builds a parser from a grammar that you write as an ordinary Stet value, so there's no generator to run. You bring the tokens, and the parser turns them into values of your own type. If the input has syntax errors, it can repair them by inserting and deleting tokens, and tell you what it changed. If the grammar has conflicts, it gives you an example input for each.

It suits a program that reads a language of its own, such as a query engine, and a tool in which people edit grammars. The parsers are LR(1), which means that they read from left to right and look one token ahead.

## Compile, parse and repair

Add the package to your project with `stet add PATH/TO/THIS/FOLDER local/lrparse`. This program then compiles a grammar of sums, parses one, and repairs one that's cut off:

```stet
import local/lrparse { Children, Grammar, Level, Policy, Rule }

type Kind = number | plus | times
type Label = literal | add | multiply
data Token { kind: Kind, value: Int = 0 }

const sums = Grammar<Kind, Label> {
  start: "sum",
  rules: [
    Rule("sum", [:token(:number)], :literal),
    Rule("sum", [:rule("sum"), :token(:plus), :rule("sum")], :add),
    Rule("sum", [:rule("sum"), :token(:times), :rule("sum")], :multiply),
  ],
  precedence: [  // The loosest level comes first.
    Level { associativity: :left, tokens: [:plus] },
    Level { associativity: :left, tokens: [:times] },
  ],
}

// The parser calls this for each rule that it matches.
fn evaluate(label: Label, edit children: Children<Token, Int>) -> Int {
  match label {
    :literal => children.token(0).value
    :add => children.value(0) + children.value(2)
    :multiply => children.value(0) * children.value(2)
  }
}

fn main() {
  parser = sums.compile()

  // These are the tokens of "2 + 2 * 2".
  two = Token { kind: :number, value: 2 }
  tokens = [two, Token { kind: :plus }, two, Token { kind: :times }, two]
  Console.print("{parser.parse(tokens, token => token.kind, evaluate)}")

  // "2 + 2 *" lacks a number. You choose the value of each token that's inserted.
  fixed = parser.repair(tokens[..4], token => token.kind, (kind, _) => Token { kind, value: 1 })
  Console.print("{fixed.edits}")
  Console.print("{parser.parse(fixed.tokens, token => token.kind, evaluate)}")

  // This policy never makes up a number, so repair looks back a token and deletes the "*".
  policy = Policy<Kind>(delete_costs: [(:times, 3)], never_insert: [:number], look_back: 1)
  steered = parser.repair(tokens[..4], token => token.kind, (kind, _) => Token { kind }, policy: policy)
  for error in steered.errors {
    Console.print("at {error.at}: {error.edits} costs {error.cost}")
  }
}
```

It prints:

    6
    [insert(4, number)]
    4
    at 4: [delete(3)] costs 3

demo/main.stet is a whole calculator, with a scanner, a unary minus and a parser that's built at compile time. Build it with `stet build demo/main.stet -o tmp/demo`, and try `tmp/demo "2 * (3 +"`.

## Grammars

A rule has a name, a list of symbols and a label. Each symbol is either a kind of token or the name of other rules, and rules with the same name are alternatives. A sentence is any list of kinds that matches the `start` name.

A kind can be any type that works as a Map's key, can be copied and holds no borrow. So `Text` works, and `Str` is refused. A label can be any type that can be compared and copied. Tokens and results can be any types of yours, though `repair` has to be able to copy tokens.

Compiling turns the rules into tables, which say what the parser does with the next token in each of its states. A conflict is a point at which the rules give the parser more than one thing to do. It could shift, which is to read the next token, or reduce, which is to finish a rule. Precedence settles conflicts as it does in yacc. A level is `:left`, `:right` or `:nonassociative`, and a rule has the level of its last token. To give a rule another level, list its label in that level's `labels`.

| Call | What it does |
|-|-|
| `grammar.compile()` | Builds a parser. It fails with `Conflicts` if precedence leaves any open. `compile(:shift_or_first_rule)` settles those as yacc does. |
| `grammar.conflicts()` | Lists every conflict, settled or not, with its choices and a shortest input that leads to it. An example ignores precedence, and doesn't show that the grammar is ambiguous. |
| `grammar.explain(conflict)` | Describes a conflict, as above. |
| `grammar.unused_rules()` | Lists the rules that no sentence can use. |

In the program above, `sums.explain(sums.conflicts()[0])` returns this, where the dot marks how far the parser has read:

    example: number plus number • plus
    read as: sum plus sum • plus
      shift   sum -> sum • plus sum
      reduce  sum -> sum plus sum •
    precedence says to reduce sum -> sum plus sum •

## Parsing

| Call | What it does |
|-|-|
| `parser.parse(tokens, kind_of, action)` | Returns your value for the input. It fails with your action's failure, or with a `SyntaxError` that says where it is and which kinds could have come. On a syntax error, no action runs. |
| `parser.check(tokens, kind_of)` | Runs no actions, and fails with the same `SyntaxError`. |
| `parser.accepts(tokens, kind_of)` | Says whether the tokens parse. |
| `parser.state_count()`, `parser.table_bytes()` | Say how large the parser's tables are. |

`kind_of` gives each token's kind. Your action is called with the label and the children of each rule that's matched, and the children are numbered like the rule's symbols. `token(i)` reads a child that's a token, and `value(i)` moves out the result for one that's a name, which can be done once. Asking for the wrong one panics. Children also have `size` and `is_token(i)`, and `start` and `end` give the tokens that the rule covers.

## Repair

`parser.repair(tokens, kind_of, invent, budget, policy)` returns `tokens` that parse, the `edits` that made them, and the `errors` that those fixed. You can leave out the budget and the policy. Valid input comes back as it was.

An edit inserts or deletes one token, and its index is into your input. `invent(kind, at)` makes each token that's inserted. If it makes one of another kind, `repair` panics, even if the result would parse. A fix is the edits that get the parser past one error. Each of the `errors` has `at`, the index of the token where the parser was stuck, the `edits` of its fix, and their total `cost`.

If repair can't get past an error, it fails with `NotRepaired`, which has that error's `at`, the `errors` that were fixed before it, and an `obstacle`. That's `:out_of_edits` or `:out_of_steps` if the budget ran out, or `:dead_end` if it found no way to finish the input.

### The budget

A `Budget` limits one call of `repair`. Some of its limits are in steps, and a step is about one lookup in the parser's tables.

| Field | Default | What it limits |
|-|-|-|
| `max_edits` | 100 | The edits in the whole input. |
| `max_steps` | 10,000,000 | The steps for the whole input. It isn't a limit on time, since some work costs no steps. |
| `exhaustive_steps` | 100,000 | The steps that one search for the best fix may take. With fewer, repair is faster, but its fixes may be worse. |

### The policy

A policy says which fixes you prefer. Make one with `Policy(…)`, and give just the parts that you want, by label. It can price or forbid edits of any kind, even one that the rules never mention.

| Part | What it says |
|-|-|
| `insert_costs`, `delete_costs` | What it costs to insert or delete a token of each kind that's listed. |
| `usual_cost` | What any other edit costs. It's 1 unless you change it. |
| `never_insert`, `never_delete` | Which kinds may not be inserted or deleted. |
| `look_back` | How many tokens before the stuck one a fix may begin. It's 0 unless you change it. A fix never begins before the end of the previous one. |

Making a policy fails with `InvalidCost` unless every cost is from 1 to 1,000. `Policy.plain()` sets nothing, and is the default. `policy.cost_to_insert(kind)` and `policy.cost_to_delete(kind)` say what an edit costs, or return none if it's forbidden.

### How a fix is chosen

A fix has worked once the parser is past the error and can read three more of your tokens, or your last token. Its rank is its cost, plus the usual cost if the parser is stuck again within 50 tokens of the error. The lower rank is the better. Errors are fixed one at a time from the left, so the total needn't be the cheapest.

1. **The exhaustive search** tries every combination of edits that fits `max_edits`, cheapest first. It has `exhaustive_steps` for fixes that begin at the stuck token, and as many again for looking back. If it finishes, it has found the best fix.
2. **Equal prices** are tried next if that search was cut short and your costs differ, since it may have spent its steps on cheap edits that lead nowhere. The error is also fixed as if every allowed edit cost the same, which can take as many steps again.
3. **The fallback** is used if a search was cut short with no fix at the stuck token. It finds an ending, which is a list of tokens that the parser would accept as the rest of the input, such as a closer for each open bracket. It inserts as much of the cheapest allowed ending as it needs, and skips tokens, until the parser can read on.
4. **Dropping tokens** is the fallback's way of looking back, for where nothing works from the stuck token or all that works is very dear. It first deletes some of the tokens that it may look back over. Those can be any of the last eight, with at most two kept in a row, or all of them from some token up to the stuck one.

Of all the fixes that these find, the one with the best rank at your prices is made. NOTES.md has the finer rules, such as how ties are broken and what each step pays for.

## Soft keywords

A soft keyword is a keyword that can also be read as another kind, such as a name. With one, you can add a keyword to your language without breaking input that already uses the word. List it with the kind that it may stand for:

```stet
import local/lrparse { Grammar, Rule, SoftKeyword }

type Kind = select | order | by | id

const queries = Grammar<Kind, Int> {
  start: "query",
  rules: [
    Rule("query", [:token(:select), :token(:id)], 0),
    Rule("query", [:token(:select), :token(:id), :token(:order), :token(:by), :token(:id)], 1),
  ],
  soft_keywords: [SoftKeyword(:order, stands_for: :id), SoftKeyword(:by, stands_for: :id)],
}

fn main() {
  // The first `order` and the last `by` are names.
  tokens: List<Kind> = [:select, :order, :order, :by, :by]
  Console.print("{queries.compile().accepts(tokens, kind => kind)}")  // true
}
```

- Where a soft keyword would be a syntax error and its kind wouldn't, it's read as that kind, with that kind's precedence. Wherever the keyword itself can come next, it's the keyword, even if that leads to an error later. The rules needn't mention it.
- Actions get your own tokens. A `SyntaxError` has the token's own kind as `found`, and expects a soft keyword only where it would be read as itself.
- Repair reads your tokens in the same way. Deleting a soft keyword is priced or forbidden by its own kind, and one is inserted only where it's read as itself.
- Conflicts and their examples are those of the rules as written.
- It's a `GrammarError` to list a keyword twice (`:soft_twice`), or to have one stand for any soft keyword (`:stands_for_soft`).

## Speed and its limits

The query language in tests/queries.stet has 1,382 rules, and test/scale.stet times it. On one core it compiles in about 0.1 s, to 3,593 states in 151 KB. It parses about 19 million tokens a second, and repairs a thousand typos in a quarter of a second, or about twice that if it looks back five tokens.

**Compiling can take exponential time and memory,** and the grammar needn't be contrived. It happens with COBOL-style statements, where each verb has optional clauses that hold statements, and its own optional end word. There, 8 verbs took 38 ms, and 12 took 1 s. A contrived grammar's parser can also take exponential time over one token, whatever repair's budget. So build and run a grammar that you don't trust in `tasks.isolated`, with limits.

For a given grammar, parsing takes time in proportion to the input's length. So does repair, for a given policy and `exhaustive_steps`, however your lists recurse and however deeply the input nests. But repair can still be slow in these ways:
- **Many levels of precedence.** The time to find an ending grows steeply with the grammar's levels of precedence, whatever the budget. Closing 100 brackets, each with an operator, took 2 ms with 20 levels and 1.5 s with 300.
- **Varied junk after deep nesting.** Junk is a run of tokens that has to be skipped. To skip it, the fallback may try each different run of up to three kinds in it after each closer that it could insert. The grammar limits how many such runs there are, but until the junk begins to repeat them, the time can grow with the depth times the junk's length. In the query language, 32,000 open brackets and as much junk of 400 kinds take about a second. Junk whose first two tokens can often be read takes longer. Steps count this work.
- **Steep prices.** Ruling out a cheaper fix can take as many tries as the cheapest edit fits into the fix's cost, which is up to 1,000 for each of its edits.
- **The exhaustive search** can take all of `exhaustive_steps` at every error, or four times that with prices and looking back. With no limit on those steps, it's exponential in the edits that a fix needs.

## What's proved

A proof holds for every input, where a test only tries some. These proofs are about calls that return, so they don't rule out a panic or say how long a call takes. Those of generic code are for the types and closures that this package's demo and scripts use.

**The language**
- `accepts` is true, and `check` succeeds, exactly when a textbook LR parser with the same tables would accept the input, once its soft keywords are read. `parse` fails on any other input.
- That `compile` builds the right tables for your grammar is only tested, by two audits. An audit (audits.stet) compares finished tables with their grammar, and is itself proved. A parser that passes the first accepts only input that's read as a sentence of its grammar. One that passes the second accepts every sentence, of any length.
- The tests run the first audit on random grammars and on those in test/scale.stet, and the second on the ones that have no conflicts. `compile` runs neither, since an audit takes longer than a build, and other packages can't call them.

**Soft keywords**
- A token is read as another kind exactly where it's one of the parser's soft keywords and would be a syntax error as itself. That's proved of `accepts`, `check` and the check that `parse` begins with.
- Input that the tables accept with no soft keywords is still accepted, and each token is read as itself.
- Checking a list of soft keywords fails exactly if it has a keyword twice, or one that stands for a soft keyword. Otherwise it keeps just the pairs that you listed.
- The rest is only tested: that `compile` checks your list and gives those pairs to the parser, that actions get your own tokens, that one more soft keyword changes no tree of input that parsed, and how repair's search reads and inserts soft keywords.

**Making the tables small**
- Merging states changes no decision that a state makes, and each move still leads to the same state, or to the one that it was merged into.
- Packing the tables changes nothing that a state does on a token or after a rule. Where it has nothing to do, the tables reject.
- The rest is only tested: that states are split wherever LR(1) needs it, that each has the right actions before it's packed, that these steps together change no conflict and no parse, and that the tables come out small.

**Precedence**
- A conflict is settled exactly when it has a shift, everything in it has a level of precedence, and at most one rule wins. The tighter of a token and a rule wins, and associativity breaks a tie.
- Unless it's asked for yacc's defaults, `compile` fails if it finds a conflict that isn't settled. It never fails with `Conflicts` if all are settled, or if it's asked for those defaults.
- What precedence decides is written into the tables, provided that no state lists a token twice among its conflicts.
- Reading the levels from your grammar, finding the conflicts and filling in a `Conflict` are only tested.

**Repair**
- If `accepts` is true, `repair` succeeds whatever its budget and policy, with the same tokens, no edits and no errors.
- Between errors, repair reads on to the end of the input exactly when the textbook parser would, from the stack that repair has then. That's so with soft keywords, and whether or not it may look back. That going back and making a fix's edits leave it with the right stack is only tested.
- What it returns is your input with exactly the edits that it reports. The other tokens are yours, in their order. Its errors list those same edits, in order.
- Making a policy fails exactly when a cost is out of range. It forbids exactly the edits that you listed. Each other edit has a cost that you gave it, or the usual one if you gave none.
- Each error's cost is the sum of its edits' costs under your policy, in a failure too.
- All the errors in an input share one `max_steps`, and no more steps than that are ever counted. At each error, the exhaustive search is allowed `exhaustive_steps`, or half of what's left if that's less. Looking back is allowed the same, of the steps that remain, and so is each of them again at equal prices.
- While a fix is tried, each token that's read counts as a step, and so does each state that's copied to try one. So does each reduction, unless a token goes far down the stack. The other steps, such as those for listing an ending's tokens or for deciding how to read a soft keyword, are only tested, as is that each search stops at its allowance.
- It isn't proved that repair ever finds a fix for broken input. Its steps don't count reading the input, going far down the stack or finding an ending, so `max_steps` isn't a limit on time.

## What's checked on every call

`repair` tests its own answer, and would panic if it broke one of these rules. What it returns is accepted, has at most `max_edits` edits, and has the kind of token that each insertion names. No edit that it reports, even in a failure, is forbidden, or further before its error's `at` than `look_back`. Likewise, `compile` checks that it only merges states that are at the same points in the same rules.

## What's only tested

These are tested by examples, and on random grammars of up to eight names and twelve kinds:
- Conflicts, and how each is settled, are those of a textbook canonical LR(1) parser. So is each state's action on each token that can come there, with and without precedence. A token that can't is rejected at once, unless the same items reduce on it in another context.
- `parse` gives that parser's trees, error positions and expected kinds, with and without soft keywords, and runs no action if there's a syntax error.
- Each example leads to its conflict, and is a shortest one.
- Repair chooses the same fix as a list of every fix of up to three edits would, under random policies and soft keywords. If a grammar has sentences and no conflicts, and no edit is forbidden, a large enough budget repairs any input.
- Each error's `at` is where the parser was stuck, a failure lists every error before it, and no fix begins before the previous one ends.
- Unless `max_steps` runs short, looking back never gives an error a fix of worse rank. Nor do your prices give it a fix whose rank, at those prices, is worse than that of the fix it would get at equal ones.
- The fallback's ending is the cheapest that's allowed, however the conflicts were settled. If no edit is forbidden, a dead end is reported only where no tokens could finish what has been read. Both are compared with a list of every short ending.
- An error is fixed if dropping tokens that may be looked back over, and closing what's open, fits the policy and the budget. That's any of the last eight tokens with at most two kept in a row, or all of them from some token on.
- Making a long list before an error longer changes no fix, and a policy that sets nothing changes no answer.
- A grammar whose parser could loop forever is refused, and unused rules are found.

Linear time is only timed. test/linear.stet fails if a token takes over six times as long in a long or deep input as in a short one, up to a million tokens. test/lookback.stet does the same for repairs that look back, with up to 10,000 errors, and test/keywords.stet for a right-recursive list of a million soft keywords. test/growth.stet fails if a token takes over five times as long to repair in an input that's 16 times as long. It has left- and right-recursive lists, blocks that are left open, runs of junk, dangling operators and 100 drawn inputs, under several policies.

## How it works

`compile` builds the grammar's LR(0) states, which ignore the next token, and splits them by only those next tokens that can affect a conflict. After applying precedence, it merges back the states that decide alike. So the parser behaves as the textbook's canonical LR(1) parser would, but usually has as few states as yacc's LALR(1) method gives.

| Where | What's there |
|-|-|
| The top folder | The calls that you make, which turn your kinds into numbers and back. |
| engine/ | The code that builds tables and parses with them. |
| engine/repair/ | Repair. Start with mending.stet, which says how the files fit together. |
| tests/ | The tests, their helpers, and the slow models that they compare the package with. |
| test/ | The scripts that time large inputs. |
