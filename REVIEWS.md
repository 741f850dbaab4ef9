# Reviews

Bugs 1 to 5 below have since been fixed, as have the dear deletion, the long right-recursive list and README.md's own policy under "For the owner to decide". The reviews are left as they were written.

## 2027-01-06, of 48a854c

There are two bugs, both in the time that `repair` takes. Each needs a right-recursive list, thousands of errors and a budget above the default. I found no wrong tree, syntax error or conflict, and no panic.

### What I tried
All of it was from a separate program that added the package, built with `stet build`.
- 38,000 random grammars, with precedence and soft keywords, against a canonical LR(1) parser and a list of every fix of up to four edits, both written afresh. Conflicts agreed. So did the trees, spans, syntax errors and repairs of 265,000 inputs, under random policies. What repair returned under short budgets always parsed.
- 12,000 randomly damaged or cut-off queries in test/scale.stet's language, with soft keywords and looking back. The default budget repaired them all, each within 35 ms.
- README.md's examples; optional kinds and results, and tokens that can't be copied; empty input; deep brackets whose closers may not be inserted; 200 operators or optional clauses.
- The same long input with one thing changed: its length, a keyword, or the side that a list recurses on.

### Bugs

**1. With a soft keyword, repair takes quadratic time that its steps don't account for.** `ORDER` and `BY` stand for `id` in:

    script = | q script
    q      = SELECT cols FROM name ; | SELECT cols FROM name ORDER BY name ;
    cols   = name | cols , name
    name   = id | id . id

The input is `SELECT id . id ORDER FROM id ;`, n times, so each query lacks a comma. There's no policy, and the budget is `Budget { max_edits: 1_000_000, max_steps: 1_000_000_000 }`.

Time should be linear in n, by rule 13 of NOTES.md, and `Budget` says that a step is about one table lookup. The edits were right, but the times were:

| n | As above | With `BY` for `ORDER` in the input | With `script = \| script q` |
|-|-|-|-|
| 40,000 | 0.7 s | 0.4 s | 0.4 s |
| 160,000 | 6.7 s | 1.5 s | 1.8 s |
| 640,000 | 126 s | 5.8 s | 6.4 s |

This isn't the cost that NOTES.md gives for a kind that can end a right-recursive list. `ORDER` can't end one, and the least `max_steps` that works is 274 for each query, whether n is 4,000, 16,000 or 64,000.

**2. Repair takes quadratic time on a right-recursive list of statements, if the grammar has blocks.** There are no soft keywords in:

    stmts = | stmt stmts
    stmt  = id = num ; | { stmts } | IF ( id ) { stmts }

The input is 20 of `id = num ;` and then `= num ;`, all n times. There's no policy, and `max_edits` and `max_steps` are `Size.largest()`.

Time should be linear in n, by rule 13, which has no exception. For an n of 2,000, 8,000 and 32,000, it took 0.8 s, 12 s and 198 s to insert each `id`. With `stmts = | stmts stmt` it took 0.03 s, 0.13 s and 0.6 s. NOTES.md does say that trying a kind that can end such a list costs a step for each item, but that line and rule 13 can't both hold.

### For the owner to decide
README.md or NOTES.md names each of these gaps, and each could hurt a user.
- **A dear deletion makes repair throw away good tokens.** Take the JSON grammar of test/lookback.stet, the default budget, and `[ num ? { str : num , str : num } , num ]`. If deleting `?` costs 7, it's replaced by a comma. If it costs 20, repair deletes the whole record too, at cost 29, though the comma would make it 21. It does so even with 20 million `exhaustive_steps`, but finds the comma with `max_edits: 2`. The result doesn't say that the search was cut short.
- **So does a long right-recursive list, under the default budget.** In bug 2's grammar, take 100,000 of `id = num ;`, then `( id ) { id = num ; }`, then 20 more statements. Repair deletes `( id )`, where with left recursion it inserts `IF`. With 100 of `= num ;`, each after 3,000 good statements, it fails with `:out_of_steps` after fixing 81, where with left recursion it fixes them all.
- **A contrived grammar is slow, whatever the budget.** With `a0 = a1 a1`, and so on down to an empty `a30`, repairing the empty input takes 30 s on a budget of no steps. Sixteen kinds of dangling else, in 33 rules, take 8 s to compile, where twelve take 0.2 s. README.md warns of both.

## 2027-01-06, of 894278c

This is a second review of the same code, so bugs 1 and 2 stand. There are three more, all in `repair`. Bug 3 needs only a short query and the default budget. Bugs 4 and 5 need nesting thousands deep and a raised budget. I saw no panic.

### What I tried
All of it was from separate programs that added the package.
- A C grammar of 182 rules, JSON and test/scale.stet's language, on 14,700 inputs with a typo, a gap, a run of junk or no ending, under seven policies.
- 40,000 more under random policies and `exhaustive_steps` down to 0, some with soft keywords. Looking back never gave the first error a worse-ranked fix, and multiplying every cost by 100 changed no edit.
- 400 damaged statements or records, each repeated 500 and 4,000 times in a left-recursive list, to compare the times.
- Compiling 300 levels of operator, 100,000 rules, a rule of 100,000 symbols, and COBOL's statements.
- Actions that return nothing, return borrows, print, parse other input, or fail after 4 million tokens; a constant parser shared by 200 tasks; `stet release` of README.md's first example; and JavaScript and wasm builds. They all worked.

### Bugs

**3. With precedence, repair calls a query that only lacks its ending a dead end.** In test/scale.stet's grammar, write joins as MySQL does, where only a left join needs its `ON`:

    source = relation | source JOIN source | source JOIN source ON expr | source LEFT JOIN source ON expr

Add two left-associative levels at the end, `JOIN LEFT` and then `ON`, which settle every conflict. The input is `SELECT * FROM id LEFT JOIN id JOIN id`, with the default budget and no policy.

Repair should insert five tokens such as `ON id ON id ;`, after which `check` succeeds. README.md says that it falls back on "closing what's open, by the cheapest ending that's allowed", and makes no exception there for precedence. It does insert those five if the second join is a left join too.

It fails at 9 with `:dead_end`, "no way was found to finish the input". It does the same with a `;` after the query, with `look_back: 10`, and with the largest `max_edits` and `max_steps`. A million `exhaustive_steps` find the fix. But with `SELECT * FROM (` in front, even 100 million don't, though adding `ON id ON id ) AS id ;` makes that parse.

For a small case, use the same two levels and input, `exhaustive_steps: 0` and these rules. It's a dead end, though `ON id ON id` finishes it:

    q   = SELECT * FROM src
    src = id | ( q ) | src JOIN src | src JOIN src ON id | src LEFT JOIN src ON id

**4. Repair takes quadratic time when blocks are left open, even with left-recursive lists.** So README.md's advice to write long lists left recursively isn't enough.

    stmts = | stmts stmt
    stmt  = id = num ; | { stmts } | IF ( id ) { stmts }

The input is `{ id = num ; ? id = num ;`, n times. There's no policy, `exhaustive_steps` is 0, and `max_edits` and `max_steps` are `Size.largest()`.

Time should be linear in n, by rule 13. For an n of 2,000, 8,000 and 32,000, it took 0.5 s, 8.8 s and 124 s. With a `}` after each block, 32,000 took 0.06 s. The default `exhaustive_steps` shows it too, if each `?` is a run of 30: then 32,000 took 135 s, against 24 s with the blocks closed.

**5. One error takes quadratic time, if deep input is cut off by a long run of junk.** Take the JSON grammar of test/lookback.stet, and n of `[`, then `num`, then n of `?`. There's no policy, and `max_edits` and `max_steps` are `Size.largest()`.

Time should be linear in n, by rule 13. For an n of 2,000, 8,000 and 32,000, it took 0.4 s, 6.8 s and 141 s to find the 2n edits. The 32,000 brackets alone took 14 ms, and the junk alone 2 ms.

### For the owner to decide
SPEC.md, README.md or NOTES.md allows the first three, but each could hurt a user.
- **README.md's own policy fails a few brackets deep.** With the demo's grammar, `never_insert: [:number]` and `look_back: 1`, five of `(` and then `number *` is repaired, but eight is a `:dead_end`. So is C's `int f ( ) { { p ->`, if `id` may not be inserted. Both are repaired with 5 million `exhaustive_steps`, and the failure doesn't say that a budget was the limit. NOTES.md says that the fallback begins at the stuck token.
- **Looking back can make a repair fail that worked without it.** Take a JSON array of 100 of `num ? ,`, each followed by 40 of `num ,`, and a last `num`. If deleting `?` costs 20, the default budget fixes all 100. Add `look_back: 1`, and it fails with `:out_of_steps` after 55.
- **A grammar needn't be contrived to be exponential.** COBOL's statements have the form `ADD id on not end`, where `on = | SIZE stmts`, `not = | NOT-SIZE stmts` and `end = | END-ADD`. With `IF`, 11 such verbs and `:shift_or_first_rule`, 55 rules took 2.6 s and 680 MB to make 95 states. With 14 verbs, I stopped `compile` at 48 s and 10 GB. README.md warns only of contrived grammars.
- **README.md says that a kind can be any type that's a Map's key,** but `Str` is one, and is refused at build time because it isn't `Owned`. `Text` works.
