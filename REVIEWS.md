# Reviews

## 2027-01-06, of 48a854c

There are two bugs, both in the time that `repair` takes. Each needs a right-recursive list, thousands of errors and a budget above the default. I found no wrong tree, syntax error or conflict, and no panic.

### What I tried
All of it was from a separate program that added the package, built with `stet build`.
- 38,000 random grammars, with precedence and soft keywords, against a canonical LR(1) parser and a list of every fix of up to four edits, both written afresh. Conflicts agreed. So did the trees, spans, syntax errors and repairs of 265,000 inputs, under random policies. What repair returned under short budgets always parsed.
- 12,000 randomly damaged or cut-off queries in test/scale.stet's language, with soft keywords and looking back. The default budget repaired them all, each within 35 ms.
- README.md's examples; optional kinds and results, and tokens that can't be copied; empty input; deep brackets whose closers may not be inserted; 200 operators or optional clauses.
- The same long input with one thing changed: its length, a keyword, or the side that a list recurses on.

### Bugs

**1. With a soft keyword, repair takes quadratic time that its steps don't account for.** `ORDER` and `BY` stand for `id` in:

    script = | q script
    q      = SELECT cols FROM name ; | SELECT cols FROM name ORDER BY name ;
    cols   = name | cols , name
    name   = id | id . id

The input is `SELECT id . id ORDER FROM id ;`, n times, so each query lacks a comma. There's no policy, and the budget is `Budget { max_edits: 1_000_000, max_steps: 1_000_000_000 }`.

Time should be linear in n, by rule 13 of NOTES.md, and `Budget` says that a step is about one table lookup. The edits were right, but the times were:

| n | As above | With `BY` for `ORDER` in the input | With `script = \| script q` |
|-|-|-|-|
| 40,000 | 0.7 s | 0.4 s | 0.4 s |
| 160,000 | 6.7 s | 1.5 s | 1.8 s |
| 640,000 | 126 s | 5.8 s | 6.4 s |

This isn't the cost that NOTES.md gives for a kind that can end a right-recursive list. `ORDER` can't end one, and the least `max_steps` that works is 274 for each query, whether n is 4,000, 16,000 or 64,000.

**2. Repair takes quadratic time on a right-recursive list of statements, if the grammar has blocks.** There are no soft keywords in:

    stmts = | stmt stmts
    stmt  = id = num ; | { stmts } | IF ( id ) { stmts }

The input is 20 of `id = num ;` and then `= num ;`, all n times. There's no policy, and `max_edits` and `max_steps` are `Size.largest()`.

Time should be linear in n, by rule 13, which has no exception. For an n of 2,000, 8,000 and 32,000, it took 0.8 s, 12 s and 198 s to insert each `id`. With `stmts = | stmts stmt` it took 0.03 s, 0.13 s and 0.6 s. NOTES.md does say that trying a kind that can end such a list costs a step for each item, but that line and rule 13 can't both hold.

### For the owner to decide
README.md or NOTES.md names each of these gaps, and each could hurt a user.
- **A dear deletion makes repair throw away good tokens.** Take the JSON grammar of test/lookback.stet, the default budget, and `[ num ? { str : num , str : num } , num ]`. If deleting `?` costs 7, it's replaced by a comma. If it costs 20, repair deletes the whole record too, at cost 29, though the comma would make it 21. It does so even with 20 million `exhaustive_steps`, but finds the comma with `max_edits: 2`. The result doesn't say that the search was cut short.
- **So does a long right-recursive list, under the default budget.** In bug 2's grammar, take 100,000 of `id = num ;`, then `( id ) { id = num ; }`, then 20 more statements. Repair deletes `( id )`, where with left recursion it inserts `IF`. With 100 of `= num ;`, each after 3,000 good statements, it fails with `:out_of_steps` after fixing 81, where with left recursion it fixes them all.
- **A contrived grammar is slow, whatever the budget.** With `a0 = a1 a1`, and so on down to an empty `a30`, repairing the empty input takes 30 s on a budget of no steps. Sixteen kinds of dangling else, in 33 rules, take 8 s to compile, where twelve take 0.2 s. README.md warns of both.
