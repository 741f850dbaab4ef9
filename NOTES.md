# Notes

## Open questions
- What should a conflict that precedence doesn't settle do? For now it stops the build, unless the caller asks for yacc's defaults.
- Should conflicts and their examples ignore precedence? For now they do: they describe the rules as written. So a conflict is reported even if precedence would turn away every input that leads to it, and then still stops the build. And the parser may reject an example though a longer one would get there: `S=Aa S=aabX S=ccccX A=a X=B X=C B=x C=x` with a left-associative `a` gives `aabx`, and not `ccccx`. The alternative is to follow only the moves that precedence allows.
- May repair edit tokens before the one where the parser got stuck? For now it doesn't, so a repair needn't be the smallest possible: `S=axxxb S=cxxxdddd` takes five edits for `axxxdddd`, where two would do.
- Should a grammar be refused if its empty input has a huge tree? For now it isn't, since it may have no conflicts. With `N0` empty and each `N(k+1) = Nk Nk`, one token can take 2^k reductions: seconds at k = 28, and years at 60. That's linear in the input, and `max_steps` doesn't bound it, since reading valid input is free. The alternative is a limit in `compile`, like `max_example_size`.

## What must always hold
1. If my grammar has no conflicts, the parser accepts all of its sentences and nothing else, in linear time.
2. Compact tables report the same conflicts, and give the same trees and errors, as full LR(1) tables would.
3. Precedence groups operators as I declared, and never settles a conflict that I didn't rank.
4. By the rules as written, each conflict's example really leads to that conflict.
5. Repair leaves valid input alone, and keeps to its budget.
6. What repair returns parses, and differs from my input by exactly the edits that it reports.
7. No grammar gives a parser that loops forever.

## Other rules
- A name that no rule has is a `GrammarError`. So is a token or a label that the rules use and two levels list. One that the rules don't use is ignored.
- Rules that can't be reached or finished are left out, and cause no conflicts. If that's all of them, the parser rejects everything.
- A grammar in which a name can derive itself, or is left recursive behind an empty name, fails with `EndlessRule` once its conflicts are settled, even if that choice wouldn't have looped. Its conflicts can still be listed.
- The same choices on the same token are one conflict, however many states have them.
- Precedence never chooses between two reductions. With a shift and several reductions, each rule is compared with the token, and the conflict is settled if all are ranked and at most one rule wins.
- A conflict whose shortest example has more than `max_example_size` tokens, a million by default, fails with `ExampleTooLong`.
- A kind that the rules never mention is an ordinary syntax error, and repair deletes it.
- A fix has worked once three more tokens, or the last token, can be read. One that runs into another error within 50 tokens counts as one edit dearer. Ties go to the fix that gets furthest. Then the first edit that differs decides: an insertion beats a deletion, then the earlier place wins, and then the kind that the rules mention first.
- A fix's edits are at most two tokens apart. One that has worked is only added to by inserting at its end, so repair never deletes more just to avoid a later error.
- At each error, the exhaustive search gets at most half of the steps that are left. It finishes the fix that it's trying, so it can pass `exhaustive_steps` by that much, but never `max_steps`.
- Closing what's open costs a step for each symbol of the rules that it goes through, so long rules need more `max_steps`.
- Trying a kind that can end a right-recursive list, here or in another context, costs a step for each of the list's items so far. Other kinds don't.
- If `invent` returns a token of another kind, `repair` panics, even if the result would parse.
