# Notes

## Open questions
- Which tokens must the fallback be able to drop? The ticket says those that it may look back over. Trying every choice of them is exponential in `look_back`, so it tries any of the last eight, with at most two kept in a row, and otherwise only an unbroken run up to the stuck token.

## What must always hold
1. If my grammar has no conflicts, the parser accepts all of its sentences, and nothing that isn't one once its soft keywords are read, in linear time.
2. Compact tables report the same conflicts, and give the same trees and errors, as full LR(1) tables would.
3. Precedence groups operators as I declared, and never settles a conflict that I didn't rank.
4. By the rules as written, each conflict's example really leads to that conflict.
5. Under any policy, repair leaves valid input alone, and keeps to its budget.
6. What repair returns parses, and differs from my input by exactly the edits that it reports.
7. No grammar gives a parser that loops forever.
8. Repair never makes an edit that my policy forbids, whatever the budget.
9. No fix begins further before its error than I allowed, or before the end of the previous fix.
10. Unless steps run short, looking back never gives an error a worse-ranked fix.
11. The errors that repair lists have exactly its edits, in order, each with the sum of their costs.
12. A policy that sets nothing gives the same edits and failures as no policy, under every budget.
13. For a given policy, repair takes time that's linear in the input, however my lists recurse and however deeply the input nests.
14. Input that parsed before I made a keyword soft still parses, to the same tree.
15. A token is read as another kind only if I listed it, and only where it would have been a syntax error.
16. A grammar with no soft keywords gives the answers that it gave before there were any.
17. If I forbid nothing, repair never calls input a dead end when more tokens could finish what it has read.
18. Unless steps run short, pricing edits never gives an error a fix that ranks worse, at my prices, than the one that equal prices would give it.

## Other rules
- A name that no rule has is a `GrammarError`. So is a token or a label that the rules use and two levels list. One that the rules don't use is ignored.
- Rules that can't be reached or finished are left out, and cause no conflicts. If that's all of them, the parser rejects everything.
- A grammar in which a name can derive itself, or is left recursive behind an empty name, fails with `EndlessRule` once its conflicts are settled, even if that choice wouldn't have looped. Its conflicts can still be listed.
- The same choices on the same token are one conflict, however many states have them.
- Conflicts describe the rules as written. One is reported, and stops the build, even if precedence would turn away every input that leads to it.
- Precedence never chooses between two reductions. With a shift and several reductions, each rule is compared with the token, and the conflict is settled if all are ranked and at most one rule wins.
- A conflict whose shortest example has more than `max_example_size` tokens, a million by default, fails with `ExampleTooLong`.
- A kind that the rules never mention is an ordinary syntax error, unless it's a soft keyword. Repair deletes it, unless the policy forbids that.
- The list of soft keywords is checked whole, even those that the rules never mention, and by every call that can fail with a `GrammarError`. One may stand for a kind that the rules never mention, which changes nothing.
- An error that precedence makes, at a nonassociative level, is a syntax error like any other. So a soft keyword stands for its kind there.
- A fix can change how the soft keywords after it are read. That isn't an edit, and costs nothing.
- A fix has worked once three more tokens, or the last token, can be read, counting from its end or from the stuck token, whichever is later. One that runs into another error within 50 tokens of the stuck one ranks as dearer by the usual cost, which isn't part of the cost that's reported. Ties go to the fix that gets furthest, and then to the one that looks back least. Then the first edit that differs decides: an insertion beats a deletion, then the earlier place wins, and then the kind that the rules mention first.
- A fix's edits are at most two tokens apart, even if it looks back. One that has worked is only added to by inserting at its end, so repair never deletes more just to avoid a later error.
- If a policy gives one edit two costs, the last counts, though both have to be in range. An edit that has a cost and is forbidden too is forbidden.
- At each error, the exhaustive search at the stuck token gets at most half of the steps that are left, and looking back at most half of the rest. Each has its own allowance of `exhaustive_steps`, so with none, only the fallback looks back. Each finishes the fix that it's trying, so it can pass `exhaustive_steps` by that much, but never `max_steps`.
- Cheaper fixes are tried first, and then nearer ones. So an edit that's much dearer than the others, or a very long look back, can use up `exhaustive_steps` before the best fix is tried. If either search is cut short and the prices differ, both are run again at equal prices, with the same allowances of the steps that remain. The fix that ranks best at my prices wins, and a tie goes to the one that was found at them.
- The fallback begins at the stuck token. It tries the cheapest ending and the shortest, and none in between. Both are endings that the parser accepts, however its conflicts were settled. If there's none, it's a dead end. If every ending has a token that may not be inserted, it can still insert what comes before that, and skip tokens. Each ending gives its cheapest fix that has worked, whether or not another error follows, and the best-ranked of those is taken.
- If no search found a fix, the fallback can first drop tokens that it may look back over: any of the last eight, or all from some token up to the stuck one. It does so where nothing works from the stuck token, or where that saves over 100 times the usual cost. What it then inserts goes at the stuck token.
- If looking back finds no fix either, the reason for failing is the one at the stuck token, unless the steps run out while tokens are being dropped.
- Looking back costs a step for each beginning, and then whatever is tried there.
- Finding an ending costs no steps, however deep the input is. Spelling as much of it as is tried costs about two steps for each token, and each token that the fallback skips costs three.
- Trying a token costs a step for each reduction, until eight of them have gone down into what was read before the fix. The rest are free, so a long right-recursive list costs no more than one of eight items. A soft keyword that's read while a fix is tried counts as a try of its own kind, even if it then stands for another.
- If `invent` returns a token of another kind, `repair` panics, even if the result would parse.
