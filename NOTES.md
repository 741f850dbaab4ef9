# Notes

README.md explains the words that are used here, such as fix, rank, ending and fallback.

## Open questions
There are none.

## What must always hold
1. If my grammar has no conflicts, the parser accepts all of its sentences, and nothing that isn't one once its soft keywords are read, in linear time.
2. Compact tables report the same conflicts, and give the same trees and errors, as full LR(1) tables would.
3. Precedence groups operators as I declared, and never settles a conflict that I didn't rank.
4. By the rules as written, each conflict's example really leads to that conflict.
5. No grammar gives a parser that loops forever.
6. A token is read as another kind only if I listed it, and only where it would have been a syntax error. So input that parsed before I made a keyword soft still parses, to the same tree.
7. Under any policy, repair leaves valid input alone, and keeps to its budget.
8. Under any budget, repair keeps to my policy. It makes no edit that I forbade, and no fix begins further before its error than I allowed, or before the end of the previous fix. A policy that sets nothing is the same as none.
9. What repair returns parses, and differs from my input by exactly the edits that it reports. The errors that it lists have exactly those edits, in order, each with the sum of their costs.
10. Unless steps run short, neither looking back nor pricing edits gives an error a fix that ranks worse, at my prices, than the one that it would get without.
11. If I forbid nothing, repair never calls input a dead end when more tokens could finish what it has read.
12. For a given policy, repair takes time that's linear in the input, however my lists recurse and however deeply the input nests.

## Other rules

### Grammars
- A name that no rule has is a `GrammarError`. So is a token or a label that the rules use and two levels list. One that the rules don't use is ignored.
- Rules that can't be reached or finished are left out, and cause no conflicts. If that's all of them, the parser rejects everything.
- A grammar in which a name can derive itself, or is left recursive behind an empty name, fails with `EndlessRule` once its conflicts are settled, even if that choice wouldn't have looped. Its conflicts can still be listed.
- The same choices on the same token are one conflict, however many states have them. It's reported, and stops the build, even if precedence would turn away every input that leads to it.
- Precedence never chooses between two reductions. With a shift and several reductions, each rule is compared with the token.
- A conflict whose shortest example has more than `max_example_size` tokens, a million by default, fails with `ExampleTooLong`.
- A kind that the rules never mention is an ordinary syntax error, unless it's a soft keyword. Repair deletes it, unless the policy forbids that.

### Soft keywords
- The list is checked whole, even the keywords that the rules never mention, and by every call that can fail with a `GrammarError`. One may stand for a kind that the rules never mention, which changes nothing.
- An error that precedence makes, at a nonassociative level, is a syntax error like any other. So a soft keyword stands for its kind there.
- A fix can change how the soft keywords after it are read. That isn't an edit, and costs nothing.

### Fixes
- If a policy gives one edit two costs, the last counts, though both have to be in range. An edit that has a cost and is forbidden too is forbidden.
- The three tokens that show that a fix has worked are counted from its end or from the stuck token, whichever is later.
- A fix's edits are at most two tokens apart, even if it looks back. One that has worked is only added to by inserting at its end, so repair never deletes more just to avoid a later error.
- Of fixes that rank alike, the one that gets furthest wins, then the one that looks back least, and then one that was found at my prices. Within a search, the first edit that differs then decides: an insertion beats a deletion, then the earlier place wins, and then the kind that the rules mention first.
- The fallback tries the cheapest ending and the shortest, and none in between. Each gives its cheapest fix that has worked, whether or not another error follows, and the best-ranked of those is taken. If every ending has a token that may not be inserted, it can still insert what comes before that, and skip tokens. If there's no ending, the input is a dead end at that error.
- The fallback drops tokens only if no search found a fix, and only where nothing works from the stuck token or dropping saves over 100 times the usual cost. What it then inserts goes at the stuck token.
- If looking back finds no fix either, the reason for failing is the one at the stuck token, unless the steps run out while tokens are being dropped.

### Steps
- At each error, the search at the stuck token gets at most half of the steps that are left, and looking back at most half of the rest. A repeat at equal prices gets the same shares of what then remains. Each search tries cheaper fixes first and then nearer ones, and finishes the one that it's trying, so it can pass `exhaustive_steps` by that much, but never `max_steps`.
- Trying a token costs a step for each reduction, until eight of them have gone down into what was read before the fix, so a long right-recursive list costs no more than one of eight items. A soft keyword is first tried as its own kind, at that cost, even if it then stands for another. Looking back costs a step for each beginning. The fallback pays about two steps for each token of an ending that it tries, and three for each token that it skips.
