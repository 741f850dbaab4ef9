# Notes

## Open questions
- What should a conflict that precedence doesn't settle do? For now it stops the build, unless the caller asks for yacc's defaults.
- Should conflicts and their examples ignore precedence? For now they do: they describe the rules as written. So a conflict is reported even if precedence would turn away every input that leads to it.
- May repair edit tokens before the one where the parser got stuck? For now it doesn't, so a repair needn't be the smallest possible.

## What must always hold
1. If my grammar has no conflicts, the parser accepts all of its sentences and nothing else, in linear time.
2. Compact tables report the same conflicts, and give the same trees and errors, as full LR(1) tables would.
3. Precedence groups operators as I declared, and never settles a conflict that I didn't rank.
4. Each conflict's example really leads to that conflict.
5. Repair leaves valid input alone, and keeps to its budget.
6. What repair returns parses, and differs from my input by exactly the edits that it reports.
7. No grammar gives a parser that hangs.
