# lrparse

Turns grammars, given as values, into compact LR(1) parsers. SPEC.md says what it's for.
