// Turns a grammar, given as a value, into a compact LR(1) parser.

pub module

part grammar

import ./engine/numbered { Numbered, Production }
import ./engine/precedence { Rank }
