// Turns a grammar, given as a value, into a compact LR(1) parser.

pub module

part grammar, conflicts

import ./engine/cores { Core }
import ./engine/examples { Routes }
import ./engine/numbered { Numbered, Production }
import ./engine/precedence { Rank, Verdict }
import ./engine/states { Automaton }
