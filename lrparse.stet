// Turns a grammar, given as a value, into a compact LR(1) parser.

pub module

part grammar, conflicts, parser, actions, repair, audits, proofs/numbering, proofs/keywords

import ./engine/audit { Audit }
import ./engine/cores { Core }
import ./engine/evidence { Evidence }
import ./engine/examples { Routes }
import ./engine/inputs { Input }
import ./engine/loops
import ./engine/machine { Rest }
import ./engine/merging
import ./engine/numbered { Numbered, Production }
import ./engine/precedence { Rank }
import ./engine/recognizer { Recognizer }
import ./engine/repair/fallback/phrases { Blueprint }
import ./engine/repair/mending
import ./engine/repair/meter
import ./engine/repair/prices { Prices }
import ./engine/sentences
import ./engine/states { Automaton }
import ./engine/tables { Overlay, Tables }
import ./policy as policies
