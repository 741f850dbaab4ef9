// Audits of a finished parser, for this package's tests and scripts.

part of lrparse

// If this is true, then the parser accepts nothing but the grammar's sentences, of any length.
internal fn Parser.is_sound<Kind: Key + Copy + Owned, Label: Equal>(
  self,
  grammar: Grammar<Kind, Label>,
) -> Bool fails GrammarError {
  (_, rules) = number(grammar)
  Audit { grammar: rules, tables: @tables, evidence: Evidence(rules, @tables) }.is_sound()
}

// If this is true, then the parser accepts every one of the grammar's sentences.
internal fn Parser.is_complete<Kind: Key + Copy + Owned, Label: Equal>(
  self,
  grammar: Grammar<Kind, Label>,
) -> Bool fails GrammarError {
  (_, rules) = number(grammar)
  Audit { grammar: rules, tables: @tables, evidence: Evidence(rules, @tables) }.is_complete()
}
