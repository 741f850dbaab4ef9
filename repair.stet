// Repairing input by inserting and deleting tokens.

part of lrparse

// The limits on one repair: `max_edits`, `max_steps` and `exhaustive_steps`.
pub type Budget = mending.Budget

// Indexes are into the original tokens. An insertion goes before the token at its index, which is
// the number of tokens if it goes at the end.
pub type Edit<Kind> = insert(Size, Kind) | delete(Size)

// `tokens` is the input after `edits`, which are in order from left to right.
pub data Repaired<Kind, Token> { tokens: List<Token>, edits: List<Edit<Kind>> }

// Why repair stopped: `:out_of_edits`, `:out_of_steps`, or `:dead_end` if it found no way to finish
// the input that it had read.
pub type Obstacle = meter.Obstacle

// `at` is the index of the token that repair couldn't get past, or the number of tokens.
pub data NotRepaired { at: Size, obstacle: Obstacle }

NotRepaired is Shown {
  fn text(self) -> Text {
    why = match @obstacle {
      :out_of_edits => "no fix was found within max_edits"
      :out_of_steps => "the search used up max_steps"
      :dead_end => "no way was found to finish the input"
    }

    "can't repair the syntax error at token {@at}: {why}"
  }
}

// Returns tokens that parse, and the edits that made them from these. At each syntax error, it
// looks for the fewest insertions and deletions there that let the parser go on.
//
// `invent(kind, at)` makes each inserted token, and so chooses its value. It's only called for the
// edits that are returned, and it's a panic if what it makes doesn't parse in that place.
pub fn Parser.repair<Kind: Key + Copy + Owned, Label, Token: Copy>(
  self,
  tokens: [Token],
  kind_of: pure fn(Token) -> Kind,
  invent: fn(take Kind, Int) -> Token,
  budget: Budget = Budget {},
) -> Repaired<Kind, Token> fails NotRepaired {
  claim if succeeds { @accepts(result.tokens, kind_of) }
  claim if succeeds { result.edits.size <= budget.max_edits }
  claim if @accepts(tokens, kind_of) {
    succeeds and result.edits.size == 0 and identical(result.tokens, tokens)
  }

  if @accepts(tokens, kind_of) { return Repaired { tokens, edits: [] } }

  found = mending.find_edits(@tables, @finisher, @encode(tokens, kind_of), budget) catch e {
    fail NotRepaired { at: e.at, obstacle: e.obstacle }
  }

  edits = found.map(change => match change.inserted {
    some(token) => Edit<Kind>.insert(change.at, @alphabet.kind(token))
    none => :delete(change.at)
  })

  edited = apply_edits(tokens, edits, invent)
  if not @accepts(edited, kind_of) {
    panic("`invent` has to make a token of the kind that it's given")
  }

  Repaired { tokens: edited, edits }
}

fn apply_edits<Kind: Copy + Owned, Token: Copy>(
  tokens: [Token],
  edits: [Edit<Kind>],
  invent: fn(take Kind, Int) -> Token,
) -> List<Token> {
  from tokens, invent

  var edited = List<Token>(), done = 0
  for change in edits {
    match change {
      :insert(at, kind) => {
        edited.extend(tokens[done..at])
        edited.push(invent(kind, at))
        done = at
      }
      :delete(at) => {
        edited.extend(tokens[done..at])
        done = at + 1
      }
    }
  }

  edited.extend(tokens[done..])
  edited
}
