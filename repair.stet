// Repairing input by inserting and deleting tokens.

part of lrparse

// The limits on one repair: `max_edits`, `max_steps` and `exhaustive_steps`.
pub type Budget = mending.Budget

// What each edit costs, which are forbidden, and how far before an error its fix may begin. Making
// one fails with `InvalidCost` unless every cost is from 1 to 1,000.
pub type Policy<Kind: Key + Copy + Owned> = policies.Policy<Kind>
pub type InvalidCost = policies.InvalidCost
pub type Cost = prices.Cost

// Indexes are into the original tokens. An insertion goes before the token at its index, which is
// the number of tokens if it goes at the end.
pub type Edit<Kind> = insert(Size, Kind) | delete(Size)

// A syntax error and its fix. `at` is the index of the token where the parser was stuck, or the
// number of tokens, and `cost` is the sum of the edits' costs.
pub data FixedError<Kind> { at: Size, edits: List<Edit<Kind>>, cost: Int }

// `tokens` is the input after `edits`, which are in order from left to right. `errors` has the same
// edits, each under the error that it fixed.
pub data Repaired<Kind, Token> {
  tokens: List<Token>,
  edits: List<Edit<Kind>>,
  errors: List<FixedError<Kind>>,
}

// Why repair stopped: `:out_of_edits`, `:out_of_steps`, or `:dead_end` if it found no way to finish
// the input that it had read.
pub type Obstacle = meter.Obstacle

// `at` is the index of the token that repair couldn't get past, or the number of tokens. `errors`
// are those that it had fixed by then.
pub data NotRepaired<Kind> { at: Size, obstacle: Obstacle, errors: List<FixedError<Kind>> = [] }

NotRepaired<Kind> is Shown {
  fn text(self) -> Text {
    why = match @obstacle {
      :out_of_edits => "no fix was found within max_edits"
      :out_of_steps => "the search used up max_steps"
      :dead_end => "no way was found to finish the input"
    }

    "can't repair the syntax error at token {@at}: {why}"
  }
}

// Returns tokens that parse, and the edits that made them from these. At each syntax error, it
// looks for the cheapest insertions and deletions that the policy allows and that let the parser go
// on. Each error is fixed in turn, so the total needn't be the cheapest.
//
// `invent(kind, at)` makes each inserted token, and so chooses its value. It's only called for the
// edits that are returned, and it's a panic if it makes a token of another kind.
pub fn Parser.repair<Kind: Key + Copy + Owned, Label, Token: Copy>(
  self,
  tokens: [Token],
  kind_of: pure fn(Token) -> Kind,
  invent: fn(take Kind, Int) -> Token,
  budget: Budget = Budget {},
  policy: Policy<Kind> = Policy.plain(),
) -> Repaired<Kind, Token> fails NotRepaired<Kind> {
  claim if succeeds { @accepts(result.tokens, kind_of) }
  claim if succeeds { result.edits.size <= budget.max_edits }
  claim if @accepts(tokens, kind_of) {
    succeeds
      and result.edits.size == 0
      and result.errors.size == 0
      and identical(result.tokens, tokens)
  }

  // The tokens are the input with exactly these edits. The rest are the caller's own, in order.
  claim if succeeds { is_edited(result.tokens, tokens, result.edits, kind_of) }

  claim if succeeds { result.edits == result.errors.flat_map(error => error.edits) }

  // Each error's fix keeps to the policy, and has the cost that it reports, even in a failure.
  claim if succeeds {
    every error in result.errors { keeps_to(policy, error, tokens, kind_of) }
  }

  claim if fails NotRepaired { errors, .. } {
    every error in errors { keeps_to(policy, error, tokens, kind_of) }
  }

  // No token that the caller protected is lost, and none that they ruled out is made up.
  claim if succeeds {
    every change in result.edits {
      match change {
        :insert(_, kind) => policy.cost_to_insert(kind) is not none
        :delete(at) => at < tokens.size and policy.cost_to_delete(kind_of(tokens[at])) is not none
      }
    }
  }

  // There's one search, and it gets the caller's own budget, and may look back as far as they said.
  claim mending.find_edits.calls.size <= 1
  claim before mending.find_edits(_, _, _, _, look_back, given) {
    given == budget and look_back == policy.look_back
  }

  if @accepts(tokens, kind_of) { return Repaired { tokens, edits: [], errors: [] } }

  costs = @price_edits(tokens, kind_of, policy)
  input = @encode(tokens, kind_of)
  found = mending.find_edits(@tables, @blueprint, input, costs, policy.look_back, budget) catch e {
    fail NotRepaired {
      at: e.at,
      obstacle: e.obstacle,
      errors: e.mended.map(error => @report(error, tokens, kind_of, policy)),
    }
  }

  errors = found.map(error => @report(error, tokens, kind_of, policy))
  edits = errors.flat_map(error => error.edits)
  proof counts_agree(found, errors)
  edited = apply_edits(tokens, edits, kind_of, invent)
  if not @accepts(edited, kind_of) { panic("the edits were found by parsing their result") }
  Repaired { tokens: edited, edits, errors }
}

fn Parser.price_edits<Kind: Key + Copy + Owned, Label, Token>(
  self,
  tokens: [Token],
  kind_of: pure fn(Token) -> Kind,
  policy: Policy<Kind>,
) -> Prices {
  var insertions = List<Cost?>.filled(@tables.token_count, policy.usual_cost)
  for kind, token in @alphabet.tokens { insertions[token] = policy.cost_to_insert(kind) }

  if not policy.lists_deletions() { return Prices(policy.usual_cost, insertions, []) }
  Prices(policy.usual_cost, insertions, tokens.map(token => policy.cost_to_delete(kind_of(token))))
}

fn Parser.report<Kind: Key + Copy + Owned, Label, Token>(
  self,
  error: mending.Mended,
  tokens: [Token],
  kind_of: pure fn(Token) -> Kind,
  policy: Policy<Kind>,
) -> FixedError<Kind> {
  claim result.at == error.at and result.edits.size == error.edits.size
  claim keeps_to(policy, result, tokens, kind_of)

  if error.edits.any(change => change.at < error.at - policy.look_back) {
    panic("the tape goes back no further than the policy allows")
  }

  edits = error.edits.map(change => match change.inserted {
    some(token) => Edit<Kind>.insert(change.at, @alphabet.kind(token))
    none => :delete(change.at)
  })

  var cost = 0
  for change in edits {
    price = match change {
      :insert(_, kind) => policy.cost_to_insert(kind)
      :delete(at) => policy.cost_to_delete(kind_of(tokens[at]))
    }

    cost += price else panic("the search makes no edit that's forbidden")
  }

  FixedError { at: error.at, edits, cost }
}

proof fn counts_agree<Kind>(found: [mending.Mended], errors: [FixedError<Kind>]) {
  require found.size == errors.size
  require every at in 0..found.size { found[at].edits.size == errors[at].edits.size }

  claim errors.flat_map(error => error.edits).size == found.sum(error => error.edits.size)

  if found.size > 0 {
    counts_agree(found[..found.size - 1], errors[..errors.size - 1])
  }
}

spec fn keeps_to<Kind: Key + Copy + Owned, Token>(
  policy: Policy<Kind>,
  error: FixedError<Kind>,
  tokens: [Token],
  kind_of: pure fn(Token) -> Kind,
) -> Bool {
  error.cost == error.edits.sum(change => cost_of(policy, change, tokens, kind_of))
    and every change in error.edits {
      cost_of(policy, change, tokens, kind_of) > 0 and match change {
        :insert(at, _) | :delete(at) => at >= error.at - policy.look_back
      }
    }
}

// This is 0 for an edit that's forbidden or impossible.
spec fn cost_of<Kind: Key + Copy + Owned, Token>(
  policy: Policy<Kind>,
  change: Edit<Kind>,
  tokens: [Token],
  kind_of: pure fn(Token) -> Kind,
) -> Int {
  match change {
    :insert(_, kind) => policy.cost_to_insert(kind) else 0
    :delete(at) => if at < tokens.size {
      policy.cost_to_delete(kind_of(tokens[at])) else 0
    } else {
      0
    }
  }
}

spec fn is_edited<Kind: Equal, Token>(
  edited: [Token],
  tokens: [Token],
  edits: [Edit<Kind>],
  kind_of: pure fn(Token) -> Kind,
) -> Bool {
  parts = pieces(edits, tokens.size) else return false
  edited.size == parts.size and every at in 0..parts.size {
    match parts[at] {
      :kept(index) => 0 <= index < tokens.size and identical(edited[at], tokens[index])
      :inserted(kind) => kind_of(edited[at]) == kind
    }
  }
}

// A token of a repaired input: the original one at this index, or a new one of this kind.
spec type Piece<Kind> = kept(Int) | inserted(Kind)

// What these edits make of the first `size` tokens, or none if they're out of order or past the
// end.
spec fn pieces<Kind>(edits: [Edit<Kind>], size: Int) -> [Piece<Kind>]? {
  last = edits.last() else return kept(0, size)
  earlier = edits[..edits.size - 1]
  match last {
    :insert(at, kind) => if at <= size and pieces(earlier, at) is some(before) {
      some(before + [Piece<Kind>.inserted(kind)] + kept(at, size))
    } else {
      none
    }
    :delete(at) => if at < size and pieces(earlier, at) is some(before) {
      some(before + kept(at + 1, size))
    } else {
      none
    }
  }
}

spec fn kept<Kind>(start: Int, end: Int) -> [Piece<Kind>] {
  range_list(start, end).map(index => Piece<Kind>.kept(index))
}

fn apply_edits<Kind: Equal + Copy + Owned, Token: Copy>(
  tokens: [Token],
  edits: [Edit<Kind>],
  kind_of: pure fn(Token) -> Kind,
  invent: fn(take Kind, Int) -> Token,
) -> List<Token> {
  from tokens, invent

  claim is_edited(result, tokens, edits, kind_of)

  var edited = List<Token>(), done = 0
  spec var parts = kept<Kind>(0, 0)
  for count, change in edits {
    invariant 0 <= done and pieces(edits[..count], done) == some(parts)
    invariant edited.size == parts.size and every at in 0..parts.size {
      match parts[at] {
        :kept(index) => 0 <= index < tokens.size and identical(edited[at], tokens[index])
        :inserted(kind) => kind_of(edited[at]) == kind
      }
    }

    match change {
      :insert(at, kind) => {
        token = invent(kind, at)
        if kind_of(token) != kind {
          panic("`invent` has to make a token of the kind that it's given")
        }

        edited.extend(tokens[done..at])
        edited.push(token)
        proof keeps_the_rest(edits[..count], done, at)
        spec parts = parts + kept<Kind>(done, at) + [Piece<Kind>.inserted(kind)]
        done = at
      }
      :delete(at) => {
        edited.extend(tokens[done..at])
        spec parts = parts + kept<Kind>(done, at)
        done = at + 1
      }
    }
  }

  edited.extend(tokens[done..])
  proof keeps_the_rest(edits, done, tokens.size)
  edited
}

proof fn keeps_the_rest<Kind>(edits: [Edit<Kind>], done: Int, size: Int) {
  require 0 <= done <= size

  claim if pieces(edits, done) is some(parts) {
    pieces(edits, size) == some(parts + kept<Kind>(done, size))
  }
}
