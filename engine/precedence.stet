// Says how precedence settles a choice between a shift and reductions.

pub type Associativity = left | right | nonassociative

// A token's place in the precedence list. A higher level binds more tightly.
pub data Rank { level: Int, associativity: Associativity }

// What the parser does with a token. A reduction is given by its index among those on offer.
pub type Choice = shift | reduce(Size) | reject

// A choice that isn't settled is only a default: the shift, or else the first reduction, out of
// what precedence hasn't ruled out.
pub data Verdict { choice: Choice, is_settled: Bool }

type Winner = token | rule | neither | unranked

// Chooses among reductions by rules with these levels, and the shift of a token with this rank.
pub fn decide(can_shift: Bool, rank: Rank?, levels: [Int?]) -> Verdict {
  require can_shift or levels.size > 0

  // It picks something that was on offer, and the only such thing is never in doubt.
  claim if result.choice is :reduce(at) { at < levels.size }
  claim if not can_shift { result.choice == :reduce(0) }
  claim if levels.size == 0 { result.choice == :shift }
  claim if Int(can_shift) + levels.size == 1 { result.is_settled }

  // A conflict is settled only if it has a shift, and the user ranked everything in it.
  claim if result.is_settled and Int(can_shift) + levels.size > 1 {
    can_shift and rank is not none and every level in levels { level is not none }
  }

  // The tighter of a ranked token and a ranked rule wins, and associativity breaks a tie.
  claim if can_shift and rank is some(token) and levels.size == 1 and levels[0] is some(level) {
    result.is_settled
      and (result.choice == :shift) == goes_first(token, level)
      and (result.choice == :reject)
        == (token.level == level and token.associativity == :nonassociative)
  }

  // However many rules there are, a settled choice never passes over a tighter one.
  claim if result.is_settled and can_shift and rank is some(token) {
    every at in 0..levels.size {
      if levels[at] is some(level) and level > token.level { result.choice == :reduce(at) }
    }
  }

  claim result.is_settled == settles(can_shift, rank, levels)

  // A settled shift beat every rule, and a settled reduction beat the shift.
  claim if result.is_settled and can_shift and rank is some(token) {
    (result.choice == :shift) == (every level in levels { loses_to(token, level) })
      and every at in 0..levels.size { (result.choice == :reduce(at)) == beats(token, levels[at]) }
  }

  if not can_shift {
    return Verdict { choice: :reduce(0), is_settled: levels.size == 1 }
  }

  winners = levels.map(level => compare(rank, level))
  has_rivals = winners.find(:rule) != winners.find_last_where(winner => winner == :rule)
  is_settled = not winners.has(:unranked) and not has_rivals
  if not winners.has(:rule) and not winners.has(:neither) {
    return Verdict { choice: :shift, is_settled }
  }

  match winners.find_where(winner => winner is :rule | :unranked) {
    some(at) => Verdict { choice: :reduce(at), is_settled }
    none => Verdict { choice: :reject, is_settled }
  }
}

fn compare(rank: Rank?, rule_level: Int?) -> Winner {
  token = rank else return :unranked
  level = rule_level else return :unranked
  if token.level != level {
    return if token.level > level { :token } else { :rule }
  }

  match token.associativity {
    :left => :rule
    :right => :token
    :nonassociative => :neither
  }
}

spec fn goes_first(token: Rank, level: Int) -> Bool {
  token.level > level or (token.level == level and token.associativity == :right)
}

// Whether a rule with this level is reduced before the token is shifted, or only afterward. At the
// token's own level, if that's nonassociative, it's neither.
pub spec fn beats(token: Rank, rule_level: Int?) -> Bool {
  rule_level is some(level)
    and (level > token.level or (level == token.level and token.associativity == :left))
}

pub spec fn loses_to(token: Rank, rule_level: Int?) -> Bool {
  rule_level is some(level) and goes_first(token, level)
}

// Either there's nothing to choose between, or there's a shift, everything is ranked, and at most
// one rule wins.
pub spec fn settles(can_shift: Bool, rank: Rank?, levels: [Int?]) -> Bool {
  if Int(can_shift) + levels.size <= 1 { return true }
  token = rank else return false
  can_shift and (every level in levels { level is not none }) and every j in 0..levels.size {
    every i in 0..j { not (beats(token, levels[i]) and beats(token, levels[j])) }
  }
}
