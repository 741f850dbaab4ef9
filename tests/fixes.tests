// Chooses repairs by the rules in NOTES.md, by listing every fix and parsing its result afresh. It
// shares nothing with the search.

import lrparse { Budget, Edit, EndlessRule, FixedError, Grammar, Parser, Policy }
import random
import ./canonical { Canonical }
import ./drawing { draw, inputs_up_to, random_grammar, random_input, randomly_softened }
import ./helpers { edited, fixed_errors, repaired }
import ./language
import ./notation { grammar }

// A policy, kept in plain Maps. A cost of 0 forbids an edit.
data Wishes {
  usual: Int = 1,
  inserting: Map<Char, Int> = Map(),
  deleting: Map<Char, Int> = Map(),
  look_back: Int = 0,
}

fn random_wishes(edit rng: random.Rng) -> Wishes {
  var wishes = Wishes { usual: 1 + rng.below(3), look_back: rng.below(6) }
  for kind in "abc?".chars {
    if rng.chance(0.5) { wishes.inserting[kind] = rng.below(5) }
    if rng.chance(0.5) { wishes.deleting[kind] = rng.below(5) }
  }

  wishes
}

fn Wishes.policy(self) -> Policy<Char> {
  Policy(
    @usual,
    priced(@inserting),
    priced(@deleting),
    forbidden(@inserting),
    forbidden(@deleting),
    @look_back,
  )
}

fn priced(costs: Map<Char, Int>) -> List<(Char, Int)> {
  costs.map((kind, cost) => (kind, cost)).filter(pair => pair.1 > 0)
}

fn forbidden(costs: Map<Char, Int>) -> List<Char> { costs.keys().filter(kind => costs[kind] == 0) }

fn Wishes.cost(self, input: [Char], change: Edit<Char>) -> Int {
  match change {
    :insert(_, kind) => @inserting.get(kind) else @usual
    :delete(at) => @deleting.get(input[at]) else @usual
  }
}

// `kinds` are in the order that the rules mention them, and `soft` has the soft keywords.
data Problem {
  parser: read Parser<Char, Int>,
  kinds: List<Char>,
  input: [Char],
  wishes: Wishes,
  soft: List<Char> = [],
}

// All the edits so far, the index of the first token after them, and that of the error being fixed.
data Draft { edits: List<Edit<Char>>, resume_at: Int, error_at: Int = 0 }

// The index in the input where the parser gets stuck after these edits, or one past the end if it
// accepts. It's less than `resume_at` if the parser doesn't get through the edits.
fn Problem.reach(self, draft: Draft) -> Int {
  tokens = edited(@input, draft.edits)
  @parser.check(tokens, c => c) catch error {
    return if error.at < tokens.size - (@input.size - draft.resume_at) {
      -1
    } else {
      @input.size - (tokens.size - error.at)
    }
  }

  @input.size + 1
}

fn Problem.has_worked(self, draft: Draft) -> Bool {
  reach = @reach(draft)
  start = max(draft.resume_at, draft.error_at)
  reach >= start + 3 or reach > @input.size or start < reach == @input.size
}

// A syntax error lists just the kinds that would be read as themselves, and no rule has a !.
fn Problem.can_come_as_itself(self, draft: Draft, at: Int, kind: Char) -> Bool {
  if not @soft.has(kind) { return true }
  @parser.check(edited(@input[..at], draft.edits) + ['!'], c => c) catch error {
    return error.expected.has(kind)
  }

  panic("a ! can't be read")
}

// Each way to make one more edit, at most `gap` tokens after the last.
// A fix that has worked only gets insertions at its end.
fn Problem.longer(self, draft: Draft, gap: Int) -> List<Draft> {
  var insertions = List<Draft>(), deletions = List<Draft>()
  stuck_at = min(@reach(draft), @input.size)
  for at in draft.resume_at..=min(draft.resume_at + gap, stuck_at) {
    for kind in @kinds.filter(each => @can_come_as_itself(draft, at, each)) {
      insertions.push(Draft {
        ..draft,
        edits: draft.edits + [Edit<Char>.insert(at, kind)],
        resume_at: at,
      })
    }

    if @has_worked(draft) { break }
    if at < @input.size {
      deletions.push(Draft {
        ..draft,
        edits: draft.edits + [Edit<Char>.delete(at)],
        resume_at: at + 1,
      })
    }
  }

  (insertions + deletions).filter(
    each => each.edits.all(change => @wishes.cost(@input, change) > 0)
  )
}

// These inputs are short, so any later error is within 50 tokens.
fn Problem.rank(self, fix: Draft) -> Int {
  cost = fix.edits.sum(change => @wishes.cost(@input, change))
  if @reach(fix) <= @input.size { cost + @wishes.usual } else { cost }
}

fn Problem.tie_breaker(self, change: Edit<Char>) -> (Int, Int, Int) {
  match change {
    :insert(at, kind) => (0, at, @kinds.find(kind) else panic("only these kinds are inserted"))
    :delete(at) => (1, at, 0)
  }
}

fn Problem.edits(self, max_edits: Int) -> List<Edit<Char>>? {
  var done = Draft { edits: [], resume_at: 0 }
  while @reach(done) <= @input.size {
    error_at = @reach(done)
    var fixes = List<Draft>()
    for start in reverse max(done.resume_at, error_at - @wishes.look_back)..error_at + 1 {
      var drafts: List<Draft> = [Draft { edits: done.edits, resume_at: start, error_at }]
      for count in 0..max_edits - done.edits.size {
        drafts = drafts.flat_map(draft => @longer(draft, if count == 0 { 0 } else { 2 }))
        fixes.append(drafts.filter(draft => @has_worked(draft)))
      }
    }

    done = try fixes.min_by(fix => {
      ties = fix.edits[done.edits.size..].map(change => @tie_breaker(change))
      (@rank(fix), -@reach(fix), error_at - ties[0].1, ties)
    })
  }

  done.edits
}

// Sentences that begin alike, so that a fix can seem to work for a while.
fn look_alikes(edit rng: random.Rng) -> Text {
  var rules = ""
  for _ in 0..4 {
    rules.add("S={draw(edit rng, "aaab", 5)}{draw(edit rng, "abc", 2)} ")
  }

  rules
}

// Each grammar as it is, and again with soft keywords.
fn with_soft_copies(
  edit rng: random.Rng,
  strict: [Grammar<Char, Int>],
) -> List<Grammar<Char, Int>> {
  strict.flat_map(rules => [rules, randomly_softened(edit rng, rules)])
}

test "repair chooses the edits that a list of every fix would" (seed: u32) {
  var rng = random.new(seed)
  strict = [random_grammar(edit rng), grammar(look_alikes(edit rng))]
  for rules in with_soft_copies(edit rng, strict) {
    parser = rules.compile(:shift_or_first_rule) catch EndlessRule(_) { continue }
    soft = rules.soft_keywords.map(each => each.keyword)
    var kinds = List<Char>()
    for symbol in rules.rules.flat_map(rule => rule.symbols) {
      if symbol is :token(kind) { kinds.push_unique(kind) }
    }

    for _ in 0..3 {
      input = random_input(edit rng)
      budget = Budget { max_edits: 3 }
      found = some(repaired(parser, input, budget).edits) catch _ { none }
      expect found
        == Problem { parser, kinds, input, wishes: Wishes {}, soft }.edits(budget.max_edits)

      wishes = random_wishes(edit rng)
      policy = wishes.policy()
      chosen = some(repaired(parser, input, budget, policy).edits) catch _ { none }

      expect chosen == Problem { parser, kinds, input, wishes, soft }.edits(budget.max_edits)
    }
  }
}

// The errors that repair fixes, whether or not it gets to the end.
fn Problem.fixed_errors(self, budget: Budget) -> List<FixedError<Char>> {
  fixed_errors(@parser, @input, budget, @wishes.policy())
}

fn start_of(error: FixedError<Char>) -> Int {
  match error.edits[0] {
    :insert(at, _) | :delete(at) => at
  }
}

fn end_of(error: FixedError<Char>) -> Int {
  match error.edits[error.edits.size - 1] {
    :insert(at, _) => at
    :delete(at) => at + 1
  }
}

test "repair keeps to any policy under any budget, and reports each error truly" (seed: u32) {
  var rng = random.new(seed)
  strict = [random_grammar(edit rng), grammar(look_alikes(edit rng)), grammar("S= S=SaSb S=Sc")]
  for rules in with_soft_copies(edit rng, strict) {
    parser = rules.compile(:shift_or_first_rule) catch EndlessRule(_) { continue }
    model = Canonical(rules)
    for _ in 0..5 {
      (input, wishes) = (random_input(edit rng) + random_input(edit rng), random_wishes(edit rng))
      problem = Problem { parser, kinds: [], input, wishes }
      budget = Budget {
        max_edits: rng.below(20),
        max_steps: rng.below(3000),
        exhaustive_steps: rng.below(30).pow(2),
      }

      var done = Draft { edits: [], resume_at: 0 }
      for error in problem.fixed_errors(budget) {
        expect error.at == problem.reach(done)
        expect max(done.resume_at, error.at - wishes.look_back) <= start_of(error) <= error.at
        expect error.edits.all(change => wishes.cost(input, change) > 0)
        expect error.cost == error.edits.sum(change => wishes.cost(input, change))
        done = Draft {
          edits: done.edits + error.edits,
          resume_at: end_of(error),
          error_at: error.at,
        }

        expect problem.has_worked(done) and done.edits.size <= budget.max_edits
      }

      policy = wishes.policy()
      result = repaired(parser, input, budget, policy) catch e {
        expect e.at == problem.reach(done)
        continue
      }

      expect result.edits == done.edits and result.tokens == edited(input, result.edits)
      if rules.soft_keywords.is_empty() {
        expect language.derives(rules, [:rule("S")], result.tokens)
      } else {
        expect not model.outcome(result.tokens).starts_with("error")
      }
    }
  }
}

// How good the fix of the first error is, or none if there isn't one.
fn Problem.first_standing(self, budget: Budget) -> (Int, Int)? {
  errors = @fixed_errors(budget)
  @standing(try errors.first())
}

fn Problem.standing(self, error: FixedError<Char>) -> (Int, Int) {
  fix = Draft { edits: error.edits, resume_at: end_of(error) }
  (@rank(fix), -@reach(fix))
}

// Forbids the same edits and looks back as far, but gives every other edit this cost.
fn Wishes.levelled(self, cost: Int) -> Wishes {
  Wishes {
    usual: cost,
    inserting: @inserting.filter((_, each) => each == 0),
    deleting: @deleting.filter((_, each) => each == 0),
    look_back: @look_back,
  }
}

// Makes some of the edits far dearer than the rest.
fn steep_wishes(edit rng: random.Rng) -> Wishes {
  var wishes = random_wishes(edit rng)
  for _, edit cost in wishes.inserting {
    cost *= if rng.chance(0.3) { 200 } else { 1 }
  }

  for _, edit cost in wishes.deleting {
    cost *= if rng.chance(0.5) { 200 } else { 1 }
  }

  wishes
}

test "prices never make a fix worse than equal ones would, however few the exhaustive steps" (
  seed: u32,
) {
  var rng = random.new(seed)
  strict = [random_grammar(edit rng), grammar(look_alikes(edit rng)), grammar("S= S=SaSb S=Sc")]
  for rules in with_soft_copies(edit rng, strict) {
    parser = rules.compile(:shift_or_first_rule) catch EndlessRule(_) { continue }
    for _ in 0..10 {
      (input, wishes) = (random_input(edit rng) + random_input(edit rng), steep_wishes(edit rng))
      budget = Budget { max_edits: rng.below(24), exhaustive_steps: rng.below(30).pow(2) }
      priced = Problem { parser, kinds: [], input, wishes }
      errors = Problem { ..priced, wishes: wishes.levelled(rng.between(1, 3)) }.fixed_errors(budget)
      error = errors.first() else continue
      expect priced.first_standing(budget) is some(standing) and standing <= priced.standing(error)
    }
  }
}

test "looking back never makes a fix worse, however few the exhaustive steps" (seed: u32) {
  var rng = random.new(seed)
  strict = [random_grammar(edit rng), grammar(look_alikes(edit rng))]
  for rules in with_soft_copies(edit rng, strict) {
    parser = rules.compile(:shift_or_first_rule) catch EndlessRule(_) { continue }
    for _ in 0..20 {
      input = random_input(edit rng)
      wishes = if rng.chance(0.5) { random_wishes(edit rng) } else { steep_wishes(edit rng) }
      budget = Budget { max_edits: rng.below(16), exhaustive_steps: rng.below(30).pow(2) }
      looking = Problem { parser, kinds: [], input, wishes }
      plain = Problem { ..looking, wishes: Wishes { ..wishes, look_back: 0 } }
      without = plain.first_standing(budget) else continue
      expect looking.first_standing(budget) is some(standing) and standing <= without
      if looking.first_standing(budget) == without {
        expect looking.fixed_errors(budget)[0] == plain.fixed_errors(budget)[0]
      }
    }
  }
}

test "the fallback ends a cut-off sentence as cheaply as is allowed" (seed: u32) {
  var rng = random.new(seed)
  for _ in 0..10 {
    rules = random_grammar(edit rng)
    if not rules.conflicts().is_empty() { continue }
    sentences = language.sentences(rules, 6).keys()
    whole = rng.choice(sentences) else continue
    (start, wishes) = (whole[..rng.below(whole.size + 1)], random_wishes(edit rng))
    endings = sentences.filter(each => each.starts_with(start)).map(each => {
      each[start.size..].char_list().map(kind => wishes.cost([], :insert(0, kind)))
    })

    // A longer sentence than these may be cheaper still.
    cheapest =
      endings.filter(costs => not costs.has(0)).map(costs => costs.sum()).min() else continue
    budget = Budget { exhaustive_steps: 0 }
    result = repaired(rules.compile(), start.char_list(), budget, wishes.policy())
    expect result.errors.sum(error => error.cost) <= cheapest
  }
}

// Each way to drop some of the tokens that may be looked back over, with at most two kept in a row.
fn Problem.drops(self, error_at: Int) -> List<List<Edit<Char>>> {
  var drops: List<List<Int>> = [[]]
  for at in max(error_at - @wishes.look_back, 0)..error_at {
    drops = drops.filter(each => at - (each.last() else at) <= 2) + drops.map(each => each + [at])
  }

  drops.map(each => each.map(at => Edit<Char>.delete(at)))
}

fn Problem.inserts_as_written(self, edits: [Edit<Char>]) -> Bool {
  for count, change in edits {
    :insert(at, kind) = change else continue
    if not @can_come_as_itself(Draft { edits: edits[..count], resume_at: at }, at, kind) {
      return false
    }
  }

  true
}

test "an error is fixed if dropping tokens and closing what's open fits the policy" (seed: u32) {
  var rng = random.new(seed)
  endings = inputs_up_to(3)
  strict = [random_grammar(edit rng), grammar("S=c S=Scc S=aSb"), grammar("S= S=SaSb S=SaSc")]
  for rules in with_soft_copies(edit rng, strict) {
    parser = rules.compile(:shift_or_first_rule) catch EndlessRule(_) { continue }
    for _ in 0..4 {
      var wishes = steep_wishes(edit rng), input = draw(edit rng, "aaabcc", 9).char_list()
      wishes.inserting[Char("abc"[rng.below(3)])] = 0
      wishes.look_back = rng.below(7)
      parser.check(input, c => c) catch e { input.truncate(e.at + rng.below(2)) }
      soft = rules.soft_keywords.map(each => each.keyword)
      problem = Problem { parser, kinds: [], input, wishes, soft }
      error_at = problem.reach(Draft { edits: [], resume_at: 0 })
      if error_at > input.size { continue }

      rest = List.filled_by(input.size - error_at, count => Edit<Char>.delete(error_at + count))
      fixes = problem.drops(error_at).flat_map(drop => endings.map(ending => {
        drop + rest + ending.map(kind => Edit<Char>.insert(input.size, kind))
      }))

      max_edits = fixes
          .filter(edits => edits.all(change => wishes.cost(input, change) > 0))
          .filter(
            edits => parser.accepts(edited(input, edits), c => c)
              and problem.inserts_as_written(edits)
          )
          .map(edits => edits.size)
          .min()
        else continue
      budget = Budget { max_edits, exhaustive_steps: rng.below(2) * 30 }
      expect not problem.fixed_errors(budget).is_empty()
    }
  }
}
