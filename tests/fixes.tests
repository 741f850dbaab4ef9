// Compares repair with the slow model in fix_model.tests, on random grammars, inputs and policies.

import lrparse { Budget, Edit, EndlessRule, FixedError, Grammar }
import random
import ./canonical { Canonical }
import ./drawing { draw, inputs_up_to, random_grammar, random_input, randomly_softened }
import ./fix_model { Draft, Problem, end_of, start_of }
import ./helpers { edited, fixed_errors, repaired }
import ./language
import ./notation { grammar }
import ./wishes { Wishes, random_wishes, steep_wishes }

// Sentences that begin alike, so that a fix can seem to work for a while.
fn look_alikes(edit rng: random.Rng) -> Text {
  var rules = ""
  for _ in 0..4 {
    rules.add("S={draw(edit rng, "aaab", 5)}{draw(edit rng, "abc", 2)} ")
  }

  rules
}

// Each grammar as it is, and again with soft keywords.
fn with_soft_copies(
  edit rng: random.Rng,
  strict: [Grammar<Char, Int>],
) -> List<Grammar<Char, Int>> {
  strict.flat_map(rules => [rules, randomly_softened(edit rng, rules)])
}

test "repair chooses the edits that a list of every fix would" (seed: u32) {
  var rng = random.new(seed)
  strict = [random_grammar(edit rng), grammar(look_alikes(edit rng))]
  for rules in with_soft_copies(edit rng, strict) {
    parser = rules.compile(:shift_or_first_rule) catch EndlessRule(_) { continue }
    soft = rules.soft_keywords.map(each => each.keyword)
    var kinds = List<Char>()
    for symbol in rules.rules.flat_map(rule => rule.symbols) {
      if symbol is :token(kind) { kinds.push_unique(kind) }
    }

    for _ in 0..3 {
      input = random_input(edit rng)
      budget = Budget { max_edits: 3 }
      found = some(repaired(parser, input, budget).edits) catch _ { none }
      expect found
        == Problem { parser, kinds, input, wishes: Wishes {}, soft }.edits(budget.max_edits)

      wishes = random_wishes(edit rng)
      policy = wishes.policy()
      chosen = some(repaired(parser, input, budget, policy).edits) catch _ { none }

      expect chosen == Problem { parser, kinds, input, wishes, soft }.edits(budget.max_edits)
    }
  }
}

fn Problem.fixed_errors(self, budget: Budget) -> List<FixedError<Char>> {
  fixed_errors(@parser, @input, budget, @wishes.policy())
}

test "repair keeps to any policy under any budget, and reports each error truly" (seed: u32) {
  var rng = random.new(seed)
  strict = [random_grammar(edit rng), grammar(look_alikes(edit rng)), grammar("S= S=SaSb S=Sc")]
  for rules in with_soft_copies(edit rng, strict) {
    parser = rules.compile(:shift_or_first_rule) catch EndlessRule(_) { continue }
    model = Canonical(rules)
    for _ in 0..5 {
      (input, wishes) = (random_input(edit rng) + random_input(edit rng), random_wishes(edit rng))
      problem = Problem { parser, kinds: [], input, wishes }
      budget = Budget {
        max_edits: rng.below(20),
        max_steps: rng.below(3000),
        exhaustive_steps: rng.below(30).pow(2),
      }

      var done = Draft { edits: [], resume_at: 0 }
      for error in problem.fixed_errors(budget) {
        expect error.at == problem.reach(done)
        expect max(done.resume_at, error.at - wishes.look_back) <= start_of(error) <= error.at
        expect error.edits.all(change => wishes.cost(input, change) > 0)
        expect error.cost == error.edits.sum(change => wishes.cost(input, change))
        done = Draft {
          edits: done.edits + error.edits,
          resume_at: end_of(error),
          error_at: error.at,
        }

        expect problem.has_worked(done) and done.edits.size <= budget.max_edits
      }

      policy = wishes.policy()
      result = repaired(parser, input, budget, policy) catch e {
        expect e.at == problem.reach(done)
        continue
      }

      expect result.edits == done.edits and result.tokens == edited(input, result.edits)
      if rules.soft_keywords.is_empty() {
        expect language.derives(rules, [:rule("S")], result.tokens)
      } else {
        expect not model.outcome(result.tokens).starts_with("error")
      }
    }
  }
}

// How good the fix of the first error is, or none if there isn't one.
fn Problem.first_standing(self, budget: Budget) -> (Int, Int)? {
  errors = @fixed_errors(budget)
  @standing(try errors.first())
}

test "prices never make a fix worse than equal ones would, however few the exhaustive steps" (
  seed: u32,
) {
  var rng = random.new(seed)
  strict = [random_grammar(edit rng), grammar(look_alikes(edit rng)), grammar("S= S=SaSb S=Sc")]
  for rules in with_soft_copies(edit rng, strict) {
    parser = rules.compile(:shift_or_first_rule) catch EndlessRule(_) { continue }
    for _ in 0..10 {
      (input, wishes) = (random_input(edit rng) + random_input(edit rng), steep_wishes(edit rng))
      budget = Budget { max_edits: rng.below(24), exhaustive_steps: rng.below(30).pow(2) }
      priced = Problem { parser, kinds: [], input, wishes }
      errors = Problem { ..priced, wishes: wishes.levelled(rng.between(1, 3)) }.fixed_errors(budget)
      error = errors.first() else continue
      expect priced.first_standing(budget) is some(standing) and standing <= priced.standing(error)
    }
  }
}

test "looking back never makes a fix worse, however few the exhaustive steps" (seed: u32) {
  var rng = random.new(seed)
  strict = [random_grammar(edit rng), grammar(look_alikes(edit rng))]
  for rules in with_soft_copies(edit rng, strict) {
    parser = rules.compile(:shift_or_first_rule) catch EndlessRule(_) { continue }
    for _ in 0..20 {
      input = random_input(edit rng)
      wishes = if rng.chance(0.5) { random_wishes(edit rng) } else { steep_wishes(edit rng) }
      budget = Budget { max_edits: rng.below(16), exhaustive_steps: rng.below(30).pow(2) }
      looking = Problem { parser, kinds: [], input, wishes }
      plain = Problem { ..looking, wishes: Wishes { ..wishes, look_back: 0 } }
      without = plain.first_standing(budget) else continue
      expect looking.first_standing(budget) is some(standing) and standing <= without
      if looking.first_standing(budget) == without {
        expect looking.fixed_errors(budget)[0] == plain.fixed_errors(budget)[0]
      }
    }
  }
}

test "an error is fixed if dropping tokens and closing what's open fits the policy" (seed: u32) {
  var rng = random.new(seed)
  endings = inputs_up_to(3)
  strict = [random_grammar(edit rng), grammar("S=c S=Scc S=aSb"), grammar("S= S=SaSb S=SaSc")]
  for rules in with_soft_copies(edit rng, strict) {
    parser = rules.compile(:shift_or_first_rule) catch EndlessRule(_) { continue }
    for _ in 0..4 {
      var wishes = steep_wishes(edit rng), input = draw(edit rng, "aaabcc", 9).char_list()
      wishes.inserting[Char("abc"[rng.below(3)])] = 0
      wishes.look_back = rng.below(7)
      parser.check(input, c => c) catch e { input.truncate(e.at + rng.below(2)) }
      soft = rules.soft_keywords.map(each => each.keyword)
      problem = Problem { parser, kinds: [], input, wishes, soft }
      error_at = problem.reach(Draft { edits: [], resume_at: 0 })
      if error_at > input.size { continue }

      rest = List.filled_by(input.size - error_at, count => Edit<Char>.delete(error_at + count))
      fixes = problem.drops(error_at).flat_map(drop => endings.map(ending => {
        drop + rest + ending.map(kind => Edit<Char>.insert(input.size, kind))
      }))

      max_edits = fixes
          .filter(edits => edits.all(change => wishes.cost(input, change) > 0))
          .filter(
            edits => parser.accepts(edited(input, edits), c => c)
              and problem.inserts_as_written(edits)
          )
          .map(edits => edits.size)
          .min()
        else continue
      budget = Budget { max_edits, exhaustive_steps: rng.below(2) * 30 }
      expect not problem.fixed_errors(budget).is_empty()
    }
  }
}
