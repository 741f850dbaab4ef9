// Chooses repairs by the rules in README.md and NOTES.md, by listing every fix and parsing its
// result afresh. It never calls `repair`, and shares nothing with the search.

import lrparse { Edit, FixedError, Parser }
import ./helpers { edited }
import ./wishes { Wishes }

// `kinds` are in the order that the rules mention them, and `soft` has the soft keywords.
pub data Problem {
  parser: read Parser<Char, Int>,
  kinds: List<Char>,
  input: [Char],
  wishes: Wishes,
  soft: List<Char> = [],
}

// All the edits so far, the index of the first token after them, and that of the error being fixed.
pub data Draft { edits: List<Edit<Char>>, resume_at: Int, error_at: Int = 0 }

// The index in the input where the parser gets stuck after these edits, or one past the end if it
// accepts. It's less than `resume_at` if the parser doesn't get through the edits.
pub fn Problem.reach(self, draft: Draft) -> Int {
  tokens = edited(@input, draft.edits)
  @parser.check(tokens, c => c) catch error {
    return if error.at < tokens.size - (@input.size - draft.resume_at) {
      -1
    } else {
      @input.size - (tokens.size - error.at)
    }
  }

  @input.size + 1
}

pub fn Problem.has_worked(self, draft: Draft) -> Bool {
  reach = @reach(draft)
  start = max(draft.resume_at, draft.error_at)
  reach >= start + 3 or reach > @input.size or start < reach == @input.size
}

// A syntax error lists just the kinds that would be read as themselves, and no rule has a !.
fn Problem.can_come_as_itself(self, draft: Draft, at: Int, kind: Char) -> Bool {
  if not @soft.has(kind) { return true }
  @parser.check(edited(@input[..at], draft.edits) + ['!'], c => c) catch error {
    return error.expected.has(kind)
  }

  panic("a ! can't be read")
}

// Each way to make one more edit, at most `gap` tokens after the last.
// A fix that has worked only gets insertions at its end.
fn Problem.longer(self, draft: Draft, gap: Int) -> List<Draft> {
  var insertions = List<Draft>(), deletions = List<Draft>()
  stuck_at = min(@reach(draft), @input.size)
  for at in draft.resume_at..=min(draft.resume_at + gap, stuck_at) {
    for kind in @kinds.filter(each => @can_come_as_itself(draft, at, each)) {
      insertions.push(Draft {
        ..draft,
        edits: draft.edits + [Edit<Char>.insert(at, kind)],
        resume_at: at,
      })
    }

    if @has_worked(draft) { break }
    if at < @input.size {
      deletions.push(Draft {
        ..draft,
        edits: draft.edits + [Edit<Char>.delete(at)],
        resume_at: at + 1,
      })
    }
  }

  (insertions + deletions).filter(
    each => each.edits.all(change => @wishes.cost(@input, change) > 0)
  )
}

// These inputs are short, so any later error is within 50 tokens.
fn Problem.rank(self, fix: Draft) -> Int {
  cost = fix.edits.sum(change => @wishes.cost(@input, change))
  if @reach(fix) <= @input.size { cost + @wishes.usual } else { cost }
}

fn Problem.tie_breaker(self, change: Edit<Char>) -> (Int, Int, Int) {
  match change {
    :insert(at, kind) => (0, at, @kinds.find(kind) else panic("only these kinds are inserted"))
    :delete(at) => (1, at, 0)
  }
}

pub fn Problem.edits(self, max_edits: Int) -> List<Edit<Char>>? {
  var done = Draft { edits: [], resume_at: 0 }
  while @reach(done) <= @input.size {
    error_at = @reach(done)
    var fixes = List<Draft>()
    for start in reverse max(done.resume_at, error_at - @wishes.look_back)..error_at + 1 {
      var drafts: List<Draft> = [Draft { edits: done.edits, resume_at: start, error_at }]
      for count in 0..max_edits - done.edits.size {
        drafts = drafts.flat_map(draft => @longer(draft, if count == 0 { 0 } else { 2 }))
        fixes.append(drafts.filter(draft => @has_worked(draft)))
      }
    }

    done = try fixes.min_by(fix => {
      ties = fix.edits[done.edits.size..].map(change => @tie_breaker(change))
      (@rank(fix), -@reach(fix), error_at - ties[0].1, ties)
    })
  }

  done.edits
}

pub fn start_of(error: FixedError<Char>) -> Int {
  match error.edits[0] {
    :insert(at, _) | :delete(at) => at
  }
}

pub fn end_of(error: FixedError<Char>) -> Int {
  match error.edits[error.edits.size - 1] {
    :insert(at, _) => at
    :delete(at) => at + 1
  }
}

// How good an error's fix is. Less is better.
pub fn Problem.standing(self, error: FixedError<Char>) -> (Int, Int) {
  fix = Draft { edits: error.edits, resume_at: end_of(error) }
  (@rank(fix), -@reach(fix))
}

// Each way to drop some of the tokens that may be looked back over, with at most two kept in a row.
pub fn Problem.drops(self, error_at: Int) -> List<List<Edit<Char>>> {
  var drops: List<List<Int>> = [[]]
  for at in max(error_at - @wishes.look_back, 0)..error_at {
    drops = drops.filter(each => at - (each.last() else at) <= 2) + drops.map(each => each + [at])
  }

  drops.map(each => each.map(at => Edit<Char>.delete(at)))
}

pub fn Problem.inserts_as_written(self, edits: [Edit<Char>]) -> Bool {
  for count, change in edits {
    :insert(at, kind) = change else continue
    if not @can_come_as_itself(Draft { edits: edits[..count], resume_at: at }, at, kind) {
      return false
    }
  }

  true
}
