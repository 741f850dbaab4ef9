// Finds the lightest tokens that make the parser finish a rule that it has begun.
//
// The rules alone can't say, since a settled conflict makes the parser shift where a rule would
// have it reduce, or the other way round. So this follows the rules through the tables' states, as
// an Earley parser would, and notes which tokens mustn't come next if each reduction is to be made.
// It tries the rules' own lightest sentences first, and looks no further if those rule out nothing.

import ../../cores { Item }
import ../../numbered { Lightest, Numbered }
import ../../states { Automaton, Resolved }
import ../../tables { State, Tables }

// What the tables were built from, which a parser keeps so that it can find phrases. For each of
// the tables' states, the lists have its kernel items and the tokens that it has a choice on.
pub type Blueprint {
  pub readonly grammar: Numbered,
  kernels: List<List<Item>>,
  contested: List<List<Size>>,
}

pub fn Blueprint.new(
  take grammar: Numbered,
  automaton: Automaton,
  merged: [Resolved],
) -> Blueprint {
  Blueprint {
    grammar,
    kernels: merged.map(state => automaton.cores[state.core].kernel),
    contested: merged.map(state => automaton.outlines[state.core].contested),
  }
}

// The tokens that mustn't come next, in order.
pub type Ban = List<Size>

// Some tokens. There can be exponentially many, so a pair is only an index of its two halves.
pub type Phrase = empty | token(Int) | pair(Size)

// Reads a phrase and reduces a rule, which pops this many of the states that were there before.
// An ending's last completion is the one that reads the end token.
pub data Completion { phrase: Phrase, weight: Int, rule: Int, popped: Int, ban: Ban, is_last: Bool }

pub type Phrasebook {
  blueprint: read Blueprint,
  lightest: Lightest,
  pub readonly pairs: List<(Phrase, Phrase)>,
  known: Map<(State, Ban), List<Completion>>,
}

pub fn Phrasebook.new(blueprint: Blueprint, take lightest: Lightest) -> Phrasebook {
  Phrasebook { blueprint, lightest, pairs: [], known: Map() }
}

// Returns the ways to finish a state's kernel items. It leaves out one if lighter ones do as well
// before every token.
pub fn Phrasebook.completions(
  edit self,
  tables: Tables,
  state: State,
  ban: Ban,
) -> edit [Completion] {
  key = (state, ban)
  if not @known.has(key) { @known[key] = @find_completions(tables, state, ban) }
  @known[key]
}

// To finish any of a name's rules, when the parser is in this state and `dot` symbols into it.
data Goal { state: State, ban: Ban, name: Int, dot: Int }

// The ways to meet a goal, lightest first, and the attempts that go on from each of them.
data Progress {
  completions: List<Completion> = [],
  waiting: List<Attempt> = [],
  always_banned: Ban? = none,
}

// An attempt at the goal with this position has read `phrase`, and has got as far as `item`.
// `weight` counts the rest of the rule too, as if that were its lightest sentence.
data Attempt { goal: Size, item: Item, state: State, ban: Ban, phrase: Phrase, weight: Int }

// The search for one state's completions. It shares nothing with another state's, so how it breaks
// ties doesn't depend on which were asked for before.
type Chart {
  goals: Map<Goal, Progress> = Map(),
  // What every attempt so far has banned, of those that have got to each item of each goal.
  always_banned: Map<(Size, Item), Ban?> = Map(),
  attempts: List<Attempt> = [],
  // The weight of each attempt that's due, and its index negated. Taking the newest of the lightest
  // sees one sentence through before it begins another.
  due: Heap<(Int, Int)> = Heap(),
}

fn Chart.add(edit self, take attempt: Attempt) {
  @due.push((attempt.weight, -@attempts.size), (a, b) => a < b)
  @attempts.push(attempt)
}

fn Phrasebook.find_completions(
  edit self,
  tables: Tables,
  state: State,
  ban: Ban,
) -> List<Completion> {
  var chart = Chart {}
  for item in reverse @blueprint.kernels[state] {
    // Left recursion leads back to the same state, so it's only of use for getting round a ban.
    rule = @blueprint.grammar.rules[item.rule]
    if ban.is_empty() and item.dot == 1 and rule.symbols[0] == rule.name { continue }
    goal = Goal { state, ban: copy ban, name: rule.name, dot: item.dot }
    @begin(edit chart, chart.goals.position_or_insert(goal, Progress {}), item)
  }

  wanted = chart.goals.size
  while chart.due.pop((a, b) => a < b) is some((_, index)) {
    @advance(edit chart, tables, chart.attempts[-index])
  }

  var completions = List<Completion>()
  for goal in reverse 0..wanted { completions.extend(chart.goals.value_at(goal).completions) }
  completions
}

fn Phrasebook.begin(self, edit chart: Chart, goal: Size, item: Item) {
  var weight = 0
  for symbol in cores.rest(@blueprint.grammar, item) {
    weight = weight.saturating_add(@lightest.weights[symbol] else return)
  }

  Goal { state, ban, .. } = chart.goals.key_at(goal)
  chart.add(Attempt { goal, item, state, ban, phrase: :empty, weight })
}

// Takes an attempt over its next symbol, or reduces it if there's none.
fn Phrasebook.advance(edit self, edit chart: Chart, tables: Tables, take attempt: Attempt) {
  if chart.goals.value_at(attempt.goal).always_banned is some([]) { return }
  edit banned = chart.always_banned.get_or_insert((attempt.goal, attempt.item), none)
  if not allows_more(attempt.ban, edit banned) { return }

  symbol = cores.rest(@blueprint.grammar, attempt.item).first() else {
    @reduce(edit chart, tables, attempt)
    return
  }

  if @blueprint.grammar.is_token(symbol) {
    state = tables.look_up(attempt.state, symbol)
    if state <= 0 or attempt.ban.has(Size(symbol)) { return }
    item = Item { ..attempt.item, dot: attempt.item.dot + 1 }
    chart.add(Attempt {
      ..attempt,
      item,
      state,
      ban: [],
      phrase: @join(attempt.phrase, :token(symbol)),
    })

    return
  }

  goal = @predict(edit chart, Goal { state: attempt.state, ban: attempt.ban, name: symbol, dot: 0 })
  for completion in copy chart.goals.value_at(goal).completions {
    chart.add(@resume(tables, attempt, completion))
  }

  chart.goals.value_at(goal).waiting.push(attempt)
}

// Returns a goal's position, and begins its rules if it's new.
fn Phrasebook.predict(self, edit chart: Chart, goal: Goal) -> Size {
  count = chart.goals.size
  position = chart.goals.position_or_insert(goal, Progress {})
  if position < count { return position }

  lightest = @lightest.rules[goal.name] else panic("an attempt's names all have sentences")
  for rule in reverse @blueprint.grammar.alternatives[goal.name] {
    if rule != lightest { @begin(edit chart, position, Item { rule, dot: 0 }) }
  }

  @begin(edit chart, position, Item { rule: lightest, dot: 0 })
  position
}

fn Phrasebook.reduce(edit self, edit chart: Chart, tables: Tables, attempt: Attempt) {
  rule = attempt.item.rule
  var ban = attempt.ban + @blueprint.contested[attempt.state].filter(
    token => tables.look_up(attempt.state, token) != -1 - rule
  )
  ban.sort()
  ban.dedup()

  popped = chart.goals.key_at(attempt.goal).dot
  edit progress = chart.goals.value_at(attempt.goal)
  if not allows_more(ban, edit progress.always_banned) { return }
  is_last = rule == @blueprint.grammar.goal_rule()
  completion = Completion {
    phrase: attempt.phrase,
    weight: attempt.weight,
    rule,
    popped,
    ban,
    is_last,
  }

  resumed = progress.waiting.map(each => @resume(tables, each, completion))
  progress.completions.push(completion)
  for each in take resumed { chart.add(each) }
}

// Takes an attempt over the name that a completion has made.
fn Phrasebook.resume(
  edit self,
  tables: Tables,
  attempt: Attempt,
  completion: Completion,
) -> Attempt {
  name = @blueprint.grammar.rules[completion.rule].name
  counted = @lightest.weights[name] else panic("a completion has made a sentence of this name")
  Attempt {
    goal: attempt.goal,
    item: Item { ..attempt.item, dot: attempt.item.dot + 1 },
    state: tables.goto(attempt.state, completion.rule),
    ban: completion.ban,
    phrase: @join(attempt.phrase, completion.phrase),
    weight: attempt.weight.saturating_add(completion.weight - counted),
  }
}

// Whether a ban lets some token come next that all the earlier ones banned, and records it if so.
fn allows_more(ban: Ban, edit always_banned: Ban?) -> Bool {
  shared = if always_banned is some(tokens) {
    tokens.filter(token => ban.has(token))
  } else {
    copy ban
  }

  if always_banned == shared { return false }
  always_banned = shared
  true
}

// Neither half of a pair is empty, so spelling one takes no longer than its tokens do.
fn Phrasebook.join(edit self, first: Phrase, second: Phrase) -> Phrase {
  if first == :empty { return second }
  if second == :empty { return first }
  @pairs.push((first, second))
  :pair(@pairs.size - 1)
}
