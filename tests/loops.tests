// Works out from their definitions which rules are unused, and which names could make a parser
// hang.

import lrparse { EndlessRule, Grammar, Rule }
import random
import ./drawing { random_grammar }
import ./language
import ./larger

fn names_in(rule: Rule<Char, Int>) -> List<Text> {
  rule.symbols.filter_map(symbol => if symbol is :rule(name) { some(name) } else { none })
}

// Each pass over the rules finds another name, if there's one to find.
fn used_rules(grammar: Grammar<Char, Int>) -> List<Rule<Char, Int>> {
  var finished = Set<Text>(), reached = Set<Text>.of([grammar.start])
  for _ in grammar.rules {
    for rule in grammar.rules {
      if names_in(rule).all(name => finished.has(name)) { finished.add(rule.name) }
    }
  }

  finite = grammar.rules.filter(rule => names_in(rule).all(name => finished.has(name)))
  for _ in finite {
    for rule in finite {
      if reached.has(rule.name) { reached.extend(names_in(rule)) }
    }
  }

  finite.filter(rule => reached.has(rule.name))
}

// `name` derives `inner`, with only empty names before it. `is_hidden` means that there are some,
// and `is_whole` that all that comes after it can be empty too.
data Descent { name: Text, inner: Text, is_hidden: Bool, is_whole: Bool }

fn endless_names(grammar: Grammar<Char, Int>) -> List<Text> {
  var steps = List<Descent>()
  for rule in used_rules(grammar) {
    for at, symbol in rule.symbols {
      :rule(inner) = symbol else break
      if not language.derives(grammar, rule.symbols[..at], []) { break }
      is_whole = language.derives(grammar, rule.symbols[at + 1..], [])
      steps.push(Descent { name: rule.name, inner, is_hidden: at > 0, is_whole })
    }
  }

  var descents = copy steps, done = 0
  while done < descents.size {
    first = copy descents[done]
    done += 1
    for step in steps.filter(each => each.name == first.inner) {
      descents.push_unique(Descent {
        name: first.name,
        inner: step.inner,
        is_hidden: first.is_hidden or step.is_hidden,
        is_whole: first.is_whole and step.is_whole,
      })
    }
  }

  descents
    .filter(each => each.name == each.inner and (each.is_hidden or each.is_whole))
    .map(each => each.name)
}

test "a grammar is refused as endless exactly when a name comes back to itself" (seed: u32) {
  var rng = random.new(seed)
  for rules in List.filled_by(5, _ => random_grammar(edit rng)) + [larger.any_grammar(edit rng)] {
    unused = rules.unused_rules()
    expect rules.rules.filter(rule => not unused.has(rule.label)) == used_rules(rules)
    _ = rules.compile(:shift_or_first_rule) catch EndlessRule(e) {
      expect endless_names(rules).has(e.name) and not rules.conflicts().is_empty()
      continue
    }

    expect endless_names(rules) == []
  }
}
