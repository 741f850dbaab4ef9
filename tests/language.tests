// Decides what a grammar derives straight from the definition, with no automaton.

import lrparse { Grammar, Symbol }

pub fn derives(grammar: Grammar<Char, Int>, symbols: [Symbol<Char>], tokens: [Char]) -> Bool {
  // This has (name, from, to) if the name derives tokens[from..to].
  var spans = Set<(Text, Int, Int)>()
  loop {
    known = spans.size
    for rule in grammar.rules {
      for start in 0..=tokens.size {
        for end in ends(rule.symbols, tokens, start, spans) { spans.add((rule.name, start, end)) }
      }
    }

    if spans.size == known { return ends(symbols, tokens, 0, spans).has(tokens.size) }
  }
}

// Returns the places where a match of `symbols` can end.
fn ends(
  symbols: [Symbol<Char>],
  tokens: [Char],
  start: Int,
  spans: Set<(Text, Int, Int)>,
) -> List<Int> {
  var places: List<Int> = [start]
  for symbol in symbols {
    var next = List<Int>()
    for at in places {
      match symbol {
        :token(kind) => if tokens.get(at) == kind { next.push_unique(at + 1) }
        :rule(name) => for end in at..=tokens.size {
          if spans.has((name, at, end)) { next.push_unique(end) }
        }
      }
    }

    places = next
  }

  places
}

// Returns every sentence that has at most `limit` tokens.
pub fn sentences(grammar: Grammar<Char, Int>, limit: Int) -> Set<Text> {
  var known = Map<Text, Set<Text>>.of(grammar.rules, rule => (rule.name, Set()))
  loop {
    var has_grown = false
    for rule in grammar.rules {
      var texts = Set<Text>.of([""])
      for symbol in rule.symbols {
        tails: List<Text> = match symbol {
          :token(kind) => ["{kind}"]
          :rule(name) => known[name].keys()
        }

        var longer = Set<Text>()
        for text in texts {
          for tail in tails {
            if text.size + tail.size <= limit { longer.add(text + tail) }
          }
        }

        texts = longer
      }

      for text in texts {
        if known[rule.name].add(text) { has_grown = true }
      }
    }

    if not has_grown { return known[grammar.start] }
  }
}
