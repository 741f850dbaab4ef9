// Finds the grammars whose parser could reduce forever without reading a token.
//
// Such a run either repeats a stack, and then some name derives itself, or piles up empty names,
// and then some name derives itself after a few that can be empty. Both kinds of grammar always
// have conflicts, so a grammar without any is never caught here.

import graph { Graph }
import ./numbered { Numbered }

// Says that `to` can come first in a `name`. `is_hidden` means that empty names come before it,
// and `is_whole` that it can be all there is.
data Link { name: Int, to: Int, is_hidden: Bool, is_whole: Bool }

// Returns a name that's on such a loop.
pub fn find(grammar: Numbered) -> Int? {
  var links = List<Link>()
  for index, is_used in grammar.used_rules() {
    if not is_used { continue }
    rule = grammar.rules[index]
    for at, to in grammar.leading(rule.symbols) {
      is_whole = grammar.can_all_be_empty(rule.symbols[at + 1..])
      links.push(Link { name: rule.name, to, is_hidden: at > 0, is_whole })
    }
  }

  on_cycle(grammar, links.filter(link => link.is_whole), _ => true)
    else on_cycle(grammar, links, link => link.is_hidden)
}

fn on_cycle(grammar: Numbered, links: [Link], is_wanted: fn(Link) -> Bool) -> Int? {
  var successors = List.filled(grammar.symbol_count(), List<Int>())
  for link in links { successors[link.name].push(link.to) }
  component = Graph.of_lists(successors).strongly_connected_components().labels
  links.first_where(link => is_wanted(link) and component[link.name] == component[link.to])?.name
}
