// Lists the keys that a choice of rules gets wrong.

import ./candidates { Candidate }
import ./entries { Entry }

pub data Mistakes<Symbol: Owned> {
  missed: List<Entry<Symbol>>,
  wrongly_caught: List<Entry<Symbol>>,
}

// The entries have to be the sorted ones that the candidates were made from.
pub fn mistakes_of<Symbol: Copy + Owned>(
  entries: [Entry<Symbol>],
  chosen: [Candidate],
) -> Mistakes<Symbol> {
  var caught = List.filled(entries.size, false)
  for rule in chosen { caught[rule.node.start..rule.node.end].fill(true) }

  var mistakes = Mistakes<Symbol> { missed: [], wrongly_caught: [] }
  for at, entry in entries {
    if entry.role is :wanted(_) and not caught[at] { mistakes.missed.push(entry) }
    if entry.role is :unwanted(_) and caught[at] { mistakes.wrongly_caught.push(entry) }
  }

  mistakes
}
