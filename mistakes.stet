// Lists the keys that a choice of rules gets wrong.

import ./candidates { Candidate }
import ./entries { Entry, is_in_key_order }
import ./filters { Rule }
import ./keeping { caught_by }
import ./meaning {
  is_caught, is_caught_under, is_missed, is_missed_under, is_wrongly_caught,
  is_wrongly_caught_under,
}
import ./nesting { Placed, verdict }

pub data Mistakes<Symbol: Owned> {
  missed: List<Entry<Symbol>>,
  wrongly_caught: List<Entry<Symbol>>,
}

pub spec fn is_covered(chosen: [Candidate], at: Int) -> Bool {
  any rule in chosen { rule.node.start <= at < rule.node.end }
}

// Whether the prefixes catch just the entries that the chosen nodes cover.
pub spec fn catch_the_same<Symbol: Equal + Owned>(
  entries: [Entry<Symbol>],
  chosen: [Candidate],
  prefixes: [List<Symbol>],
) -> Bool {
  (every rule in chosen { rule.node.start < rule.node.end <= entries.size })
    and every at, entry in entries { is_caught(entry.key, prefixes) == is_covered(chosen, at) }
}

internal fn mistakes_of<Symbol: Equal + Copy + Owned>(
  entries: [Entry<Symbol>],
  chosen: [Candidate],
  prefixes: [List<Symbol>],  // Only the claims read these.
) -> Mistakes<Symbol> {
  proved require catch_the_same(entries, chosen, prefixes)
  claim result.missed == entries.filter(entry => is_missed(entry, prefixes))
  claim result.wrongly_caught == entries.filter(entry => is_wrongly_caught(entry, prefixes))

  var caught = List.filled(entries.size, false)
  for done, rule in chosen {
    invariant every at in 0..entries.size { caught[at] == is_covered(chosen[..done], at) }

    caught[rule.node.start..rule.node.end].fill(true)
  }

  sifted(entries, caught)
}

// The same, for any prefixes, which needn't be nodes of the tree.
internal fn mistakes_by_search<Symbol: Ordered + Copy + Owned>(
  sorted: [Entry<Symbol>],
  prefixes: [List<Symbol>],
) -> Mistakes<Symbol> {
  proved require is_in_key_order(sorted)
  claim result.missed == sorted.filter(entry => is_missed(entry, prefixes))
  claim result.wrongly_caught == sorted.filter(entry => is_wrongly_caught(entry, prefixes))

  sifted(sorted, caught_by(sorted, prefixes))
}

// The same, for rules that may lie inside each other. Each comes after those inside it.
internal fn mistakes_under<Symbol: Equal + Copy + Owned>(
  entries: [Entry<Symbol>],
  placed: [Placed],
  rules: [Rule<Symbol>],  // Only the claims read these.
) -> Mistakes<Symbol> {
  proved require every rule in placed { rule.branch.start < rule.branch.end <= entries.size }
  proved require every at, entry in entries {
    is_caught_under(entry.key, rules) == verdict(placed, at, false)
  }

  claim result.missed == entries.filter(entry => is_missed_under(entry, rules))
  claim result.wrongly_caught == entries.filter(entry => is_wrongly_caught_under(entry, rules))

  var caught = List.filled(entries.size, false)
  for done, rule in reverse placed {
    invariant every at in 0..entries.size { caught[at] == verdict(placed[done..], at, false) }

    caught[rule.branch.start..rule.branch.end].fill(rule.sort == :catching)
  }

  sifted(entries, caught)
}

inline fn sifted<Symbol: Copy + Owned>(
  entries: [Entry<Symbol>],
  caught: [Bool],
) -> Mistakes<Symbol> {
  var mistakes = Mistakes<Symbol> { missed: [], wrongly_caught: [] }
  for at, entry in entries {
    if entry.role is :wanted(_) and not caught[at] { mistakes.missed.push(entry) }
    if entry.role is :unwanted(_) and caught[at] { mistakes.wrongly_caught.push(entry) }
  }

  mistakes
}
