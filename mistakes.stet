// Lists the keys that a choice of rules gets wrong.

import ./entries { Entry }
import ./filters { Rule }
import ./meaning {
  is_caught, is_caught_under, is_missed, is_missed_under, is_wrongly_caught,
  is_wrongly_caught_under,
}

pub data Mistakes<Symbol: Owned> {
  missed: List<Entry<Symbol>>,
  wrongly_caught: List<Entry<Symbol>>,
}

// `caught` says which of the entries the prefixes catch.
internal fn mistakes_of<Symbol: Equal + Copy + Owned>(
  entries: [Entry<Symbol>],
  caught: [Bool],
  prefixes: [List<Symbol>],  // Only the claims read these.
) -> Mistakes<Symbol> {
  proved require caught.size == entries.size
  proved require every at, entry in entries { caught[at] == is_caught(entry.key, prefixes) }
  claim result.missed == entries.filter(entry => is_missed(entry, prefixes))
  claim result.wrongly_caught == entries.filter(entry => is_wrongly_caught(entry, prefixes))

  sifted(entries, caught)
}

// The same, for rules that may be exceptions.
internal fn mistakes_under<Symbol: Equal + Copy + Owned>(
  entries: [Entry<Symbol>],
  caught: [Bool],
  rules: [Rule<Symbol>],  // Only the claims read these.
) -> Mistakes<Symbol> {
  proved require caught.size == entries.size
  proved require every at, entry in entries { caught[at] == is_caught_under(entry.key, rules) }
  claim result.missed == entries.filter(entry => is_missed_under(entry, rules))
  claim result.wrongly_caught == entries.filter(entry => is_wrongly_caught_under(entry, rules))

  sifted(entries, caught)
}

inline fn sifted<Symbol: Copy + Owned>(
  entries: [Entry<Symbol>],
  caught: [Bool],
) -> Mistakes<Symbol> {
  var mistakes = Mistakes<Symbol> { missed: [], wrongly_caught: [] }
  for at, entry in entries {
    if entry.role is :wanted(_) and not caught[at] { mistakes.missed.push(entry) }
    if entry.role is :unwanted(_) and caught[at] { mistakes.wrongly_caught.push(entry) }
  }

  mistakes
}
