// A set that has the kept prefixes costs what they wrongly catch, plus what its other prefixes cost
// on the other keys. So the best set for those keys alone is the best one to add.

part of prefixes

// Whether the parts are the entries that the kept prefixes catch and the others, in any order.
spec fn is_split<Symbol: Equal + Owned>(
  entries: [Entry<Symbol>],
  keep: [List<Symbol>],
  parts: Split<Symbol>,
) -> Bool {
  is_permutation(parts.caught + parts.others, entries)
    and (every entry in parts.caught { is_caught(entry.key, keep) })
    and every entry in parts.others { not is_caught(entry.key, keep) }
}

proof fn split_is_exact<Symbol: Equal + Owned>(
  entries: [Entry<Symbol>],
  sorted: [Entry<Symbol>],
  keep: [List<Symbol>],
  kept: [List<Symbol>],
  parts: Split<Symbol>,
) {
  require is_permutation(sorted, entries), has_all(kept, keep), has_all(keep, kept)
  require parts.caught == sorted.filter(entry => is_caught(entry.key, kept))
  require parts.others == sorted.filter(entry => not is_caught(entry.key, kept))
  claim is_split(entries, keep, parts)
}

proof fn costs_add_up<Symbol: Equal + Owned>(
  entries: [Entry<Symbol>],
  keep: [List<Symbol>],
  parts: Split<Symbol>,
  added: [List<Symbol>],
  whole: [List<Symbol>],
) {
  require is_split(entries, keep, parts), has_all(whole, keep), has_all(whole, added)
  require every prefix in whole { keep.has(prefix) or added.has(prefix) }
  claim cost_of(entries, whole) == total_unwanted(parts.caught) + cost_of(parts.others, added)
  claim spares_protected(entries, whole)
    == (spares_protected(entries, keep) and spares_protected(parts.others, added))

  prove every entry in parts.caught { is_caught(entry.key, whole) }
  prove every entry in parts.others { is_caught(entry.key, whole) == is_caught(entry.key, added) }
  prove cost_of(parts.caught, whole) == total_unwanted(parts.caught)
  prove cost_of(parts.others, whole) == cost_of(parts.others, added)
  prove cost_of(entries, whole) == cost_of(parts.caught + parts.others, whole)
}

proof fn kept_alone<Symbol: Equal + Owned>(
  entries: [Entry<Symbol>],
  keep: [List<Symbol>],
  parts: Split<Symbol>,
) {
  require is_split(entries, keep, parts)
  claim cost_of(entries, keep) == total_unwanted(parts.caught) + total_wanted(parts.others)
  claim total_unwanted(parts.caught) >= 0, 0 <= total_wanted(parts.others) <= total_wanted(entries)
  claim spares_protected(entries, keep)
    == every entry in parts.caught { entry.role is not :protected }

  costs_add_up(entries, keep, parts, keep[..0], keep)
}
