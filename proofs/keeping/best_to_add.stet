// A set that has the kept prefixes costs what they wrongly catch, plus what its other prefixes cost
// on the other keys. So the best set for those keys alone is the best one to add.

part of keeping

// Whether the parts are the entries that the kept prefixes catch and the others, in any order.
spec fn is_split<Symbol: Equal + Owned>(
  entries: [Entry<Symbol>],
  keep: [List<Symbol>],
  parts: Split<Symbol>,
) -> Bool {
  is_permutation(parts.caught + parts.others, entries)
    and (every entry in parts.caught { is_caught(entry.key, keep) })
    and every entry in parts.others { not is_caught(entry.key, keep) }
}

internal proof fn split_is_exact<Symbol: Equal + Owned>(
  entries: [Entry<Symbol>],
  sorted: [Entry<Symbol>],
  keep: [List<Symbol>],
  kept: [List<Symbol>],
  parts: Split<Symbol>,
) {
  require is_permutation(sorted, entries), has_all(kept, keep), has_all(keep, kept)
  require parts.caught == sorted.filter(entry => is_caught(entry.key, kept))
  require parts.others == sorted.filter(entry => not is_caught(entry.key, kept))
  claim is_split(entries, keep, parts)
}

internal proof fn costs_add_up<Symbol: Equal + Owned>(
  entries: [Entry<Symbol>],
  keep: [List<Symbol>],
  parts: Split<Symbol>,
  added: [List<Symbol>],
  whole: [List<Symbol>],
) {
  require is_split(entries, keep, parts), has_all(whole, keep), has_all(whole, added)
  require every prefix in whole { keep.has(prefix) or added.has(prefix) }
  claim cost_of(entries, whole) == total_unwanted(parts.caught) + cost_of(parts.others, added)
  claim spares_protected(entries, whole)
    == (spares_protected(entries, keep) and spares_protected(parts.others, added))

  prove every entry in parts.caught { is_caught(entry.key, whole) }
  prove every entry in parts.others { is_caught(entry.key, whole) == is_caught(entry.key, added) }
  prove cost_of(parts.caught, whole) == total_unwanted(parts.caught)
}

internal proof fn kept_alone<Symbol: Equal + Owned>(
  entries: [Entry<Symbol>],
  keep: [List<Symbol>],
  parts: Split<Symbol>,
) {
  require is_split(entries, keep, parts)
  claim cost_of(entries, keep) == total_unwanted(parts.caught) + total_wanted(parts.others)
  claim total_unwanted(parts.caught) >= 0, 0 <= total_wanted(parts.others) <= total_wanted(entries)

  costs_add_up(entries, keep, parts, keep[..0], keep)
  prove total_wanted(entries) == total_wanted(parts.caught + parts.others)
}

internal proof fn protected_keys_show<Symbol: Equal + Owned>(
  entries: [Entry<Symbol>],
  keep: [List<Symbol>],
  parts: Split<Symbol>,
) {
  require is_split(entries, keep, parts)
  claim every entry in parts.caught { entries.has(entry) }
  claim spares_protected(entries, keep)
    == every entry in parts.caught { entry.role is not :protected }
}

// The kept prefixes take up their places in any set that has them, whatever else it holds.
proof fn kept_take_up_room<Symbol: Ordered + Owned>(kept: [List<Symbol>], whole: [List<Symbol>]) {
  require are_sorted_and_different(kept), has_all(whole, kept)
  claim whole.filter(prefix => not kept.has(prefix)).size <= whole.size - kept.size

  pigeonhole(kept, prefix => prefix, whole.filter(prefix => kept.has(prefix)))
}

internal proof fn best_to_add<Symbol: Ordered + Owned>(
  entries: [Entry<Symbol>],
  keep: [List<Symbol>],
  kept: [List<Symbol>],
  parts: Split<Symbol>,
  room: Int,
  used: Int,  // This is small enough for a list that code can hold, and `room` needn't be.
  cost: Int,
) {
  require is_split(entries, keep, parts), spares_protected(entries, keep)
  require are_sorted_and_different(kept), has_all(kept, keep), has_all(keep, kept)
  require is_least_cost(parts.others, room, cost), is_attainable(parts.others, used, cost)
  require used <= room, kept.size + used <= Size.max_items()

  spec total = total_unwanted(parts.caught) + cost
  claim is_least_cost_keeping(entries, keep, kept.size + room, total)

  prove every added: List<List<Symbol>> {
    if is_allowed(parts.others, used, added) and cost_of(parts.others, added) == cost {
      is_attainable_keeping(entries, keep, kept.size + room, total)
    }
  } by {
    costs_add_up(entries, keep, parts, added, kept + added)
  }

  prove every whole: List<List<Symbol>> {
    if is_allowed_keeping(entries, keep, kept.size + room, whole) {
      total <= cost_of(entries, whole)
    }
  } by {
    kept_take_up_room(kept, whole)
    costs_add_up(entries, keep, parts, whole.filter(prefix => not kept.has(prefix)), whole)
  }
}

internal proof fn added_are_longest<Symbol: Equal + Owned>(
  entries: [Entry<Symbol>],
  keep: [List<Symbol>],
  parts: Split<Symbol>,
  added: [List<Symbol>],
  whole: [List<Symbol>],
) {
  require is_split(entries, keep, parts), every prefix in added { is_longest(parts.others, prefix) }
  require every prefix in whole { keep.has(prefix) or added.has(prefix) }
  claim are_added_longest(entries, keep, whole)

  open = entries.filter(entry => not is_caught(entry.key, keep))
  prove every prefix in added { is_longest(open, prefix) }
}

// An added prefix catches a key that no kept one does, so it isn't one of them.
internal proof fn added_are_new<Symbol: Ordered + Owned>(
  entries: [Entry<Symbol>],
  keep: [List<Symbol>],
  kept: [List<Symbol>],
  parts: Split<Symbol>,
  added: [List<Symbol>],
  whole: [List<Symbol>],
) {
  require is_split(entries, keep, parts), has_all(keep, kept)
  require are_sorted_and_different(kept), are_sorted_and_separate(added)
  require every prefix in added {
    any entry in parts.others { catches(prefix, entry.key) }
  }

  require is_permutation(whole, kept + added)
  require every j in 0..whole.size {
    every i in 0..j { not (whole[j] < whole[i]) }
  }

  claim are_sorted_and_different(whole)
}
