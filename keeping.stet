// Works out what the prefixes that a caller keeps already catch.

import ./entries { Entry }

// The entries that some prefixes catch, and all the others. Both are in dictionary order.
pub data Split<Symbol: Owned> { caught: List<Entry<Symbol>>, others: List<Entry<Symbol>> }

// Returns each prefix once, in dictionary order.
pub fn without_repeats<Symbol: Ordered + Copy + Owned>(
  prefixes: [List<Symbol>],
) -> List<List<Symbol>> {
  var distinct = prefixes.sorted()
  distinct.dedup()
  distinct
}

internal fn split<Symbol: Ordered + Copy + Owned>(
  sorted: [Entry<Symbol>],
  prefixes: [List<Symbol>],
) -> Split<Symbol> {
  is_caught = caught_by(sorted, prefixes)
  var parts = Split<Symbol> { caught: [], others: [] }
  for at, entry in sorted {
    if is_caught[at] { parts.caught.push(entry) } else { parts.others.push(entry) }
  }

  parts
}

// Returns whether each of the sorted entries is caught. A prefix catches one run of them, which
// begins where the prefix itself would go, so no key has to be tried against every prefix.
internal fn caught_by<Symbol: Ordered + Owned>(
  sorted: [Entry<Symbol>],
  prefixes: [List<Symbol>],
) -> List<Bool> {
  var caught = List.filled(sorted.size, false)
  for prefix in prefixes {
    start = sorted.partition_point(entry => entry.key < prefix)
    size = sorted[start..].partition_point(entry => entry.key.starts_with(prefix))
    caught[start..start + size].fill(true)
  }

  caught
}
