// Works out what the prefixes that a caller keeps already catch.

part proofs/keeping/best_to_add

import ./caught { caught_by }
import ./entries { Entry, catches, is_in_key_order }
import ./meaning {
  are_added_longest, are_sorted_and_different, are_sorted_and_separate, cost_of, has_all,
  is_allowed, is_allowed_keeping, is_attainable, is_attainable_keeping, is_caught, is_least_cost,
  is_least_cost_keeping, is_longest, spares_protected, total_unwanted, total_wanted,
  would_lose_a_key,
}

// The entries that some prefixes catch, and all the others. Both are in dictionary order.
pub data Split<Symbol: Owned> { caught: List<Entry<Symbol>>, others: List<Entry<Symbol>> }

// Returns the prefixes in dictionary order.
pub fn in_order<Symbol: Ordered + Copy + Owned>(prefixes: [List<Symbol>]) -> List<List<Symbol>> {
  claim is_permutation(result, prefixes)
  claim every j in 0..result.size {
    every i in 0..j { not (result[j] < result[i]) }
  }

  prove is_strict_weak_order(prefixes, (a, b) => a < b)
  prefixes.sorted()
}

// Returns each prefix once, in dictionary order.
pub fn without_repeats<Symbol: Ordered + Copy + Owned>(
  prefixes: [List<Symbol>],
) -> List<List<Symbol>> {
  claim are_sorted_and_different(result), has_all(result, prefixes), has_all(prefixes, result)

  var distinct = in_order(prefixes)
  distinct.dedup()
  prove every j in 0..distinct.size {
    every i in 0..j { not (distinct[j] < distinct[i]) }
  }

  prove every j in 1..distinct.size { distinct[j - 1] < distinct[j] }
  distinct
}

internal fn split<Symbol: Ordered + Copy + Owned>(
  sorted: [Entry<Symbol>],
  prefixes: [List<Symbol>],
) -> Split<Symbol> {
  proved require is_in_key_order(sorted)
  claim result.caught == sorted.filter(entry => is_caught(entry.key, prefixes))
  claim result.others == sorted.filter(entry => not is_caught(entry.key, prefixes))

  caught = caught_by(sorted, prefixes)
  var parts = Split<Symbol> { caught: [], others: [] }
  for at, entry in sorted {
    if caught[at] { parts.caught.push(entry) } else { parts.others.push(entry) }
  }

  parts
}
