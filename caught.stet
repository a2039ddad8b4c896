// Works out which of the sorted entries are caught. Each function returns a Bool for each entry.

import ./candidates { Candidate }
import ./entries { Entry, is_in_key_order }
import ./meaning { is_caught }
import ./nesting { Placed, verdict }

// This is for any prefixes. Each catches one run of the entries, which begins where the prefix
// itself would go, so no key has to be tried against every prefix.
internal fn caught_by<Symbol: Ordered + Owned>(
  sorted: [Entry<Symbol>],
  prefixes: [List<Symbol>],
) -> List<Bool> {
  proved require is_in_key_order(sorted)
  claim result.size == sorted.size
  claim every at, entry in sorted { result[at] == is_caught(entry.key, prefixes) }

  var caught = List.filled(sorted.size, false)
  for done, prefix in prefixes {
    invariant every at, entry in sorted { caught[at] == is_caught(entry.key, prefixes[..done]) }

    start = sorted.partition_point(entry => entry.key < prefix)
    size = sorted[start..].partition_point(entry => entry.key.starts_with(prefix))
    caught[start..start + size].fill(true)
  }

  caught
}

// Prefixes that were chosen at nodes need no search, since a node is the run that it catches.
internal fn caught_at_nodes(count: Size, chosen: [Candidate]) -> List<Bool> {
  proved require every rule in chosen { rule.node.start < rule.node.end <= count }
  claim result.size == count, every at in 0..count { result[at] == is_covered(chosen, at) }

  var caught = List.filled(count, false)
  for rule in chosen { caught[rule.node.start..rule.node.end].fill(true) }

  caught
}

pub spec fn is_covered(chosen: [Candidate], at: Int) -> Bool {
  any rule in chosen { rule.node.start <= at < rule.node.end }
}

// The same, for rules that may lie inside each other. Each comes after those inside it.
internal fn caught_at_branches(count: Size, placed: [Placed]) -> List<Bool> {
  proved require every rule in placed { rule.branch.start < rule.branch.end <= count }
  claim result.size == count, every at in 0..count { result[at] == verdict(placed, at, false) }

  var caught = List.filled(count, false)
  for rule in reverse placed {
    caught[rule.branch.start..rule.branch.end].fill(rule.sort == :catching)
  }

  caught
}
