// No chosen prefix could be any longer.

part of prefixes

// A longer prefix lets go of the node's first key or its last.
proof fn deepest_is_longest<Symbol: Equal + Owned>(
  entries: [Entry<Symbol>],
  sorted: [Entry<Symbol>],
  node: Node,
  prefix: [Symbol],
) {
  require is_permutation(sorted, entries), is_deepest(sorted, node), prefix.size == node.depth
  require catches_just(sorted, prefix, node.start, node.end)
  claim is_longest(entries, prefix)

  prove every symbol: Symbol {
    any entry in entries {
      catches(prefix, entry.key) and not catches(prefix + [symbol], entry.key)
    }
  } by {
    prove not catches(prefix + [symbol], sorted[node.start].key)
      or not catches(prefix + [symbol], sorted[node.end - 1].key)
    permutation_has_same_items(sorted, entries)
  }
}
