// No chosen prefix could be any longer.
//
// A longer prefix catches a narrower node. If it kept every needed key, that node would gain at
// least as much, and the table would have taken it instead.

part of prefixes

proof fn needless_keys_gain_nothing<Symbol: Owned>(entries: [Entry<Symbol>], start: Int, end: Int) {
  require 0 <= start <= end <= entries.size, every i in start..end { not is_needed(entries[i]) }
  claim total_gain(entries[start..end]) <= 0
}

proof fn trimming_loses_nothing<Symbol: Owned>(entries: [Entry<Symbol>], wide: Node, narrow: Node) {
  require wide.start <= narrow.start <= narrow.end <= wide.end <= entries.size
  require every i in wide.start..wide.end {
    if is_needed(entries[i]) { narrow.start <= i < narrow.end }
  }

  claim total_gain(entries[wide.start..wide.end]) <= total_gain(entries[narrow.start..narrow.end])

  needless_keys_gain_nothing(entries, wide.start, narrow.start)
  needless_keys_gain_nothing(entries, narrow.end, wide.end)
}

// A longer prefix lets go of the node's first key or its last.
proof fn longer_is_narrower<Symbol: Equal + Owned>(
  entries: [Entry<Symbol>],
  wide: Node,
  narrow: Node,
  prefix: [Symbol],
  symbol: Symbol,
) {
  require is_deepest(entries, wide), prefix.size == wide.depth
  require narrow.start < narrow.end <= entries.size
  require catches_just(entries, prefix, wide.start, wide.end)
  require catches_just(entries, prefix + [symbol], narrow.start, narrow.end)
  claim wide.start <= narrow.start, narrow.end <= wide.end
  claim wide.start < narrow.start or narrow.end < wide.end

  prove catches(prefix, entries[narrow.start].key) and catches(prefix, entries[narrow.end - 1].key)
  prove not catches(prefix + [symbol], entries[wide.start].key)
    or not catches(prefix + [symbol], entries[wide.end - 1].key)
}

proof fn longer_loses_a_key<Symbol: Equal + Owned>(
  entries: [Entry<Symbol>],
  nodes: [Node],
  candidates: [Candidate],
  rule: Candidate,
  prefix: [Symbol],
  symbol: Symbol,
) {
  require is_complete(entries, nodes), every node in nodes { node.start < node.end <= entries.size }
  require are_candidates(entries, nodes, candidates), candidates.has(rule)
  require beats_its_parts(candidates, rule), is_deepest(entries, rule.node)
  require prefix.size == rule.node.depth,
    catches_just(entries, prefix, rule.node.start, rule.node.end)
  claim would_lose_a_key(entries, prefix, symbol)

  if would_lose_a_key(entries, prefix, symbol) { return }
  longer = prefix + [symbol]
  prove every i in rule.node.start..rule.node.end {
    if is_needed(entries[i]) { catches(longer, entries[i].key) }
  }

  if not (any entry in entries { catches(longer, entry.key) }) {
    needless_keys_gain_nothing(entries, rule.node.start, rule.node.end)
    return
  }

  prove any node in nodes { catches_just(entries, longer, node.start, node.end) }
  if nodes.first_where(node => catches_just(entries, longer, node.start, node.end)) is some(node) {
    longer_is_narrower(entries, rule.node, node, prefix, symbol)
    trimming_loses_nothing(entries, rule.node, node)
    prove is_safe(entries, node)
    prove any other in candidates { other.node == node }
  }
}

proof fn rule_is_longest<Symbol: Equal + Owned>(
  entries: [Entry<Symbol>],
  sorted: [Entry<Symbol>],
  nodes: [Node],
  candidates: [Candidate],
  rule: Candidate,
  prefix: [Symbol],
) {
  require is_permutation(sorted, entries)
  require is_complete(sorted, nodes), every node in nodes { node.start < node.end <= sorted.size }
  require are_candidates(sorted, nodes, candidates), candidates.has(rule)
  require beats_its_parts(candidates, rule), is_deepest(sorted, rule.node)
  require prefix.size == rule.node.depth,
    catches_just(sorted, prefix, rule.node.start, rule.node.end)
  claim is_longest(entries, prefix)

  prove every symbol: Symbol { would_lose_a_key(entries, prefix, symbol) } by {
    longer_loses_a_key(sorted, nodes, candidates, rule, prefix, symbol)
    permutation_has_same_items(sorted, entries)
  }
}
