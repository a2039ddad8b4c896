// No chosen prefix could be any longer.
//
// A longer prefix catches a narrower node. If it kept every needed key, that node would gain at
// least as much, and the table would have taken it instead.

part of best_prefixes

proof fn trimming_loses_nothing<Symbol: Owned>(entries: [Entry<Symbol>], wide: Node, narrow: Node) {
  require wide.start <= narrow.start <= narrow.end <= wide.end <= entries.size
  require every i in wide.start..wide.end {
    if is_needed(entries[i]) { narrow.start <= i < narrow.end }
  }

  claim total_gain(entries[wide.start..wide.end]) <= total_gain(entries[narrow.start..narrow.end])
}

proof fn longer_loses_a_key<Symbol: Equal + Owned>(
  entries: [Entry<Symbol>],
  nodes: [Node],
  candidates: [Candidate],
  rule: Candidate,
  prefix: [Symbol],
  symbol: Symbol,
) {
  require is_complete(entries, nodes), every node in nodes { node.start < node.end <= entries.size }
  require are_candidates(entries, nodes, candidates), candidates.has(rule)
  require beats_its_parts(candidates, rule), is_deepest(entries, rule.node)
  require prefix.size == rule.node.depth,
    catches_just(entries, prefix, rule.node.start, rule.node.end)
  claim would_lose_a_key(entries, prefix, symbol)

  if would_lose_a_key(entries, prefix, symbol) { return }
  longer = prefix + [symbol]

  // The rule gains something, so it has a needed key, which the longer prefix would have kept.
  if not (any entry in entries { catches(longer, entry.key) }) { return }

  if nodes.first_where(node => catches_just(entries, longer, node.start, node.end)) is some(node) {
    // The longer prefix lets go of the rule's first key or its last, so its node is narrower.
    prove rule.node.start < node.start or node.end < rule.node.end
    trimming_loses_nothing(entries, rule.node, node)

    // So that node is a candidate that the rule doesn't beat.
    prove any other in candidates { other.node == node and other.gain >= rule.gain }
  }
}

proof fn rule_is_longest<Symbol: Equal + Owned>(
  entries: [Entry<Symbol>],
  sorted: [Entry<Symbol>],
  nodes: [Node],
  candidates: [Candidate],
  rule: Candidate,
  prefix: [Symbol],
) {
  require is_permutation(sorted, entries)
  require is_complete(sorted, nodes), every node in nodes { node.start < node.end <= sorted.size }
  require are_candidates(sorted, nodes, candidates), candidates.has(rule)
  require beats_its_parts(candidates, rule), is_deepest(sorted, rule.node)
  require prefix.size == rule.node.depth,
    catches_just(sorted, prefix, rule.node.start, rule.node.end)
  claim is_longest(entries, prefix)

  prove every symbol: Symbol { would_lose_a_key(entries, prefix, symbol) } by {
    longer_loses_a_key(sorted, nodes, candidates, rule, prefix, symbol)
  }
}
