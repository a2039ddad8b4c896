// The order of the entries makes no difference to the candidates.
//
// Sorting leaves only the entries of one key in the caller's order, and a node has all of those or
// none. So the nodes and their gains are the same, and there's just one order for them.

part of proved

spec fn have_same_keys<Symbol: Equal + Owned>(a: [Entry<Symbol>], b: [Entry<Symbol>]) -> Bool {
  a.size == b.size and every i in 0..a.size { a[i].key == b[i].key }
}

// All that `nodes_of` and `candidates_of` claim.
spec fn is_worked_out<Symbol: Equal + Owned>(
  sorted: [Entry<Symbol>],
  nodes: [Node],
  candidates: [Candidate],
) -> Bool {
  (every node in nodes { is_exact(sorted, node) and is_deepest(sorted, node) })
    and is_complete(sorted, nodes)
    and are_candidates(sorted, nodes, candidates)
    and are_in_order(candidates)
}

proof fn keys_line_up<Symbol: Ordered + Owned>(a: [Entry<Symbol>], b: [Entry<Symbol>]) {
  require is_permutation(a, b), is_in_key_order(a), is_in_key_order(b)
  claim have_same_keys(a, b)

  permutation_sorted(a.map(entry => entry.key), b.map(entry => entry.key), (x, y) => x < y)
}

proof fn run_is_a_filter<Symbol: Equal + Owned>(
  sorted: [Entry<Symbol>],
  prefix: [Symbol],
  node: Node,
) {
  require node.start < node.end <= sorted.size, catches_just(sorted, prefix, node.start, node.end)
  claim sorted[node.start..node.end] == sorted.filter(entry => catches(prefix, entry.key))

  prove sorted[..node.start].filter(entry => catches(prefix, entry.key)) == []
  prove sorted[node.end..].filter(entry => catches(prefix, entry.key)) == []

  // The filter drops all that's outside the run, and keeps all that's inside it.
  prove sorted[node.start..node.end].filter(entry => catches(prefix, entry.key))
    == sorted[node.start..node.end]
}

proof fn node_has_same_entries<Symbol: Equal + Owned>(
  a: [Entry<Symbol>],
  b: [Entry<Symbol>],
  node: Node,
) {
  require is_permutation(a, b), have_same_keys(a, b), is_exact(a, node)
  claim total_gain(a[node.start..node.end]) == total_gain(b[node.start..node.end])
  claim if is_safe(a, node) { is_safe(b, node) }

  prefix = a[node.start].key[..node.depth]
  run_is_a_filter(a, prefix, node)
  run_is_a_filter(b, prefix, node)
}

proof fn node_is_in_both<Symbol: Equal + Owned>(
  a: [Entry<Symbol>],
  b: [Entry<Symbol>],
  b_nodes: [Node],
  node: Node,
) {
  require have_same_keys(a, b), is_exact(a, node), is_deepest(a, node)
  require is_complete(b, b_nodes), every other in b_nodes { is_deepest(b, other) }
  claim b_nodes.has(node)
}

proof fn candidates_are_in_both<Symbol: Equal + Owned>(
  a: [Entry<Symbol>],
  b: [Entry<Symbol>],
  a_nodes: [Node],
  b_nodes: [Node],
  a_candidates: [Candidate],
  b_candidates: [Candidate],
) {
  require is_permutation(a, b), have_same_keys(a, b)
  require is_worked_out(a, a_nodes, a_candidates), is_worked_out(b, b_nodes, b_candidates)
  claim every candidate in a_candidates { b_candidates.has(candidate) } by {
    node_has_same_entries(a, b, candidate.node)
    node_is_in_both(a, b, b_nodes, candidate.node)
  }
}

proof fn same_keys_give_the_same_prefixes<Symbol: Equal + Owned>(
  a: [Entry<Symbol>],
  b: [Entry<Symbol>],
  a_candidates: [Candidate],
  b_candidates: [Candidate],
  limit: Int,
  first: [List<Symbol>],
  second: [List<Symbol>],
) {
  require have_same_keys(a, b), a_candidates == b_candidates
  require are_picked(a, fewest_picked(a_candidates, limit), first)
  require are_picked(b, fewest_picked(b_candidates, limit), second)
  claim first == second
}

proof fn candidates_agree<Symbol: Equal + Owned>(
  a: [Entry<Symbol>],
  b: [Entry<Symbol>],
  a_nodes: [Node],
  b_nodes: [Node],
  a_candidates: [Candidate],
  b_candidates: [Candidate],
) {
  require is_permutation(a, b), have_same_keys(a, b)
  require is_worked_out(a, a_nodes, a_candidates), is_worked_out(b, b_nodes, b_candidates)
  claim a_candidates == b_candidates

  candidates_are_in_both(a, b, a_nodes, b_nodes, a_candidates, b_candidates)
  candidates_are_in_both(b, a, b_nodes, a_nodes, b_candidates, a_candidates)
  same_members_sorted(a_candidates, b_candidates, (x, y) => comes_before(x.node, y.node))
}

// Some prefixes have just one dictionary order.
proof fn one_order<Symbol: Ordered + Owned>(a: [List<Symbol>], b: [List<Symbol>]) {
  require is_permutation(a, b), are_sorted_and_different(a)
  require are_sorted_and_different(b) or are_sorted_and_separate(b)
  claim a == b

  permutation_sorted(a, b, (x, y) => x < y)
}
