// No set of prefixes gains more than the table says.
//
// The argument goes from the last key to the first. If a key is caught, take the shortest prefix
// that catches it. That prefix catches one node's keys, and no other prefix reaches across the
// start of that node. So the keys before it are a smaller problem of the same kind, with one rule
// fewer.

part of best_prefixes

// Whether no prefix catches both the key at `at` and the one before it.
spec fn is_cut<Symbol: Equal + Owned>(
  entries: [Entry<Symbol>],
  prefixes: [List<Symbol>],
  at: Int,
) -> Bool {
  at <= 0 or at >= entries.size or every prefix in prefixes {
    not (catches(prefix, entries[at - 1].key) and catches(prefix, entries[at].key))
  }
}

// The position of the shortest of the first `count` prefixes that catches a key, or -1.
spec fn shortest<Symbol: Equal + Owned>(
  prefixes: [List<Symbol>],
  key: [Symbol],
  count: Int,
) -> Int {
  require 0 <= count <= prefixes.size
  claim -1 <= result < count
  claim if result >= 0 { catches(prefixes[result], key) }
  claim every i in 0..count {
    if catches(prefixes[i], key) { result >= 0 and prefixes[result].size <= prefixes[i].size }
  }

  decreases count

  if count == 0 { return -1 }
  so_far = shortest(prefixes, key, count - 1)
  last = prefixes[count - 1]
  if catches(last, key) and (so_far < 0 or last.size < prefixes[so_far].size) {
    count - 1
  } else {
    so_far
  }
}

// The best gain from the keys before a position.
spec fn best_before(candidates: [Candidate], rules: Int, position: Int) -> Int {
  best(candidates, rules, ended_by(candidates, position))
}

internal proof fn best_grows(
  candidates: [Candidate],
  fewer: Int,
  more: Int,
  count: Int,
  larger: Int,
) {
  require fewer <= more, 0 <= count <= larger <= candidates.size
  claim best(candidates, fewer, count) <= best(candidates, more, larger)
  decreases larger

  if count < larger {
    best_grows(candidates, fewer, more, count, larger - 1)
  } else if count > 0 {
    earlier = ended_by(candidates[..count - 1], candidates[count - 1].node.start)
    best_grows(candidates, fewer, more, count - 1, count - 1)
    best_grows(candidates, fewer - 1, more - 1, earlier, earlier)
  }
}

proof fn best_before_grows(candidates: [Candidate], fewer: Int, more: Int, start: Int, end: Int) {
  require fewer <= more, start <= end
  claim best_before(candidates, fewer, start) <= best_before(candidates, more, end)

  best_grows(candidates, fewer, more, ended_by(candidates, start), ended_by(candidates, end))
}

proof fn table_weighs(candidates: [Candidate], rules: Int, at: Int) {
  require are_in_order(candidates), rules >= 1, 0 <= at < candidates.size

  spec node = candidates[at].node
  claim best_before(candidates, rules - 1, node.start) + candidates[at].gain
    <= best_before(candidates, rules, node.end)

  prove ended_by(candidates[..at + 1], node.end) == at + 1
  best_grows(candidates, rules, rules, at + 1, ended_by(candidates, node.end))
}

// The table allows for a rule at any safe node, even one that was left out for gaining nothing.
proof fn table_allows<Symbol: Owned>(
  entries: [Entry<Symbol>],
  nodes: [Node],
  candidates: [Candidate],
  rules: Int,
  node: Node,
) {
  require are_candidates(entries, nodes, candidates), are_in_order(candidates)
  require rules >= 1, nodes.has(node), is_safe(entries, node)
  claim best_before(candidates, rules - 1, node.start) + total_gain(entries[node.start..node.end])
    <= best_before(candidates, rules, node.end)

  if candidates.find_where(candidate => candidate.node == node) is some(at) {
    table_weighs(candidates, rules, at)
  } else {
    best_before_grows(candidates, rules - 1, rules, node.start, node.end)
  }
}

// A prefix that reached across the start of the shortest one's run would be shorter still.
proof fn shortest_starts_at_a_cut<Symbol: Equal + Owned>(
  entries: [Entry<Symbol>],
  prefixes: [List<Symbol>],
  at: Int,
  start: Int,
  end: Int,
) {
  require 0 <= start < end <= entries.size,
    0 <= at == shortest(prefixes, entries[end - 1].key, prefixes.size)
  require catches_just(entries, prefixes[at], start, end)
  claim is_cut(entries, prefixes, start)
}

proof fn no_set_gains_more<Symbol: Equal + Owned>(
  entries: [Entry<Symbol>],
  nodes: [Node],
  candidates: [Candidate],
  prefixes: [List<Symbol>],
  end: Int,
) {
  require is_complete(entries, nodes), every node in nodes { node.start < node.end <= entries.size }
  require are_candidates(entries, nodes, candidates), are_in_order(candidates)
  require spares_protected(entries, prefixes),
    0 <= end <= entries.size,
    is_cut(entries, prefixes, end)
  claim gained(entries, prefixes, end) <= best_before(candidates, prefixes.size, end)
  decreases end

  if end == 0 { return }
  key = entries[end - 1].key
  at = shortest(prefixes, key, prefixes.size)
  if at < 0 {
    no_set_gains_more(entries, nodes, candidates, prefixes, end - 1)
    best_before_grows(candidates, prefixes.size, prefixes.size, end - 1, end)
    return
  }

  // The tree is complete, so the search below finds a node.
  prove any node in nodes { catches_just(entries, prefixes[at], node.start, node.end) }
  if nodes.first_where(node => catches_just(entries, prefixes[at], node.start, node.end))
      is some(node) {
    rest = prefixes[..at] + prefixes[at + 1..]
    prove every entry in entries {
      is_caught(entry.key, prefixes)
        == (catches(prefixes[at], entry.key) or is_caught(entry.key, rest))
    }

    // This is why the keys before the node can be treated on their own.
    shortest_starts_at_a_cut(entries, prefixes, at, node.start, end)
    no_set_gains_more(entries, nodes, candidates, rest, node.start)
    caught_run_gains(entries, prefixes, node.start, end)
    table_allows(entries, nodes, candidates, prefixes.size, node)
  }
}

proof fn no_set_costs_less<Symbol: Equal + Owned>(
  entries: [Entry<Symbol>],
  nodes: [Node],
  candidates: [Candidate],
  prefixes: [List<Symbol>],
  budget: Int,
) {
  require is_complete(entries, nodes), every node in nodes { node.start < node.end <= entries.size }
  require are_candidates(entries, nodes, candidates), are_in_order(candidates)
  require spares_protected(entries, prefixes), prefixes.size <= budget
  claim cost_of(entries, prefixes)
    >= total_wanted(entries) - best(candidates, budget, candidates.size)

  no_set_gains_more(entries, nodes, candidates, prefixes, entries.size)
  best_grows(candidates, prefixes.size, budget, ended_by(candidates, entries.size), candidates.size)
}

proof fn cell_has_the_least_cost<Symbol: Equal + Copy + Owned>(
  entries: [Entry<Symbol>],
  sorted: [Entry<Symbol>],
  nodes: [Node],
  candidates: [Candidate],
  budget: Int,
) {
  require sorted.size <= Size.max_items(), candidates.size <= Size.max_items()
  require is_permutation(sorted, entries), is_complete(sorted, nodes)
  require every node in nodes { is_exact(sorted, node) }
  require are_candidates(sorted, nodes, candidates), are_in_order(candidates), budget >= 0

  spec cost = total_wanted(entries) - best(candidates, budget, candidates.size)
  claim is_least_cost(entries, budget, cost)

  cell_is_attained(entries, sorted, nodes, candidates, budget)
  prove every others: List<List<Symbol>> {
    if is_allowed(entries, budget, others) { cost <= cost_of(entries, others) }
  } by {
    no_set_costs_less(sorted, nodes, candidates, others, budget)
  }
}
