// Why comparing each key with its neighbor finds the runs that prefixes catch.

part of nodes

// How many prefixes catch both the key at `at` and the one before it.
internal spec fn links<Symbol: Equal + Owned>(entries: [Entry<Symbol>], at: Int) -> Int {
  opaque

  claim result >= 0
  claim (result > 0) == (0 < at < entries.size)
  claim if result > 0 {
    result <= min(entries[at - 1].key.size, entries[at].key.size) + 1
  }

  if 0 < at < entries.size {
    entries[at - 1].key.common_prefix(entries[at].key).size + 1
  } else {
    0
  }
}

// How far back from `at` each key shares `depth` symbols with the one before it.
spec fn run_start<Symbol: Equal + Owned>(entries: [Entry<Symbol>], at: Int, depth: Int) -> Int {
  claim result <= at
  claim if at >= 0 { result >= 0 }

  if at > 0 and depth < links(entries, at) { run_start(entries, at - 1, depth) } else { at }
}

spec fn is_run<Symbol: Equal + Owned>(entries: [Entry<Symbol>], node: Node) -> Bool {
  0 < node.end <= entries.size
    and links(entries, node.end) <= node.depth <= entries[node.end - 1].key.size
    and node.start == run_start(entries, node.end - 1, node.depth)
}

spec fn has_node(nodes: [Node], start: Int, end: Int) -> Bool {
  any node in nodes { node.start == start and node.end == end }
}

// Whether there's a node for each run whose last key comes before `limit`.
spec fn has_runs_before<Symbol: Equal + Owned>(
  entries: [Entry<Symbol>],
  nodes: [Node],
  limit: Int,
) -> Bool {
  every at in 0..min(limit, entries.size) {
    every depth in links(entries, at + 1)..entries[at].key.size + 1 {
      has_node(nodes, run_start(entries, at, depth), at + 1)
    }
  }
}

// A prefix that catches two sorted keys catches those between them.
internal proof fn between<Symbol: Ordered + Owned>(
  entries: [Entry<Symbol>],
  prefix: [Symbol],
  i: Int,
  j: Int,
  k: Int,
) {
  require is_in_key_order(entries), 0 <= i <= j <= k < entries.size
  require catches(prefix, entries[i].key), catches(prefix, entries[k].key)
  claim catches(prefix, entries[j].key)
}

proof fn caught_back_to_start<Symbol: Ordered + Owned>(
  entries: [Entry<Symbol>],
  prefix: [Symbol],
  at: Int,
) {
  require is_in_key_order(entries), 0 <= at < entries.size, catches(prefix, entries[at].key)
  claim every i in 0..at + 1 {
    catches(prefix, entries[i].key) == (run_start(entries, at, prefix.size) <= i)
  }

  decreases at

  if at > 0 {
    if prefix.size < links(entries, at) { caught_back_to_start(entries, prefix, at - 1) }
  }
}

proof fn catches_its_run<Symbol: Ordered + Owned>(
  entries: [Entry<Symbol>],
  prefix: [Symbol],
  last: Int,
) {
  require is_in_key_order(entries), 0 <= last < entries.size, catches(prefix, entries[last].key)
  require links(entries, last + 1) <= prefix.size
  claim catches_just(entries, prefix, run_start(entries, last, prefix.size), last + 1)

  caught_back_to_start(entries, prefix, last)

  // The prefix misses the next key, so in a sorted list it misses all the later ones.
  prove every i in last + 1..entries.size { not catches(prefix, entries[i].key) } by {
    // If it caught a later key, it would catch the next one too.
    between(entries, prefix, last, last + 1, i)
  }
}

proof fn run_is_exact<Symbol: Ordered + Owned>(entries: [Entry<Symbol>], node: Node) {
  require is_in_key_order(entries), is_run(entries, node)
  claim is_exact(entries, node)

  prefix = entries[node.end - 1].key[..node.depth]
  catches_its_run(entries, prefix, node.end - 1)
}

// If the first key shared one more symbol with the last, the longer prefix would have the same run.
proof fn run_is_deepest<Symbol: Ordered + Owned>(entries: [Entry<Symbol>], node: Node) {
  require is_in_key_order(entries), is_run(entries, node)
  require node.depth == entries[node.end - 1].key.size
    or node.start != run_start(entries, node.end - 1, node.depth + 1)
  claim is_deepest(entries, node)

  last = entries[node.end - 1].key
  caught_back_to_start(entries, last[..node.depth], node.end - 1)
  if node.depth < last.size {
    caught_back_to_start(entries, last[..node.depth + 1], node.end - 1)
  }
}

proof fn deeper_runs_start_later<Symbol: Equal + Owned>(
  entries: [Entry<Symbol>],
  at: Int,
  depth: Int,
) {
  claim run_start(entries, at, depth) <= run_start(entries, at, depth + 1)
}

// Follows a prefix to the last key that it catches, where its node was made.
proof fn prefix_has_node<Symbol: Ordered + Owned>(
  entries: [Entry<Symbol>],
  nodes: [Node],
  prefix: [Symbol],
  at: Int,
) {
  require is_in_key_order(entries), has_runs_before(entries, nodes, entries.size)
  require 0 <= at < entries.size, catches(prefix, entries[at].key)
  claim any node in nodes { catches_just(entries, prefix, node.start, node.end) }
  decreases entries.size - at

  if prefix.size < links(entries, at + 1) {
    prefix_has_node(entries, nodes, prefix, at + 1)
  } else {
    catches_its_run(entries, prefix, at)
  }
}

proof fn runs_are_complete<Symbol: Ordered + Owned>(entries: [Entry<Symbol>], nodes: [Node]) {
  require is_in_key_order(entries), has_runs_before(entries, nodes, entries.size)
  claim is_complete(entries, nodes)

  prove every at in 0..entries.size {
    every depth in 0..entries[at].key.size + 1 {
      any node in nodes {
        catches_just(entries, entries[at].key[..depth], node.start, node.end)
      }
    }
  } by {
    prefix_has_node(entries, nodes, entries[at].key[..depth], at)
  }
}
