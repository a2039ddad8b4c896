// Lists the places in a sorted list of keys where a prefix could go: the nodes of its prefix tree.
// That's all that `choose` needs, since its prefixes never nest. Rules that do need branches.stet.
//
// In a sorted list, each prefix catches one run of neighboring keys. So a node is just a range of
// positions, and the tree needs no links and no recursion, however long the keys are.

part proofs/nodes/neighbors_find_the_runs

import ./entries { Entry, catches, is_in_key_order }

// The keys at start..end, which are all those that share their first `depth` symbols.
pub data Node { start: Size, end: Size, depth: Size }

// Whether the node's prefix catches its own keys and no others.
pub spec fn is_exact<Symbol: Equal + Owned>(entries: [Entry<Symbol>], node: Node) -> Bool {
  node.start < node.end <= entries.size
    and node.depth <= entries[node.start].key.size
    and catches_just(entries, entries[node.start].key[..node.depth], node.start, node.end)
}

pub spec fn catches_just<Symbol: Equal + Owned>(
  entries: [Entry<Symbol>],
  prefix: [Symbol],
  start: Int,
  end: Int,
) -> Bool {
  every i in 0..entries.size { catches(prefix, entries[i].key) == (start <= i < end) }
}

// Whether the node's prefix is all that its first and last keys share.
pub spec fn is_deepest<Symbol: Equal + Owned>(entries: [Entry<Symbol>], node: Node) -> Bool {
  opaque

  node.start < node.end <= entries.size
    and node.depth == entries[node.start].key.common_prefix(entries[node.end - 1].key).size
}

// Whether every prefix of every key catches just the keys of some node.
pub spec fn is_complete<Symbol: Equal + Owned>(entries: [Entry<Symbol>], nodes: [Node]) -> Bool {
  opaque

  every at in 0..entries.size {
    every depth in 0..entries[at].key.size + 1 {
      any node in nodes {
        catches_just(entries, entries[at].key[..depth], node.start, node.end)
      }
    }
  }
}

// Nodes are ordered by where they end, and then from the narrowest to the widest.
pub spec fn comes_before(a: Node, b: Node) -> Bool {
  a.end < b.end or (a.end == b.end and a.start > b.start)
}

pub spec fn are_children_first(nodes: [Node]) -> Bool {
  every j in 0..nodes.size {
    every i in 0..j { comes_before(nodes[i], nodes[j]) }
  }
}

// Returns a node for each run that some prefix catches, with children before their parents. Where
// several prefixes catch the same run, the node has the longest.
internal fn nodes_of<Symbol: Ordered + Owned>(entries: [Entry<Symbol>]) -> List<Node> {
  proved require is_in_key_order(entries)
  claim every node in result { is_exact(entries, node) and is_deepest(entries, node) }
  claim is_complete(entries, result), are_children_first(result)

  var nodes = List<Node>()

  // For each prefix of the current key, by length, where the run that it catches begins.
  var starts = List<Size>()
  for at, entry in entries {
    invariant starts.size == links(entries, at)
    invariant every depth in 0..starts.size { starts[depth] == run_start(entries, at, depth) }
    invariant every node in nodes { is_run(entries, node) and node.end <= at }

    starts.grow_to(entry.key.size + 1, at)

    // The prefixes that also catch the next key stay open, and the others' runs end here.
    open = prefixes_shared_with_next(entries, at)
    for depth in reverse open..starts.size {
      invariant are_children_first(nodes), has_runs_before(entries, nodes, at)
      invariant every node in nodes {
        node.end <= at
          or (node.end == at + 1
            and depth < starts.size
            and run_start(entries, at, depth) <= node.start)
      }

      invariant every done in depth..starts.size {
        has_node(nodes, run_start(entries, at, done), at + 1)
      }

      proof deeper_runs_start_later(entries, at, depth)
      is_longest = depth == entry.key.size or starts[depth] != starts[depth + 1]
      if is_longest {
        node = Node { start: starts[depth], end: at + 1, depth }
        proof run_is_deepest(entries, node)
        nodes.push(node)
      }
    }

    starts.truncate(open)
  }

  prove every node in nodes { is_exact(entries, node) } by { run_is_exact(entries, node) }
  proof runs_are_complete(entries, nodes)
  nodes
}

// Counts the prefixes of one key that catch the next key too. The empty prefix is one of them.
internal fn prefixes_shared_with_next<Symbol: Equal + Owned>(
  entries: [Entry<Symbol>],
  at: Size,
) -> Size {
  proved require at < entries.size
  claim result == links(entries, at + 1)

  next = entries.get(at + 1) else return 0
  entries[at].key.common_prefix(next.key).size + 1
}
