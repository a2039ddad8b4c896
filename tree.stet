// The prefix tree of a sorted list of keys.
//
// In a sorted list, each prefix catches one run of neighboring keys. So a node is just a range of
// positions, and the tree needs no links and no recursion, however long the keys are.

import ./entries { Entry }

// The keys at start..end, which are all those that share their first `depth` symbols.
pub data Node { start: Size, end: Size, depth: Size }

// Returns a node for each run that some prefix catches, with children before their parents. Where
// several prefixes catch the same run, the node has the longest.
pub fn nodes_of<Symbol: Equal + Owned>(entries: [Entry<Symbol>]) -> List<Node> {
  var nodes = List<Node>()

  // For each prefix of the current key, by length, where the run that it catches begins.
  var starts = List<Size>()
  for at, entry in entries {
    starts.grow_to(entry.key.size + 1, at)

    // The prefixes that also catch the next key stay open, and the others' runs end here.
    open = prefixes_shared_with_next(entries, at)
    for depth in reverse open..starts.size {
      is_longest = depth == entry.key.size or starts[depth] != starts[depth + 1]
      if is_longest {
        nodes.push(Node { start: starts[depth], end: at + 1, depth })
      }
    }

    starts.truncate(open)
  }

  nodes
}

// Counts the prefixes of one key that catch the next key too. The empty prefix is one of them.
fn prefixes_shared_with_next<Symbol: Equal + Owned>(entries: [Entry<Symbol>], at: Size) -> Size {
  next = entries.get(at + 1) else return 0
  entries[at].key.common_prefix(next.key).size + 1
}
