// The prefix tree of a sorted list of keys, as a binary tree.
//
// A node with many children becomes several branches, which halve its keys as evenly as they can.
// So a budget only ever has to be shared between two halves, and the tree is only deep if the keys
// are long.

import ./entries { Entry }
import ./tree { prefixes_shared_with_next }

// The keys at start..end. A leaf has one key, and any other branch has two halves.
pub data Branch {
  start: Size,
  end: Size,
  // How many symbols the keys all share.
  depth: Size,
  // How many symbols a prefix needs, to catch some of these keys and no others.
  shortest: Int,
  // Where the first half is in the list of branches. The second comes next, and a leaf has 0.
  left: Size,
}

pub fn Branch.is_leaf(self) -> Bool { @end == @start + 1 }

// Whether some prefix catches just these keys, so that a rule can go here.
pub fn Branch.is_node(self) -> Bool { @shortest <= @depth }

// Returns the branches, with the root first and each one before its halves.
internal fn branches_of<Symbol: Ordered + Owned>(entries: [Entry<Symbol>]) -> List<Branch> {
  // How many prefixes catch the keys on both sides of each position.
  shared = List.filled_by(entries.size + 1, at => {
    if at == 0 { 0 } else { prefixes_shared_with_next(entries, at - 1) }
  })

  var branches = List<Branch>(), spans: List<(Size, Size)> = [(0, entries.size)]
  while branches.size < spans.size {
    (start, end) = spans[branches.size]
    shortest = max(shared[start], shared[end])
    if end == start + 1 {
      branches.push(Branch { start, end, depth: entries[start].key.size, shortest, left: 0 })
    } else {
      middle = weakest_link(shared, start, end)
      branches.push(Branch { start, end, depth: shared[middle] - 1, shortest, left: spans.size })
      spans.push((start, middle))
      spans.push((middle, end))
    }
  }

  branches
}

// Returns where neighbors share the least, and of those places the one nearest to the middle.
fn weakest_link(shared: [Size], start: Size, end: Size) -> Size {
  var weakest = start + 1
  for at in start + 2..end {
    is_nearer = weakest + at < start + end
    if shared[at] < shared[weakest] or (shared[at] == shared[weakest] and is_nearer) {
      weakest = at
    }
  }

  weakest
}
