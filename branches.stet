// Halves a sorted list of keys again and again, into the binary tree that `choose_for` works on.
// Its rules may nest, so it has to know what lies inside each node, which nodes.stet doesn't say.
//
// A node with many children becomes several branches, which halve its keys as evenly as they can.
// So a budget only ever has to be shared between two halves, and the tree is only deep if the keys
// are long.

part proofs/branches/halving_makes_the_tree

import ./entries { Entry, catches, is_in_key_order }
import ./nodes as tree { between, links, prefixes_shared_with_next }

// The keys at start..end. A leaf has one key, and any other branch has two halves.
pub data Branch {
  start: Size,
  end: Size,
  // How many symbols the keys all share.
  depth: Size,
  // How many symbols a prefix needs, to catch some of these keys and no others.
  shortest: Int,
  // Where the first half is in the list of branches. The second comes next, and a leaf has 0.
  left: Size,
}

pub fn Branch.is_leaf(self) -> Bool { @end == @start + 1 }

// Whether some prefix catches just these keys, so that a rule can go here.
pub fn Branch.is_node(self) -> Bool { @shortest <= @depth }

// Whether the branches make a binary tree over `count` keys, with each one before its halves.
pub spec fn is_tree(branches: [Branch], count: Int) -> Bool {
  branches.size > 0
    and branches[0].start == 0
    and branches[0].end == count
    and branches[0].shortest == 0
    and every at in 0..branches.size { is_linked(branches, at, count) }
}

pub spec fn is_linked(branches: [Branch], at: Int, count: Int) -> Bool {
  require 0 <= at < branches.size

  branch = branches[at]
  branch.start < branch.end <= count
    and 0 <= branch.shortest <= branch.depth + 1
    and (branch.is_leaf()
      or (at < branch.left < branches.size - 1
        and are_halves(branch, branches[branch.left], branches[branch.left + 1])))
}

pub spec fn are_halves(whole: Branch, left: Branch, right: Branch) -> Bool {
  left.start == whole.start
    and left.end == right.start
    and right.end == whole.end
    and whole.start < left.end < whole.end
    and left.shortest == right.shortest == whole.depth + 1
}

// Whether the branch's `depth` and `shortest` are true of its keys.
pub spec fn describes<Symbol: Equal + Owned>(entries: [Entry<Symbol>], branch: Branch) -> Bool {
  opaque

  if not (branch.start < branch.end <= entries.size) { return false }
  first = entries[branch.start].key
  branch.depth <= first.size
    and (branch.depth == first.size or not branch.is_leaf())
    and (every i in branch.start..branch.end { catches(first[..branch.depth], entries[i].key) })
    and every i in branch.start..branch.end {
      every j in 0..entries.size {
        branch.start <= j < branch.end
          or entries[i].key.common_prefix(entries[j].key).size < branch.shortest
      }
    }
}

// The keys of a branch that's still to be made.
data Span { start: Size, end: Size }

// Returns the branches, with the root first and each one before its halves.
internal fn branches_of<Symbol: Ordered + Owned>(entries: [Entry<Symbol>]) -> List<Branch> {
  proved require is_in_key_order(entries), entries.size > 0
  claim is_tree(result, entries.size), every branch in result { describes(entries, branch) }

  // How many prefixes catch the keys on both sides of each position.
  shared: List<Size> = List.filled_by(entries.size + 1, at => {
    if at == 0 { 0 } else { prefixes_shared_with_next(entries, at - 1) }
  })

  sizes: List<Size> = entries.map(entry => entry.key.size)
  branches = halved(shared, sizes)
  prove every branch in branches { describes(entries, branch) } by {
    neighbors_tell_all(entries, shared, sizes, branch)
  }

  branches
}

fn halved(shared: [Size], sizes: [Size]) -> List<Branch> {
  proved require are_links(shared, sizes)
  claim terminates
  claim is_tree(result, sizes.size), every branch in result { is_measured(shared, sizes, branch) }

  var branches = List<Branch>(), spans: List<Span> = [Span { start: 0, end: sizes.size }]
  while branches.size < spans.size {
    invariant branches.size <= spans.size,
      spans.size > 0,
      spans[0] == Span { start: 0, end: sizes.size }
    invariant every span in spans { is_whole(shared, span) }
    invariant every at, branch in branches { is_made(shared, spans, at, branch) }
    invariant every branch in branches { is_measured(shared, sizes, branch) }
    decreases work_in(spans) - work_in(spans[..branches.size])

    Span { start, end } = spans[branches.size]
    shortest = max(shared[start], shared[end])
    if end == start + 1 {
      branches.push(Branch { start, end, depth: sizes[start], shortest, left: 0 })
    } else {
      middle = weakest_link(shared, start, end)
      branches.push(Branch { start, end, depth: shared[middle] - 1, shortest, left: spans.size })
      spans.push(Span { start, end: middle })
      spans.push(Span { start: middle, end })
    }
  }

  branches
}

// Returns where neighbors share the least, and of those places the one nearest to the middle.
fn weakest_link(shared: [Size], start: Size, end: Size) -> Size {
  proved require start + 1 < end < shared.size
  claim start < result < end, every at in start + 1..end { shared[result] <= shared[at] }

  var weakest = start + 1
  for at in start + 2..end {
    is_nearer = weakest + at < start + end
    if shared[at] < shared[weakest] or (shared[at] == shared[weakest] and is_nearer) {
      weakest = at
    }
  }

  weakest
}
