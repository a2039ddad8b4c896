// Works out what a rule at each node of the prefix tree would gain.

import ./entries { Entry, total_gain }
import ./meaning { total_wanted }
import ./nodes as tree { Node, are_children_first, comes_before }

// A node that's worth a rule. Its gain is the wanted weight that it catches, less the unwanted.
pub data Candidate { node: Node, gain: Int }

// What some entries add up to. An i128 has room for any number of the heaviest weights.
data Totals { gain: i128, protected: Size }

pub spec fn is_safe<Symbol: Owned>(entries: [Entry<Symbol>], node: Node) -> Bool {
  node.start < node.end <= entries.size
    and every i in node.start..node.end { entries[i].role is not :protected }
}

pub spec fn is_worth_a_rule<Symbol: Owned>(entries: [Entry<Symbol>], node: Node) -> Bool {
  is_safe(entries, node) and total_gain(entries[node.start..node.end]) > 0
}

// Whether the candidates are just the nodes that are worth a rule, each with its true gain.
pub spec fn are_candidates<Symbol: Owned>(
  entries: [Entry<Symbol>],
  nodes: [Node],
  candidates: [Candidate],
) -> Bool {
  (every candidate in candidates {
    nodes.has(candidate.node)
      and is_worth_a_rule(entries, candidate.node)
      and candidate.gain == total_gain(entries[candidate.node.start..candidate.node.end])
  })
    and every node in nodes {
      if is_worth_a_rule(entries, node) {
        any candidate in candidates { candidate.node == node }
      }
    }
}

// Whether no candidate is empty, and they're in the tree's order.
pub spec fn are_in_order(candidates: [Candidate]) -> Bool {
  every j in 0..candidates.size {
    candidates[j].node.start < candidates[j].node.end
      and every i in 0..j { comes_before(candidates[i].node, candidates[j].node) }
  }
}

// Returns the nodes that catch no protected key and gain something, in the order that they came.
internal fn candidates_of<Symbol: Owned>(
  entries: [Entry<Symbol>],
  nodes: [Node],
) -> List<Candidate> {
  proved require total_wanted(entries) <= Int.max_value()
  proved require are_children_first(nodes),
    every node in nodes { node.start < node.end <= entries.size }
  claim are_candidates(entries, nodes, result), are_in_order(result)

  totals = running_totals(entries)
  var candidates = List<Candidate>()
  for at, node in nodes {
    // The nodes so far have been sifted, and those that were kept come before all the rest.
    invariant are_candidates(entries, nodes[..at], candidates), are_in_order(candidates)
    invariant every candidate in candidates {
      every i in at..nodes.size { comes_before(candidate.node, nodes[i]) }
    }

    prove totals[node.end].gain - totals[node.start].gain
      == total_gain(entries[node.start..node.end])
    proof gain_is_within_reach(entries, node.start, node.end)
    gain = totals[node.end].gain - totals[node.start].gain
    spares_protected = totals[node.end].protected == totals[node.start].protected
    prove spares_protected == is_safe(entries, node) by {
      prove entries[..node.end] == entries[..node.start] + entries[node.start..node.end]
    }

    if spares_protected and gain > 0 { candidates.push(Candidate { node, gain: Int(gain) }) }
  }

  candidates
}

// Returns the totals of the first 0, 1, 2 … entries.
fn running_totals<Symbol: Owned>(entries: [Entry<Symbol>]) -> List<Totals> {
  claim result.size == entries.size + 1
  claim every at, totals in result {
    totals.gain == total_gain(entries[..at])
      and totals.protected == entries[..at].count(entry => entry.role is :protected)
  }

  var so_far = Totals { gain: 0, protected: 0 }
  var totals: List<Totals> = [so_far]
  for at, entry in entries {
    invariant totals.size == at + 1 and so_far == totals[at]

    match entry.role {
      :wanted(weight) => so_far.gain += weight
      :unwanted(weight) => so_far.gain -= weight
      :protected => so_far.protected += 1
    }

    totals.push(so_far)
  }

  totals
}

proof fn gain_is_within_reach<Symbol: Owned>(entries: [Entry<Symbol>], start: Int, end: Int) {
  require 0 <= start <= end <= entries.size
  claim -Int.max_value() * (end - start) <= total_gain(entries[start..end]) <= total_wanted(entries)
}
