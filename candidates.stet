// Works out what a rule at each node of the prefix tree would gain.

import ./entries { Entry }
import ./tree { Node }

// A node that's worth a rule. Its gain is the wanted weight that it catches, less the unwanted.
pub data Candidate { node: Node, gain: Int }

// What some entries add up to. An i128 has room for any number of the heaviest weights.
data Totals { gain: i128, protected: Size }

// Returns the nodes that catch no protected key and gain something, in the order that they came.
// The wanted weights have to add up to an Int.
pub fn candidates_of<Symbol: Owned>(entries: [Entry<Symbol>], nodes: [Node]) -> List<Candidate> {
  totals = running_totals(entries)
  var candidates = List<Candidate>()
  for node in nodes {
    gain = totals[node.end].gain - totals[node.start].gain
    is_safe = totals[node.end].protected == totals[node.start].protected
    if is_safe and gain > 0 { candidates.push(Candidate { node, gain: Int(gain) }) }
  }

  candidates
}

// Returns the totals of the first 0, 1, 2 … entries.
fn running_totals<Symbol: Owned>(entries: [Entry<Symbol>]) -> List<Totals> {
  var so_far = Totals { gain: 0, protected: 0 }
  var totals: List<Totals> = [so_far]
  for entry in entries {
    match entry.role {
      :wanted(weight) => so_far.gain += weight
      :unwanted(weight) => so_far.gain -= weight
      :protected => so_far.protected += 1
    }

    totals.push(so_far)
  }

  totals
}
