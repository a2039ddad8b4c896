// The cost that's shown for each smaller budget is one that some allowed set of prefixes has.
//
// The lemmas that call `prefixes_of` require lists that code can hold. Only an importer's proof
// needs that said, so it's test/importer.sh that fails without it.

part of best_prefixes

proof fn first_ones_have_ended(candidates: [Candidate], position: Int) {
  require are_in_order(candidates)
  claim every i in 0..ended_by(candidates, position) { candidates[i].node.end <= position }
  decreases candidates.size

  if candidates.size > 0 {
    first_ones_have_ended(candidates[..candidates.size - 1], position)
  }
}

internal proof fn picked_make_the_cell(candidates: [Candidate], rules: Int, count: Int) {
  require are_in_order(candidates), rules >= 0, 0 <= count <= candidates.size

  spec chosen = picked(candidates, rules, count)
  claim chosen.size <= min(rules, count), are_apart(chosen)
  claim every rule in chosen {
    candidates.has(rule) and rule.node.end <= candidates[count - 1].node.end
  }

  claim chosen.sum(rule => rule.gain) == best(candidates, rules, count)

  decreases count

  if rules == 0 or count == 0 { return }
  if best(candidates, rules, count) == best(candidates, rules, count - 1) {
    picked_make_the_cell(candidates, rules, count - 1)
  } else {
    start = candidates[count - 1].node.start
    first_ones_have_ended(candidates[..count - 1], start)
    picked_make_the_cell(candidates, rules - 1, ended_by(candidates[..count - 1], start))
  }
}

proof fn cell_is_attained<Symbol: Equal + Copy + Owned>(
  entries: [Entry<Symbol>],
  sorted: [Entry<Symbol>],
  nodes: [Node],
  candidates: [Candidate],
  budget: Int,
) {
  require sorted.size <= Size.max_items(), candidates.size <= Size.max_items()
  require is_permutation(sorted, entries), every node in nodes { is_exact(sorted, node) }
  require are_candidates(sorted, nodes, candidates), are_in_order(candidates), budget >= 0
  claim is_attainable(
    entries,
    budget,
    total_wanted(entries) - best(candidates, budget, candidates.size),
  )

  chosen = picked(candidates, budget, candidates.size)
  picked_make_the_cell(candidates, budget, candidates.size)
  prefixes = prefixes_of(sorted, chosen)
  prefixes_make_the_gain(sorted, chosen, prefixes)
}

// No cost is negative, so no gain is more than the wanted weight.
internal proof fn gain_is_bounded<Symbol: Equal + Copy + Owned>(
  entries: [Entry<Symbol>],
  nodes: [Node],
  candidates: [Candidate],
  budget: Int,
) {
  require entries.size <= Size.max_items(), candidates.size <= Size.max_items()
  require every node in nodes { is_exact(entries, node) }
  require are_candidates(entries, nodes, candidates), are_in_order(candidates), budget >= 0
  claim best(candidates, budget, candidates.size) <= total_wanted(entries)

  chosen = picked(candidates, budget, candidates.size)
  picked_make_the_cell(candidates, budget, candidates.size)
  prefixes = prefixes_of(entries, chosen)
  prefixes_make_the_gain(entries, chosen, prefixes)
}
