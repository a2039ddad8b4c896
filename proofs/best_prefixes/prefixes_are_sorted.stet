// The chosen prefixes are in dictionary order, and none starts with another.

part of best_prefixes

// Two prefixes that catch different keys are in the same order as those keys.
internal proof fn order_follows_keys<Symbol: Ordered + Owned>(
  left: [Symbol],
  right: [Symbol],
  left_key: [Symbol],
  right_key: [Symbol],
) {
  require catches(left, left_key), catches(right, right_key), not (right_key < left_key)
  require not catches(left, right_key), not catches(right, left_key)
  claim left < right, not catches(left, right), not catches(right, left)
}

proof fn prefixes_are_sorted<Symbol: Ordered + Owned>(
  sorted: [Entry<Symbol>],
  chosen: [Candidate],
  prefixes: [List<Symbol>],
) {
  require is_in_key_order(sorted), are_apart(chosen), prefixes.size == chosen.size
  require every at, rule in chosen {
    rule.node.start < rule.node.end <= sorted.size
      and catches_just(sorted, prefixes[at], rule.node.start, rule.node.end)
  }

  claim are_sorted_and_separate(prefixes)

  prove every j in 0..prefixes.size {
    every i in 0..j {
      prefixes[i] < prefixes[j]
        and not catches(prefixes[i], prefixes[j])
        and not catches(prefixes[j], prefixes[i])
    }
  } by {
    order_follows_keys(
      prefixes[i],
      prefixes[j],
      sorted[chosen[i].node.start].key,
      sorted[chosen[j].node.start].key,
    )
  }
}
