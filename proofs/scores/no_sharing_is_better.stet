// No way of sharing a budget beats the one that `best_sharing` finds.

part of scores

spec fn never_rises(scores: [Score]) -> Bool {
  every j in 0..scores.size {
    every i in 0..j { scores[j] <= scores[i] }
  }
}

// The best share that's been found before `until` is tried.
spec fn best_share_below(left: Table, right: Table, rules: Int, until: Int) -> Int {
  claim result == min(rules, right.most()) or 0 <= result < until
  claim shared_score(left, right, rules, result)
    <= shared_score(left, right, rules, min(rules, right.most()))
  claim every share in max(rules - left.most(), 0)..until {
    shared_score(left, right, rules, result) <= shared_score(left, right, rules, share)
  }

  decreases until

  if until <= max(rules - left.most(), 0) { return min(rules, right.most()) }
  so_far = best_share_below(left, right, rules, until - 1)
  is_better = shared_score(left, right, rules, until - 1) < shared_score(left, right, rules, so_far)
  if is_better { until - 1 } else { so_far }
}

internal proof fn no_share_is_better(
  left: Table,
  right: Table,
  rules: Int,
  first: Int,
  second: Int,
) {
  require first >= 0, second >= 0, first + second <= rules
  claim best_score(left, right, rules) <= score_at(left, first) + score_at(right, second)

  // This share is among those tried, and gives each half all that it can use of its rules.
  share = min(max(second, rules - left.most()), right.most())
  prove best_score(left, right, rules) <= shared_score(left, right, rules, share)
}

proof fn more_rules_do_no_harm(left: Table, right: Table, fewer: Int, more: Int) {
  require 0 <= fewer <= more
  claim best_score(left, right, more) <= best_score(left, right, fewer)

  share = best_share(left, right, fewer)
  no_share_is_better(left, right, more, fewer - share, share)
}

// Whether the drops have 0, and each budget below `until` at which the score falls.
spec fn are_drops_of(table: Table, drops: [Size], until: Int) -> Bool {
  drops.has(0) and every rules in 1..until {
    if score_at(table, rules) < score_at(table, rules - 1) {
      any drop in drops { drop == rules }
    }
  }
}

// A rule that saves the second half nothing may as well go to the first.
proof fn drop_is_as_good(
  left: Table,
  right: Table,
  drops: [Size],
  rules: Int,
  share: Int,
  best: Int,
) {
  require are_drops_of(right, drops, right.most() + 1), 0 <= share <= rules
  require every drop in drops {
    if drop <= rules { best <= shared_score(left, right, rules, drop) }
  }

  claim best <= shared_score(left, right, rules, share)
  decreases share

  if share > 0 { drop_is_as_good(left, right, drops, rules, share - 1, best) }
}
