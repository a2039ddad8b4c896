// No way of sharing a budget saves more than the largest savings of the two halves do.

part of scores

spec fn are_savings_of(table: Table, savings: [Score]) -> Bool {
  savings.size == table.most() and every rules, saving in savings {
    saving == score_at(table, rules) - score_at(table, rules + 1)
  }
}

proof fn savings_add_up(table: Table, savings: [Score], count: Int) {
  require are_savings_of(table, savings), 0 <= count <= savings.size
  claim savings[..count].sum() == score_at(table, 0) - score_at(table, count)
  decreases count

  if count > 0 { savings_add_up(table, savings, count - 1) }
}

// By how much the savings exceed a bar, in all.
spec fn excess(savings: [Score], bar: Int) -> Int { savings.sum(saving => max(saving - bar, 0)) }

proof fn first_savings_are_bounded(savings: [Score], count: Int, bar: Int) {
  require 0 <= count <= savings.size
  claim savings[..count].sum() <= count * bar + excess(savings[..count], bar)
  claim if every saving in savings[..count] { saving >= bar } {
    savings[..count].sum() == count * bar + excess(savings[..count], bar)
  }

  decreases count

  if count > 0 { first_savings_are_bounded(savings, count - 1, bar) }
}

// With the bar at the last of the largest savings, those have all the excess that there is.
proof fn largest_save_the_most(
  a: [Score],
  b: [Score],
  sorted: [Score],
  first: Int,
  second: Int,
  count: Int,
) {
  require is_permutation(sorted, a + b), never_rises(sorted)
  require 0 <= first <= a.size, 0 <= second <= b.size, first + second <= count <= sorted.size
  claim a[..first].sum() + b[..second].sum() <= sorted[..count].sum()

  if count == 0 { return }
  bar = sorted[count - 1]
  first_savings_are_bounded(a, first, bar)
  first_savings_are_bounded(b, second, bar)
  first_savings_are_bounded(sorted, count, bar)
  prove excess(sorted[..count], bar) == excess(sorted, bar)

  // The two halves have that excess between them, and their first savings have no more of it.
  prove excess(sorted, bar) == excess(a, bar) + excess(b, bar)
  prove excess(a[..first], bar) <= excess(a, bar)
  prove excess(b[..second], bar) <= excess(b, bar)
}

proof fn no_share_saves_more(
  left: Table,
  right: Table,
  a: [Score],
  b: [Score],
  sorted: [Score],
  rules: Int,
) {
  require are_savings_of(left, a), are_savings_of(right, b), rules >= 0
  require is_permutation(sorted, a + b), never_rises(sorted)

  spec saved = sorted[..min(rules, sorted.size)].sum()
  claim min(score_at(left, 0) + score_at(right, 0) - saved, ruled_out)
    <= best_score(left, right, rules)

  share = best_share(left, right, rules)
  first = min(rules - share, a.size)
  second = min(share, b.size)

  // Each half's score is what its first savings leave.
  savings_add_up(left, a, first)
  savings_add_up(right, b, second)
  largest_save_the_most(a, b, sorted, first, second, min(rules, sorted.size))
}
