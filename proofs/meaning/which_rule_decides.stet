// Which rule decides a key.

part of meaning

// The position of the longest of the first `count` rules that a key starts with, or -1.
internal spec fn decider<Symbol: Equal + Owned>(
  rules: [Rule<Symbol>],
  key: [Symbol],
  count: Int,
) -> Int {
  require 0 <= count <= rules.size
  claim -1 <= result < count
  claim if result >= 0 { catches(rules[result].prefix, key) }
  claim every i in 0..count {
    if catches(rules[i].prefix, key) {
      result >= 0 and rules[i].prefix.size <= rules[result].prefix.size
    }
  }

  decreases count

  if count == 0 { return -1 }
  so_far = decider(rules, key, count - 1)
  last = rules[count - 1].prefix
  if catches(last, key) and (so_far < 0 or last.size > rules[so_far].prefix.size) {
    count - 1
  } else {
    so_far
  }
}

// The first rule that matches a key is the longest that does.
internal proof fn first_match_decides<Symbol: Ordered + Owned>(
  rules: [Rule<Symbol>],
  key: [Symbol],
  at: Int,
) {
  require are_in_match_order(rules), 0 <= at < rules.size, catches(rules[at].prefix, key)
  require every i in 0..at { not catches(rules[i].prefix, key) }
  claim decides(rules[at], key, rules)
  claim every i in 0..rules.size {
    if decides(rules[i], key, rules) { i == at }
  }

  claim is_caught_under(key, rules) == (rules[at].sort == :catching)
}

internal proof fn matches_nest<Symbol: Ordered + Owned>(a: [Symbol], b: [Symbol], key: [Symbol]) {
  require catches(a, key), catches(b, key)
  claim if a.size <= b.size { catches(a, b) } else { catches(b, a) and not (a < b) }
}

// If the rules with fewer than `length` symbols would decide a key another way, a longer one does.
internal proof fn change_has_a_rule<Symbol: Equal + Owned>(
  rules: [Rule<Symbol>],
  key: [Symbol],
  length: Int,
) {
  require 0 <= length <= key.size + 1
  require is_caught_under(key, rules) != (length > 0 and is_caught_under(key[..length - 1], rules))
  require every j in 0..rules.size {
    every i in 0..j { rules[i].prefix != rules[j].prefix }
  }

  spec at = decider(rules, key, rules.size)
  claim at >= 0
    and rules[at].prefix.size >= length
    and (rules[at].sort == :catching) == is_caught_under(key, rules)
}

// Nothing can reverse a catching rule if there are no exceptions, or an exception that's final.
internal proof fn rule_has_the_last_word<Symbol: Equal + Owned>(
  rules: [Rule<Symbol>],
  filter: Filter,
  at: Int,
  key: [Symbol],
) {
  require fits(rules, filter), 0 <= at < rules.size, catches(rules[at].prefix, key)
  require filter.kind == :no_exceptions or (filter.kind == :final and rules[at].sort == :exception)
  claim is_caught_under(key, rules) == (rules[at].sort == :catching)

  prove decides(rules[decider(rules, key, rules.size)], key, rules)
}
