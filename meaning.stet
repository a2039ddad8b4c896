// What a set of prefixes or rules does to a list of entries, in the spec's words. The claims of
// the three ways to choose are stated in these terms, and no code uses them.
//
// Where the ways each have their own form of a term, the bare name is for `choose`, and the one
// that ends in `_keeping` is for `choose_keeping`. Those for `choose_for` end in `_for` if they're
// about a filter, and in `_under` if they're about what its rules do.

part proofs/meaning/which_rule_decides

import ./entries { Entry, catches }
import ./filters { Filter, Rule, Sort }

pub spec fn is_caught<Symbol: Exact + Equal>(key: [Symbol], prefixes: [List<Symbol>]) -> Bool {
  any prefix in prefixes { catches(prefix, key) }
}

pub spec fn is_missed<Symbol: Equal + Owned>(
  entry: Entry<Symbol>,
  prefixes: [List<Symbol>],
) -> Bool {
  entry.role is :wanted(_) and not is_caught(entry.key, prefixes)
}

pub spec fn is_wrongly_caught<Symbol: Equal + Owned>(
  entry: Entry<Symbol>,
  prefixes: [List<Symbol>],
) -> Bool {
  entry.role is :unwanted(_) and is_caught(entry.key, prefixes)
}

pub spec fn spares_protected<Symbol: Equal + Owned>(
  entries: [Entry<Symbol>],
  prefixes: [List<Symbol>],
) -> Bool {
  every entry in entries {
    if entry.role is :protected { not is_caught(entry.key, prefixes) }
  }
}

// The total mistaken weight.
pub spec fn cost_of<Symbol: Equal + Owned>(
  entries: [Entry<Symbol>],
  prefixes: [List<Symbol>],
) -> Int {
  entries.sum(entry => match entry.role {
    :wanted(weight) => if is_caught(entry.key, prefixes) { 0 } else { weight }
    :unwanted(weight) => if is_caught(entry.key, prefixes) { weight } else { 0 }
    :protected => 0
  })
}

pub spec fn total_wanted<Symbol: Owned>(entries: [Entry<Symbol>]) -> Int {
  entries.sum(entry => if entry.role is :wanted(weight) { weight } else { 0 })
}

pub spec fn total_unwanted<Symbol: Owned>(entries: [Entry<Symbol>]) -> Int {
  entries.sum(entry => if entry.role is :unwanted(weight) { weight } else { 0 })
}

pub spec fn is_allowed<Symbol: Equal + Owned>(
  entries: [Entry<Symbol>],
  budget: Int,
  prefixes: [List<Symbol>],
) -> Bool {
  prefixes.size <= budget and spares_protected(entries, prefixes)
}

// Whether some allowed set has this cost.
pub spec fn is_attainable<Symbol: Equal + Owned>(
  entries: [Entry<Symbol>],
  budget: Int,
  cost: Int,
) -> Bool {
  opaque

  any prefixes: List<List<Symbol>> {
    is_allowed(entries, budget, prefixes) and cost_of(entries, prefixes) == cost
  }
}

// Whether some allowed set has this cost, and none costs less.
pub spec fn is_least_cost<Symbol: Equal + Owned>(
  entries: [Entry<Symbol>],
  budget: Int,
  cost: Int,
) -> Bool {
  opaque

  is_attainable(entries, budget, cost) and every others: List<List<Symbol>> {
    if is_allowed(entries, budget, others) { cost <= cost_of(entries, others) }
  }
}

// Whether the prefixes are in dictionary order, and none starts with another.
pub spec fn are_sorted_and_separate<Symbol: Ordered + Owned>(prefixes: [List<Symbol>]) -> Bool {
  opaque

  every j in 0..prefixes.size {
    every i in 0..j {
      prefixes[i] < prefixes[j]
        and not catches(prefixes[i], prefixes[j])
        and not catches(prefixes[j], prefixes[i])
    }
  }
}

// Whether the entry is wanted, and missing it would cost something.
pub spec fn is_needed<Symbol: Owned>(entry: Entry<Symbol>) -> Bool {
  entry.role is :wanted(weight) and weight > 0
}

// Whether the prefix catches a needed key that it would let go of with this symbol added.
pub spec fn would_lose_a_key<Symbol: Equal + Owned>(
  entries: [Entry<Symbol>],
  prefix: [Symbol],
  symbol: Symbol,
) -> Bool {
  opaque

  any entry in entries {
    is_needed(entry) and catches(prefix, entry.key) and not catches(prefix + [symbol], entry.key)
  }
}

pub spec fn is_longest<Symbol: Equal + Owned>(entries: [Entry<Symbol>], prefix: [Symbol]) -> Bool {
  opaque

  every symbol: Symbol { would_lose_a_key(entries, prefix, symbol) }
}

// These are for a set that has to keep some prefixes.

pub spec fn has_all<Symbol: Equal + Owned>(prefixes: [List<Symbol>], keep: [List<Symbol>]) -> Bool {
  every prefix in keep { prefixes.has(prefix) }
}

// Whether the prefixes are in dictionary order, with no repeats.
pub spec fn are_sorted_and_different<Symbol: Ordered + Owned>(prefixes: [List<Symbol>]) -> Bool {
  every j in 0..prefixes.size {
    every i in 0..j { prefixes[i] < prefixes[j] }
  }
}

pub spec fn is_allowed_keeping<Symbol: Equal + Owned>(
  entries: [Entry<Symbol>],
  keep: [List<Symbol>],
  budget: Int,
  prefixes: [List<Symbol>],
) -> Bool {
  prefixes.size <= budget and has_all(prefixes, keep) and spares_protected(entries, prefixes)
}

// Whether some allowed set has this cost.
pub spec fn is_attainable_keeping<Symbol: Equal + Owned>(
  entries: [Entry<Symbol>],
  keep: [List<Symbol>],
  budget: Int,
  cost: Int,
) -> Bool {
  opaque

  any prefixes: List<List<Symbol>> {
    is_allowed_keeping(entries, keep, budget, prefixes) and cost_of(entries, prefixes) == cost
  }
}

pub spec fn is_least_cost_keeping<Symbol: Equal + Owned>(
  entries: [Entry<Symbol>],
  keep: [List<Symbol>],
  budget: Int,
  cost: Int,
) -> Bool {
  opaque

  is_attainable_keeping(entries, keep, budget, cost) and every others: List<List<Symbol>> {
    if is_allowed_keeping(entries, keep, budget, others) { cost <= cost_of(entries, others) }
  }
}

// Whether each prefix that isn't kept is as long as it can be, for the keys that no kept one
// catches.
pub spec fn are_added_longest<Symbol: Equal + Owned>(
  entries: [Entry<Symbol>],
  keep: [List<Symbol>],
  prefixes: [List<Symbol>],
) -> Bool {
  opaque

  every prefix in prefixes {
    keep.has(prefix) or is_longest(entries.filter(entry => not is_caught(entry.key, keep)), prefix)
  }
}

// The rest is for rules that may be exceptions.

pub spec fn lies_inside<Symbol: Equal + Owned>(inner: Rule<Symbol>, outer: Rule<Symbol>) -> Bool {
  inner.prefix.size > outer.prefix.size and catches(outer.prefix, inner.prefix)
}

// Whether this is the longest of the rules that the key starts with.
pub spec fn decides<Symbol: Equal + Owned>(
  rule: Rule<Symbol>,
  key: [Symbol],
  rules: [Rule<Symbol>],
) -> Bool {
  catches(rule.prefix, key) and every other in rules {
    if catches(other.prefix, key) { other.prefix.size <= rule.prefix.size }
  }
}

pub spec fn is_caught_under<Symbol: Equal + Owned>(key: [Symbol], rules: [Rule<Symbol>]) -> Bool {
  opaque

  any rule in rules { rule.sort == :catching and decides(rule, key, rules) }
}

pub spec fn is_missed_under<Symbol: Equal + Owned>(
  entry: Entry<Symbol>,
  rules: [Rule<Symbol>],
) -> Bool {
  entry.role is :wanted(_) and not is_caught_under(entry.key, rules)
}

pub spec fn is_wrongly_caught_under<Symbol: Equal + Owned>(
  entry: Entry<Symbol>,
  rules: [Rule<Symbol>],
) -> Bool {
  entry.role is :unwanted(_) and is_caught_under(entry.key, rules)
}

pub spec fn fits<Symbol: Equal + Owned>(rules: [Rule<Symbol>], filter: Filter) -> Bool {
  opaque

  (every j in 0..rules.size {
    every i in 0..j { rules[i].prefix != rules[j].prefix }
  })
    and (every rule in rules {
      if rule.sort == :catching { rule.prefix.size >= filter.least_length }
    })
    and match filter.kind {
      :no_exceptions => every rule in rules { rule.sort == :catching }
      :final => every outer in rules {
        every inner in rules {
          if outer.sort == :exception and inner.sort == :catching { not lies_inside(inner, outer) }
        }
      }
      :nested => true
    }
}

// Whether the rules are in dictionary order, except that each comes after those inside it.
pub spec fn are_in_match_order<Symbol: Ordered + Owned>(rules: [Rule<Symbol>]) -> Bool {
  opaque

  every j in 0..rules.size {
    every i in 0..j {
      lies_inside(rules[i], rules[j])
        or (rules[i].prefix < rules[j].prefix and not catches(rules[i].prefix, rules[j].prefix))
    }
  }
}

pub spec fn spares_protected_under<Symbol: Equal + Owned>(
  entries: [Entry<Symbol>],
  rules: [Rule<Symbol>],
) -> Bool {
  every entry in entries {
    if entry.role is :protected { not is_caught_under(entry.key, rules) }
  }
}

pub spec fn is_allowed_for<Symbol: Equal + Owned>(
  entries: [Entry<Symbol>],
  filter: Filter,
  budget: Int,
  rules: [Rule<Symbol>],
) -> Bool {
  rules.size <= budget and fits(rules, filter) and spares_protected_under(entries, rules)
}

pub spec fn cost_under<Symbol: Equal + Owned>(
  entries: [Entry<Symbol>],
  rules: [Rule<Symbol>],
) -> Int {
  entries.sum(entry => match entry.role {
    :wanted(weight) => if is_caught_under(entry.key, rules) { 0 } else { weight }
    :unwanted(weight) => if is_caught_under(entry.key, rules) { weight } else { 0 }
    :protected => 0
  })
}

pub spec fn exceptions_in<Symbol: Owned>(rules: [Rule<Symbol>]) -> [Rule<Symbol>] {
  rules.filter(rule => rule.sort == :exception)
}

// Whether some allowed set has this cost.
pub spec fn is_attainable_for<Symbol: Equal + Owned>(
  entries: [Entry<Symbol>],
  filter: Filter,
  budget: Int,
  cost: Int,
) -> Bool {
  opaque

  any rules: List<Rule<Symbol>> {
    is_allowed_for(entries, filter, budget, rules) and cost_under(entries, rules) == cost
  }
}

pub spec fn is_least_cost_for<Symbol: Equal + Owned>(
  entries: [Entry<Symbol>],
  filter: Filter,
  budget: Int,
  cost: Int,
) -> Bool {
  opaque

  is_attainable_for(entries, filter, budget, cost) and every others: List<Rule<Symbol>> {
    if is_allowed_for(entries, filter, budget, others) { cost <= cost_under(entries, others) }
  }
}

// Whether no allowed set that's as small and as cheap has fewer exceptions.
pub spec fn has_fewest_exceptions<Symbol: Equal + Owned>(
  entries: [Entry<Symbol>],
  filter: Filter,
  rules: [Rule<Symbol>],
) -> Bool {
  opaque

  every others: List<Rule<Symbol>> {
    if is_allowed_for(entries, filter, rules.size, others)
        and cost_under(entries, others) <= cost_under(entries, rules) {
      exceptions_in(rules).size <= exceptions_in(others).size
    }
  }
}

// Whether the entry is one that a rule of this sort is there for.
pub spec fn is_served_by<Symbol: Owned>(entry: Entry<Symbol>, sort: Sort) -> Bool {
  match sort {
    :catching => is_needed(entry)
    :exception => entry.role is :protected or (entry.role is :unwanted(weight) and weight > 0)
  }
}

// Whether the rule decides such a key, and would let go of it with this symbol added.
pub spec fn would_lose_a_key_under<Symbol: Equal + Owned>(
  entries: [Entry<Symbol>],
  rules: [Rule<Symbol>],
  rule: Rule<Symbol>,
  symbol: Symbol,
) -> Bool {
  opaque

  any entry in entries {
    is_served_by(entry, rule.sort)
      and decides(rule, entry.key, rules)
      and not catches(rule.prefix + [symbol], entry.key)
  }
}

pub spec fn are_longest_under<Symbol: Equal + Owned>(
  entries: [Entry<Symbol>],
  rules: [Rule<Symbol>],
) -> Bool {
  opaque

  every rule in rules {
    every symbol: Symbol { would_lose_a_key_under(entries, rules, rule, symbol) }
  }
}
