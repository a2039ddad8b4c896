// Chooses a limited number of prefix rules that catch the keys you want, and as little else as
// possible. A prefix catches every key that starts with it.
//
// This file has the three ways to choose: `choose`, `choose_for` and `choose_keeping`. Each begins
// with what's proved of it, in the terms that meaning.stet defines.

pub module

part choices, failures

import ./best_prefixes { are_picked, best_prefixes, mistakes_add_up }
import ./best_rules { as_rules, best_rules }
import ./budget { fewest_picked }
import ./candidates { candidates_of }
import ./caught { caught_by }
import ./costs { Costs }
import ./entries { catches, in_key_order }
import ./filters
import ./keeping {
  added_are_longest, added_are_new, best_to_add, costs_add_up, in_order, kept_alone,
  protected_keys_show, split, split_is_exact, without_repeats,
}
import ./meaning {
  are_added_longest, are_in_match_order, are_longest_under, are_sorted_and_different,
  are_sorted_and_separate, cost_of, cost_under, decides, first_match_decides, has_all,
  has_fewest_exceptions, is_allowed, is_allowed_for, is_caught_under, is_least_cost,
  is_least_cost_for, is_least_cost_keeping, is_longest, is_missed, is_missed_under,
  is_wrongly_caught, is_wrongly_caught_under, spares_protected, total_wanted,
}
import ./mistakes { mistakes_of }
import ./nodes { nodes_of }
import ./weights { total_weight }

// A key and its role: `Entry { key: [4, 1, 5], role: :wanted(20) }`.
pub type Entry<Symbol: Owned> = entries.Entry<Symbol>

// `:wanted(weight)`, `:unwanted(weight)` or `:protected`.
pub type Role = entries.Role

// What it costs to get a key wrong. It's any Int from 0 up.
pub type Weight = entries.Weight

// A number of rules.
pub type Budget = filters.Budget

// What your filter can hold: `Filter { kind: :final, least_length: 8 }`.
pub type Filter = filters.Filter

// `:no_exceptions`, `:final` if no catching rule may lie inside an exception, or `:nested`.
pub type Kind = filters.Kind

// The fewest symbols that a catching rule may have. It's any Int from 0 up.
pub type Length = filters.Length

// A prefix and its sort: `Rule { prefix: [4, 1], sort: :catching }`.
pub type Rule<Symbol: Owned> = filters.Rule<Symbol>

// `:catching` or `:exception`.
pub type Sort = filters.Sort

// Returns the cheapest set of at most `limit` prefixes that catches no protected key, and the
// smallest such set if there's a tie. A symbol can't be a float, since NaN has no place in an
// order.
pub fn choose<Symbol: Ordered + Key + Copy + Owned>(
  entries: [Entry<Symbol>],
  limit: Budget,
) -> Choice<Symbol> fails TooHeavy {
  claim terminates
  claim fails == (total_wanted(entries) > Int.max_value())
  claim if succeeds {
    result.limit == limit and is_allowed(entries, limit, result.prefixes)
  }

  claim if succeeds { result.cost == cost_of(entries, result.prefixes) }

  // The mistakes are in dictionary order, and entries that share a key stay in the caller's.
  spec listed = in_key_order(entries)
  claim if succeeds {
    result.missed == listed.filter(entry => is_missed(entry, result.prefixes))
      and result.wrongly_caught == listed.filter(entry => is_wrongly_caught(entry, result.prefixes))
  }

  claim if succeeds {
    result.cost == (result.missed + result.wrongly_caught).sum(entry => entry.weight())
  }

  // No allowed set is cheaper, at the limit or at any smaller budget, and each cost can be had.
  claim if succeeds { result.cost == result.cost_at(limit) }
  claim if succeeds {
    every budget in 0..limit + 1 { is_least_cost(entries, budget, result.cost_at(budget)) }
  }

  // Every smaller set is worse.
  claim if succeeds {
    every budget in 0..result.prefixes.size { result.cost < result.cost_at(budget) }
  }

  // Savings start from the whole wanted weight, and the rules that were left unused save nothing.
  claim if succeeds { result.cost_at(0) == total_wanted(entries) }
  claim if succeeds {
    every budget in result.prefixes.size + 1..limit + 1 { result.saving_at(budget) == 0 }
  }

  // No prefix could be made longer, to catch fewer unlisted keys, without losing a needed one.
  claim if succeeds {
    every prefix in result.prefixes { is_longest(entries, prefix) }
  }

  claim if succeeds {
    every prefix in result.prefixes {
      any entry in entries { catches(prefix, entry.key) }
    }
  }

  claim if succeeds { are_sorted_and_separate(result.prefixes) }

  // Even in a tie, the prefixes depend only on the candidates and the limit.
  claim if succeeds {
    chosen = fewest_picked(candidates_of(listed, nodes_of(listed)), limit)
    are_picked(listed, chosen, result.prefixes)
  }

  wanted = total_weight(entries, :wanted) else fail TooHeavy {}
  best = best_prefixes(entries, limit, wanted)
  Choice {
    prefixes: best.prefixes,
    missed: best.mistakes.missed,
    wrongly_caught: best.mistakes.wrongly_caught,
    cost: best.costs.least(),
    limit,
    costs: best.costs,
  }
}

// Returns the cheapest set of at most `limit` rules that fits the filter and catches no protected
// key. If there's a tie, it has the fewest rules, and then the fewest exceptions.
pub fn choose_for<Symbol: Ordered + Key + Copy + Owned>(
  entries: [Entry<Symbol>],
  limit: Budget,
  filter: Filter,
) -> FilterChoice<Symbol> fails TooHeavy {
  claim terminates
  claim fails == (total_wanted(entries) > Int.max_value())
  claim if succeeds {
    result.limit == limit and is_allowed_for(entries, filter, limit, result.rules)
  }

  claim if succeeds { result.cost == cost_under(entries, result.rules) }

  // The mistakes are in dictionary order, and entries that share a key stay in the caller's.
  spec listed = in_key_order(entries)
  claim if succeeds {
    result.missed == listed.filter(entry => is_missed_under(entry, result.rules))
      and result.wrongly_caught
        == listed.filter(entry => is_wrongly_caught_under(entry, result.rules))
  }

  claim if succeeds {
    result.cost == (result.missed + result.wrongly_caught).sum(entry => entry.weight())
  }

  // No allowed set is cheaper, at the limit or at any smaller budget, and each cost can be had.
  claim if succeeds { result.cost == result.cost_at(limit) }
  claim if succeeds {
    every budget in 0..limit + 1 {
      is_least_cost_for(entries, filter, budget, result.cost_at(budget))
    }
  }

  // Every smaller set is worse, and so is any of the same size that has fewer exceptions.
  claim if succeeds {
    every budget in 0..result.rules.size { result.cost < result.cost_at(budget) }
  }

  claim if succeeds { has_fewest_exceptions(entries, filter, result.rules) }

  // No rule could be made longer without letting go of a key that it's there for.
  claim if succeeds { are_longest_under(entries, result.rules) }

  // With no exceptions and no least length, the prefixes and the costs are those of `choose`.
  claim if succeeds and filter == Filter { kind: :no_exceptions } {
    plain = choose(entries, limit)
    result.rules.map(rule => rule.prefix) == plain.prefixes
      and every budget in 0..limit + 1 { result.cost_at(budget) == plain.cost_at(budget) }
  }

  wanted = total_weight(entries, :wanted) else fail TooHeavy {}

  // The two searches break ties differently, and the plain filter has to get what `choose` gives.
  best = if filter == Filter { kind: :no_exceptions } {
    as_rules(entries, limit, best_prefixes(entries, limit, wanted))
  } else {
    best_rules(entries, limit, filter)
  }

  FilterChoice {
    rules: best.rules,
    missed: best.mistakes.missed,
    wrongly_caught: best.mistakes.wrongly_caught,
    cost: best.costs.least(),
    limit,
    costs: best.costs,
  }
}

// Returns the cheapest set of at most `limit` prefixes that has all those in `keep` and catches no
// protected key, and the smallest such set if there's a tie.
pub fn choose_keeping<Symbol: Ordered + Key + Copy + Owned>(
  entries: [Entry<Symbol>],
  limit: Budget,
  keep: [List<Symbol>],
) -> KeptChoice<Symbol> fails TooManyKept | TooHeavy | CatchesProtected {
  claim terminates

  spec count = without_repeats(keep).size
  claim if count > limit {
    fails TooManyKept { kept_count: said, limit: allowed } and said == count and allowed == limit
  } else if total_wanted(entries) > Int.max_value() or cost_of(entries, keep) > Int.max_value() {
    fails TooHeavy {}
  } else if not spares_protected(entries, keep) {
    fails CatchesProtected { prefix_at, entry_at }
      and prefix_at < keep.size
      and entry_at < entries.size
      and entries[entry_at].role is :protected
      and catches(keep[prefix_at], entries[entry_at].key)
  } else {
    succeeds
  }

  claim if succeeds { result.kept_count == count and result.limit == limit }
  claim if succeeds {
    has_all(result.prefixes, keep) and result.prefixes.size <= limit
  }

  claim if succeeds { spares_protected(entries, result.prefixes) }
  claim if succeeds { result.cost == cost_of(entries, result.prefixes) }

  // The mistakes are in dictionary order, and entries that share a key stay in the caller's.
  spec listed = in_key_order(entries)
  claim if succeeds {
    result.missed == listed.filter(entry => is_missed(entry, result.prefixes))
      and result.wrongly_caught == listed.filter(entry => is_wrongly_caught(entry, result.prefixes))
  }

  claim if succeeds {
    result.cost == (result.missed + result.wrongly_caught).sum(entry => entry.weight())
  }

  // No set that has the kept prefixes is cheaper, at any budget, and each cost can be had.
  claim if succeeds { result.cost == result.cost_at(limit) }
  claim if succeeds {
    every budget in count..limit + 1 {
      is_least_cost_keeping(entries, keep, budget, result.cost_at(budget))
    }
  }

  // Every smaller set is worse.
  claim if succeeds {
    every budget in count..result.prefixes.size { result.cost < result.cost_at(budget) }
  }

  // No added prefix could be made longer without losing a needed key that no kept one catches.
  claim if succeeds { are_added_longest(entries, keep, result.prefixes) }
  claim if succeeds { are_sorted_and_different(result.prefixes) }

  // Even in a tie, the added prefixes are those that `choose` gives for the other entries.
  claim if succeeds {
    others = split(listed, without_repeats(keep)).others
    is_permutation(result.prefixes, without_repeats(keep) + choose(others, limit - count).prefixes)
  }

  kept = without_repeats(keep)
  if kept.size > limit { fail TooManyKept { kept_count: kept.size, limit } }
  if total_weight(entries, :wanted) is none { fail TooHeavy {} }
  sorted = in_key_order(entries)

  // An added prefix makes no difference to a key that a kept one catches. So it's chosen for the
  // other keys alone, and the kept ones' mistakes are part of the cost at every budget.
  parts = split(sorted, kept)
  proof {
    split_is_exact(entries, sorted, keep, kept, parts)
    kept_alone(entries, keep, parts)
    protected_keys_show(entries, keep, parts)
  }

  fixed_cost = total_weight(parts.caught, :unwanted) else fail TooHeavy {}
  uncaught = total_weight(parts.others, :wanted) else fail TooHeavy {}
  if uncaught > Int.max_value() - fixed_cost { fail TooHeavy {} }
  if parts.caught.first_where(entry => entry.role is :protected) is some(entry) {
    fail CatchesProtected {
      prefix_at: keep.find_where(prefix => entry.key.starts_with(prefix))
        else panic("it was caught"),
      entry_at: entries.find(entry) else panic("it's one of the entries"),
    }
  }

  added = choose(parts.others, limit - kept.size)
  spec plain = added  // The next line moves its prefixes, which the proof still needs.
  prefixes = in_order(kept + added.prefixes)
  proof {
    costs_add_up(entries, keep, parts, plain.prefixes, prefixes)
    mistakes_add_up(sorted, prefixes)
    added_are_longest(entries, keep, parts, plain.prefixes, prefixes)
    added_are_new(entries, keep, kept, parts, plain.prefixes, prefixes)
    prove every budget in kept.size..limit + 1 {
      is_least_cost_keeping(entries, keep, budget, fixed_cost + plain.cost_at(budget - kept.size))
    } by {
      room = budget - kept.size
      used = min(room, plain.prefixes.size)
      prove plain.cost_at(room) == plain.cost_at(used)
      best_to_add(entries, keep, kept, parts, room, used, plain.cost_at(room))
    }
  }

  mistakes = mistakes_of(sorted, caught_by(sorted, prefixes), prefixes)
  KeptChoice {
    prefixes,
    missed: mistakes.missed,
    wrongly_caught: mistakes.wrongly_caught,
    cost: fixed_cost + added.cost,
    kept_count: kept.size,
    limit,
    costs: added.costs.plus(fixed_cost),
  }
}
