// This file is only here for its proofs, and the package's users can't import it.
//
// Generic code is proved just for the types that it's called with. So each type of symbol that
// README.md promises has a function here, which has the three ways to choose and the laws
// below proved for it.

// This covers the whole package. It can't go in prefixes.stet, since an importer's release would
// check it again without the claims that it rests on, and fail.
must not panic

part proofs/proved/least_cost_is_unique, proofs/proved/order_leaves_the_candidates

import ./best_prefixes { are_picked }
import ./budget { fewest_picked }
import ./candidates { Candidate, are_candidates, are_in_order, candidates_of, is_safe }
import ./entries { catches, gain_of, in_key_order, is_in_key_order, total_gain }
import ./filters { Rule }
import ./keeping { split, without_repeats }
import ./meaning {
  are_sorted_and_different, are_sorted_and_separate, cost_of, cost_under, first_match_decides,
  has_all, is_allowed_for, is_allowed_keeping, is_least_cost, is_caught, is_least_cost_for,
  is_least_cost_keeping, spares_protected, total_wanted,
}
import ./prefixes { Budget, Entry, Filter, choose, choose_for, choose_keeping }
import ./nodes as tree {
  Node, catches_just, comes_before, is_complete, is_deepest, is_exact, nodes_of,
}

pub fn with_ints(trial: Trial<Int>) -> Bool { keeps_the_laws(trial) }

pub fn with_bytes(trial: Trial<u8>) -> Bool { keeps_the_laws(trial) }

pub fn with_chars(trial: Trial<Char>) -> Bool { keeps_the_laws(trial) }

pub fn with_bits(trial: Trial<Bool>) -> Bool { keeps_the_laws(trial) }

pub fn with_words(trial: Trial<Text>) -> Bool { keeps_the_laws(trial) }

pub fn with_pairs(trial: Trial<(Text, Int)>) -> Bool { keeps_the_laws(trial) }

pub fn with_lists(trial: Trial<List<Int>>) -> Bool { keeps_the_laws(trial) }

pub fn with_records(trial: Trial<Part>) -> Bool { keeps_the_laws(trial) }

// This stands for a record of a caller's own.
pub data Part { name: Text, number: u16 }
Part is Ordered

// The arguments of the laws.
pub data Trial<Symbol: Owned> {
  entries: List<Entry<Symbol>>,
  shuffled: List<Entry<Symbol>>,
  limit: Budget,
  budget: Budget,
  filter: Filter,
  key: List<Symbol>,
  keep: List<List<Symbol>>,
  relisted: List<List<Symbol>>,
}

fn keeps_the_laws<Symbol: Ordered + Key + Copy + Owned>(trial: Trial<Symbol>) -> Bool {
  budget = min(trial.budget, trial.limit)
  smaller_budget_is_real(trial.entries, trial.limit, budget)
    and (budget == 0 or saving_is_real(trial.entries, trial.limit, budget))
    and savings_add_up(trial.entries, trial.limit)
    and order_leaves_the_prefixes(trial.entries, trial.shuffled, trial.limit)
    and order_leaves_the_costs(trial.entries, trial.shuffled, trial.limit, budget)
    and filter_costs_are_real(trial.entries, trial.shuffled, trial.limit, budget, trial.filter)
    and (budget == 0 or filter_saving_is_real(trial.entries, trial.limit, budget, trial.filter))
    and protected_keys_get_through(trial.entries, trial.limit, trial.filter)
    and first_match_is_the_answer(trial.entries, trial.limit, trial.filter, trial.key)
    and kept_costs_are_real(trial.entries, trial.shuffled, trial.limit, budget, trial.keep)
    and kept_saving_is_real(trial.entries, trial.limit, budget, trial.keep)
    and keeping_nothing_is_choosing(trial.entries, trial.limit, budget)
    and listing_leaves_the_result(trial.entries, trial.limit, budget, trial.keep, trial.relisted)
    and order_leaves_the_added(trial.entries, trial.shuffled, trial.limit, trial.keep)
    and installing_does_no_harm(trial.entries, trial.limit, trial.keep)
}

// The cost that's shown for a smaller budget is what asking with that budget gives.
fn smaller_budget_is_real<Symbol: Ordered + Key + Copy + Owned>(
  entries: [Entry<Symbol>],
  limit: Budget,
  budget: Budget,
) -> Bool {
  require budget <= limit
  claim if total_wanted(entries) <= Int.max_value() { succeeds and result }

  shown = choose(entries, limit).cost_at(budget)
  asked = choose(entries, budget)

  // Each is the least cost within the budget, and there's only one of those.
  proof least_costs_agree(entries, entries, budget, shown, asked.cost_at(budget))
  shown == asked.cost
}

// What a rule is said to save is what raising the limit by that rule really saves.
fn saving_is_real<Symbol: Ordered + Key + Copy + Owned>(
  entries: [Entry<Symbol>],
  limit: Budget,
  budget: Budget,
) -> Bool {
  require 1 <= budget <= limit
  claim if total_wanted(entries) <= Int.max_value() { succeeds and result }

  choice = choose(entries, limit)
  without = choose(entries, budget - 1).cost
  with_it = choose(entries, budget).cost

  // Each is the least cost within its budget. The proof takes a minute if it isn't told so.
  proof {
    least_costs_agree(entries, entries, budget - 1, choice.cost_at(budget - 1), without)
    least_costs_agree(entries, entries, budget, choice.cost_at(budget), with_it)
  }

  choice.saving_at(budget) == without - with_it
}

// The savings lead from the cost of having no rules down to the cost, so none is counted twice.
fn savings_add_up<Symbol: Ordered + Key + Copy + Owned>(
  entries: [Entry<Symbol>],
  limit: Budget,
) -> Bool {
  claim if total_wanted(entries) <= Int.max_value() { succeeds and result }

  choice = choose(entries, limit)
  var left = choice.cost_at(0)
  for spent in 0..limit {
    invariant left == choice.cost_at(spent)

    left -= choice.saving_at(spent + 1)
  }

  left == choice.cost
}

// The order of the entries makes no difference to the prefixes.
fn order_leaves_the_prefixes<Symbol: Ordered + Key + Copy + Owned>(
  entries: [Entry<Symbol>],
  shuffled: [Entry<Symbol>],
  limit: Budget,
) -> Bool {
  claim if is_permutation(entries, shuffled) and total_wanted(entries) <= Int.max_value() {
    succeeds and result
  }

  // This lets other laws rest on this one.
  claim if succeeds and result {
    choose(entries, limit).prefixes == choose(shuffled, limit).prefixes
  }

  first = choose(entries, limit)
  second = choose(shuffled, limit)
  proof if is_permutation(entries, shuffled) {
    a = in_key_order(entries)
    b = in_key_order(shuffled)
    a_candidates = candidates_of(a, nodes_of(a))
    b_candidates = candidates_of(b, nodes_of(b))
    keys_line_up(a, b)
    candidates_agree(a, b, nodes_of(a), nodes_of(b), a_candidates, b_candidates)

    // The same candidates make the same plan.
    same_keys_give_the_same_prefixes(
      a, b, a_candidates, b_candidates, limit, first.prefixes, second.prefixes,
    )
  }

  first.prefixes == second.prefixes
}

// Nor does it to the cost at any budget.
fn order_leaves_the_costs<Symbol: Ordered + Key + Copy + Owned>(
  entries: [Entry<Symbol>],
  shuffled: [Entry<Symbol>],
  limit: Budget,
  budget: Budget,
) -> Bool {
  require budget <= limit
  claim if is_permutation(entries, shuffled) and total_wanted(entries) <= Int.max_value() {
    succeeds and result
  }

  first = choose(entries, limit).cost_at(budget)
  second = choose(shuffled, limit).cost_at(budget)

  // Each is the least cost within the budget, and there's only one of those.
  proof if is_permutation(entries, shuffled) {
    least_costs_agree(entries, shuffled, budget, first, second)
  }

  first == second
}

// The cost that's shown for a budget is what asking with that budget and the same filter gives,
// whatever order the entries are in.
fn filter_costs_are_real<Symbol: Ordered + Key + Copy + Owned>(
  entries: [Entry<Symbol>],
  shuffled: [Entry<Symbol>],
  limit: Budget,
  budget: Budget,
  filter: Filter,
) -> Bool {
  require budget <= limit
  claim if is_permutation(entries, shuffled) and total_wanted(entries) <= Int.max_value() {
    succeeds and result
  }

  shown = choose_for(entries, limit, filter).cost_at(budget)
  asked = choose_for(shuffled, budget, filter)
  proof if is_permutation(entries, shuffled) {
    least_costs_agree_for(entries, shuffled, filter, budget, shown, asked.cost_at(budget))
  }

  shown == asked.cost
}

fn filter_saving_is_real<Symbol: Ordered + Key + Copy + Owned>(
  entries: [Entry<Symbol>],
  limit: Budget,
  budget: Budget,
  filter: Filter,
) -> Bool {
  require 1 <= budget <= limit
  claim if total_wanted(entries) <= Int.max_value() { succeeds and result }

  choice = choose_for(entries, limit, filter)
  without = choose_for(entries, budget - 1, filter)
  with_it = choose_for(entries, budget, filter)
  proof {
    least_costs_agree_for(
      entries,
      entries,
      filter,
      budget - 1,
      choice.cost_at(budget - 1),
      without.cost_at(budget - 1),
    )
    least_costs_agree_for(
      entries,
      entries,
      filter,
      budget,
      choice.cost_at(budget),
      with_it.cost_at(budget),
    )
  }

  choice.saving_at(budget) == without.cost - with_it.cost
}

// The harm that must never happen, in a firewall's terms and with none of meaning.stet's: it loads
// the rules in order, stops at the first match, and blocks a protected key.
fn protected_keys_get_through<Symbol: Ordered + Key + Copy + Owned>(
  entries: [Entry<Symbol>],
  limit: Budget,
  filter: Filter,
) -> Bool {
  claim if succeeds { result }

  choice = choose_for(entries, limit, filter)
  for entry in entries {
    first = choice.rules.find_where(rule => entry.key.starts_with(rule.prefix)) else continue
    proof first_match_decides(choice.rules, entry.key, first)
    if entry.role is :protected and choice.rules[first].sort == :catching { return false }
  }

  true
}

// A filter that stops at the first match treats any key, listed or not, just as the result says.
fn first_match_is_the_answer<Symbol: Ordered + Key + Copy + Owned>(
  entries: [Entry<Symbol>],
  limit: Budget,
  filter: Filter,
  key: [Symbol],
) -> Bool {
  claim if succeeds { result }

  choice = choose_for(entries, limit, filter)
  for rule in choice.rules {
    if key.starts_with(rule.prefix) { return choice.rule_for(key) is some(said) and said == rule }
  }

  choice.rule_for(key) is none
}

// The cost that's shown for a budget is what asking with that budget and the same kept prefixes
// gives, whatever order the entries are in.
fn kept_costs_are_real<Symbol: Ordered + Key + Copy + Owned>(
  entries: [Entry<Symbol>],
  shuffled: [Entry<Symbol>],
  limit: Budget,
  budget: Budget,
  keep: [List<Symbol>],
) -> Bool {
  require budget <= limit
  claim if succeeds and is_permutation(entries, shuffled) { result }

  choice = choose_keeping(entries, limit, keep)
  if budget < choice.kept_count { return true }
  asked = choose_keeping(shuffled, budget, keep) catch _ { return false }
  proof if is_permutation(entries, shuffled) {
    least_costs_agree_keeping(
      entries,
      shuffled,
      keep,
      keep,
      budget,
      choice.cost_at(budget),
      asked.cost,
    )
  }

  choice.cost_at(budget) == asked.cost
}

fn kept_saving_is_real<Symbol: Ordered + Key + Copy + Owned>(
  entries: [Entry<Symbol>],
  limit: Budget,
  budget: Budget,
  keep: [List<Symbol>],
) -> Bool {
  require budget <= limit
  claim if succeeds { result }

  choice = choose_keeping(entries, limit, keep)
  if budget <= choice.kept_count { return true }
  without = choose_keeping(entries, budget - 1, keep).cost
  with_it = choose_keeping(entries, budget, keep).cost
  proof {
    least_costs_agree_keeping(
      entries,
      entries,
      keep,
      keep,
      budget - 1,
      choice.cost_at(budget - 1),
      without,
    )
    least_costs_agree_keeping(entries, entries, keep, keep, budget, choice.cost_at(budget), with_it)
  }

  choice.saving_at(budget) == without - with_it
}

// With nothing to keep, the prefixes and the costs are those of `choose`.
fn keeping_nothing_is_choosing<Symbol: Ordered + Key + Copy + Owned>(
  entries: [Entry<Symbol>],
  limit: Budget,
  budget: Budget,
) -> Bool {
  require budget <= limit
  claim if total_wanted(entries) <= Int.max_value() { succeeds and result }

  nothing = List<List<Symbol>>()
  plain = choose(entries, limit)
  choice = choose_keeping(entries, limit, nothing)

  // `choose_keeping` hands `choose` the same entries in another order.
  others = split(in_key_order(entries), without_repeats(nothing)).others
  prove without_repeats(nothing).size == 0
  prove others == in_key_order(entries)
  prove is_permutation(entries, others)
  added = choose(others, limit).prefixes
  prove is_permutation(choice.prefixes, added)
  proof one_order(choice.prefixes, added)
  proof keeping_nothing_costs_the_least(
    entries,
    nothing,
    budget,
    choice.cost_at(budget),
    plain.cost_at(budget),
  )
  are_same = order_leaves_the_prefixes(entries, others, limit)
  prove are_same
  prove plain.prefixes == added
  prove choice.prefixes == plain.prefixes
  prove choice.cost_at(budget) == plain.cost_at(budget)
  are_same and choice.prefixes == plain.prefixes and choice.cost_at(budget) == plain.cost_at(budget)
}

// Neither the order of the kept prefixes nor a repeat among them makes any difference.
fn listing_leaves_the_result<Symbol: Ordered + Key + Copy + Owned>(
  entries: [Entry<Symbol>],
  limit: Budget,
  budget: Budget,
  keep: [List<Symbol>],
  relisted: [List<Symbol>],
) -> Bool {
  require budget <= limit
  claim if succeeds and has_all(keep, relisted) and has_all(relisted, keep) { result }

  proof if has_all(keep, relisted) and has_all(relisted, keep) {
    same_members_sorted(without_repeats(keep), without_repeats(relisted), (a, b) => a < b)
  }

  first = choose_keeping(entries, limit, keep)
  second = choose_keeping(entries, limit, relisted) catch _ { return false }
  proof if has_all(keep, relisted) and has_all(relisted, keep) and budget >= first.kept_count {
    least_costs_agree_keeping(
      entries,
      entries,
      keep,
      relisted,
      budget,
      first.cost_at(budget),
      second.cost_at(budget),
    )
  }

  first.prefixes == second.prefixes
    and first.kept_count == second.kept_count
    and (budget < first.kept_count or first.cost_at(budget) == second.cost_at(budget))
}

// Nor does the order of the entries make any to the prefixes.
fn order_leaves_the_added<Symbol: Ordered + Key + Copy + Owned>(
  entries: [Entry<Symbol>],
  shuffled: [Entry<Symbol>],
  limit: Budget,
  keep: [List<Symbol>],
) -> Bool {
  claim if succeeds and is_permutation(entries, shuffled) { result }

  first = choose_keeping(entries, limit, keep)
  second = choose_keeping(shuffled, limit, keep)

  // Each call hands `choose` the same entries, in its own order.
  kept = without_repeats(keep)
  a = split(in_key_order(entries), kept).others
  b = split(in_key_order(shuffled), kept).others
  prove if is_permutation(entries, shuffled) { is_permutation(a, b) }
  are_same = order_leaves_the_prefixes(a, b, limit - kept.size)
  proof if is_permutation(entries, shuffled) { one_order(first.prefixes, second.prefixes) }

  are_same and first.prefixes == second.prefixes
}

// The harms that must never happen, with none of meaning.stet's terms: installing the result takes
// away a prefix that was approved, overfills the filter, or blocks a protected key.
fn installing_does_no_harm<Symbol: Ordered + Key + Copy + Owned>(
  entries: [Entry<Symbol>],
  limit: Budget,
  keep: [List<Symbol>],
) -> Bool {
  claim if succeeds { result }

  installed = choose_keeping(entries, limit, keep).prefixes
  keep.all(prefix => installed.has(prefix))
    and installed.size <= limit
    and not entries.any(entry => {
      entry.role is :protected and installed.any(prefix => entry.key.starts_with(prefix))
    })
}
