// The chosen prefixes really have the cost that the plan worked out.

part of best_prefixes

// Whether the prefixes catch just the entries that the chosen nodes cover.
spec fn catch_the_same<Symbol: Equal + Owned>(
  entries: [Entry<Symbol>],
  chosen: [Candidate],
  prefixes: [List<Symbol>],
) -> Bool {
  (every rule in chosen { rule.node.start < rule.node.end <= entries.size })
    and every at, entry in entries { is_caught(entry.key, prefixes) == is_covered(chosen, at) }
}

// What the prefixes take off the cost of the first `count` entries.
spec fn gained<Symbol: Equal + Owned>(
  entries: [Entry<Symbol>],
  prefixes: [List<Symbol>],
  count: Int,
) -> Int {
  decreases count

  if count <= 0 or count > entries.size { return 0 }
  last = entries[count - 1]
  gained(entries, prefixes, count - 1)
    + if is_caught(last.key, prefixes) { gain_of(last) } else { 0 }
}

proof fn cost_is_what_is_left<Symbol: Equal + Owned>(
  entries: [Entry<Symbol>],
  prefixes: [List<Symbol>],
  count: Int,
) {
  require 0 <= count <= entries.size
  claim cost_of(entries[..count], prefixes)
    == total_wanted(entries[..count]) - gained(entries, prefixes, count)
  decreases count

  if count > 0 { cost_is_what_is_left(entries, prefixes, count - 1) }
}

proof fn caught_run_gains<Symbol: Equal + Owned>(
  entries: [Entry<Symbol>],
  prefixes: [List<Symbol>],
  start: Int,
  end: Int,
) {
  require 0 <= start <= end <= entries.size,
    every i in start..end { is_caught(entries[i].key, prefixes) }
  claim gained(entries, prefixes, end)
    == gained(entries, prefixes, start) + total_gain(entries[start..end])
  decreases end

  if start < end { caught_run_gains(entries, prefixes, start, end - 1) }
}

proof fn gap_gains_nothing<Symbol: Equal + Owned>(
  entries: [Entry<Symbol>],
  prefixes: [List<Symbol>],
  start: Int,
  end: Int,
) {
  require 0 <= start <= end <= entries.size,
    every i in start..end { not is_caught(entries[i].key, prefixes) }
  claim gained(entries, prefixes, end) == gained(entries, prefixes, start)
  decreases end

  if start < end { gap_gains_nothing(entries, prefixes, start, end - 1) }
}

// Up to where a chosen node starts, the prefixes gain what the nodes before it do.
proof fn gains_add_up<Symbol: Equal + Owned>(
  entries: [Entry<Symbol>],
  chosen: [Candidate],
  prefixes: [List<Symbol>],
  done: Int,
) {
  require catch_the_same(entries, chosen, prefixes), are_apart(chosen), 0 <= done <= chosen.size
  require every rule in chosen {
    rule.gain == total_gain(entries[rule.node.start..rule.node.end])
  }

  spec until = if done < chosen.size { Int(chosen[done].node.start) } else { entries.size }
  claim gained(entries, prefixes, until) == chosen[..done].sum(rule => rule.gain)

  decreases done

  if done > 0 {
    node = chosen[done - 1].node
    gains_add_up(entries, chosen, prefixes, done - 1)
    caught_run_gains(entries, prefixes, node.start, node.end)
    gap_gains_nothing(entries, prefixes, node.end, until)
  }
}

internal proof fn prefixes_make_the_gain<Symbol: Equal + Owned>(
  entries: [Entry<Symbol>],
  chosen: [Candidate],
  prefixes: [List<Symbol>],
) {
  require are_apart(chosen), prefixes.size == chosen.size
  require every at, rule in chosen {
    is_safe(entries, rule.node)
      and rule.gain == total_gain(entries[rule.node.start..rule.node.end])
      and catches_just(entries, prefixes[at], rule.node.start, rule.node.end)
  }

  claim catch_the_same(entries, chosen, prefixes), spares_protected(entries, prefixes)
  claim cost_of(entries, prefixes) == total_wanted(entries) - chosen.sum(rule => rule.gain)

  gains_add_up(entries, chosen, prefixes, chosen.size)
  cost_is_what_is_left(entries, prefixes, entries.size)
}

internal proof fn mistakes_add_up<Symbol: Equal + Owned>(
  entries: [Entry<Symbol>],
  prefixes: [List<Symbol>],
) {
  claim cost_of(entries, prefixes)
    == entries.filter(entry => is_missed(entry, prefixes)).sum(entry => entry.weight())
      + entries.filter(entry => is_wrongly_caught(entry, prefixes)).sum(entry => entry.weight())
}
