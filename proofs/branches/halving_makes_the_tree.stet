// Why cutting a run of keys where neighbors share the least makes the prefix tree.

part of branches

// Whether `shared` could count the prefixes that neighbors share, for keys of these sizes.
spec fn are_links(shared: [Size], sizes: [Size]) -> Bool {
  sizes.size > 0
    and shared.size == sizes.size + 1
    and shared[0] == 0
    and shared[sizes.size] == 0
    and every at in 1..sizes.size { 0 < shared[at] <= min(sizes[at - 1], sizes[at]) + 1 }
}

// Whether the keys share at least as much with each other as with those outside.
spec fn is_whole(shared: [Size], span: Span) -> Bool {
  span.start < span.end < shared.size and every at in span.start + 1..span.end {
    max(shared[span.start], shared[span.end]) <= shared[at]
  }
}

// Whether the branch is the one for a span, and its halves are among the later spans.
spec fn is_made(shared: [Size], spans: [Span], at: Int, branch: Branch) -> Bool {
  if not (0 <= at < spans.size and branch.start < branch.end < shared.size) { return false }
  spans[at].start == branch.start
    and spans[at].end == branch.end
    and (branch.is_leaf()
      or (at < branch.left < spans.size - 1
        and spans[branch.left].start == branch.start
        and spans[branch.left + 1].end == branch.end
        and spans[branch.left].end == spans[branch.left + 1].start
        and branch.start < spans[branch.left].end < branch.end
        and shared[spans[branch.left].end] == branch.depth + 1))
}

// How many branches these spans and their parts make.
spec fn work_in(spans: [Span]) -> Int { spans.sum(span => max(2 * (span.end - span.start) - 1, 0)) }

spec fn is_measured(shared: [Size], sizes: [Size], branch: Branch) -> Bool {
  branch.start < branch.end <= sizes.size
    and branch.end < shared.size
    and branch.shortest == max(shared[branch.start], shared[branch.end]) <= branch.depth + 1
    and (branch.depth == sizes[branch.start] or not branch.is_leaf())
    and every at in branch.start + 1..branch.end { branch.depth < shared[at] }
}

proof fn caught_along<Symbol: Equal + Owned>(
  entries: [Entry<Symbol>],
  prefix: [Symbol],
  start: Int,
  end: Int,
) {
  require 0 <= start < end <= entries.size, catches(prefix, entries[start].key)
  require every at in start + 1..end { prefix.size < links(entries, at) }
  claim every i in start..end { catches(prefix, entries[i].key) }
  decreases end

  if start + 1 < end { caught_along(entries, prefix, start, end - 1) }
}

// Two keys share no more than any neighbors between them do.
proof fn cut_limits<Symbol: Ordered + Owned>(entries: [Entry<Symbol>], i: Int, cut: Int, j: Int) {
  require is_in_key_order(entries), 0 <= i < cut <= j < entries.size
  claim entries[i].key.common_prefix(entries[j].key).size < links(entries, cut)
  claim entries[j].key.common_prefix(entries[i].key).size < links(entries, cut)

  prefix = entries[i].key[..entries[i].key.common_prefix(entries[j].key).size]
  prove catches(prefix, entries[i].key) and catches(prefix, entries[j].key)
  between(entries, prefix, i, cut - 1, j)
  between(entries, prefix, i, cut, j)
}

proof fn neighbors_tell_all<Symbol: Ordered + Owned>(
  entries: [Entry<Symbol>],
  shared: [Size],
  sizes: [Size],
  branch: Branch,
) {
  require is_in_key_order(entries), sizes.size == entries.size, is_measured(shared, sizes, branch)
  require every at in 0..shared.size { shared[at] == links(entries, at) }
  require every at in 0..sizes.size { sizes[at] == entries[at].key.size }
  claim describes(entries, branch)

  caught_along(entries, entries[branch.start].key[..branch.depth], branch.start, branch.end)
  prove every i in branch.start..branch.end {
    every j in 0..entries.size {
      branch.start <= j < branch.end
        or entries[i].key.common_prefix(entries[j].key).size < branch.shortest
    }
  } by {
    if j < branch.start { cut_limits(entries, j, branch.start, i) }
    if j >= branch.end { cut_limits(entries, i, branch.end, j) }
  }
}
