# Notes

## Rules that must always hold
These hold for all three ways to choose. `choose` and `choose_keeping` are for a filter with no
exceptions and no least length, whose rules are its prefixes. If I keep prefixes, the sets that are
compared below are those that have them all, and budgets start at the number kept.
1. The rules fit my limit and my filter. An exception or a kept prefix counts as one rule, no two
   rules have the same prefix, and no catching rule is shorter than the least length. There are no
   exceptions if the filter has none, and no catching rule lies inside one if they're final.
2. A protected key is never caught, even by a prefix that I ask to keep.
3. Any result that I get has every prefix that I asked to keep, just as I wrote it.
4. No other set that obeys rules 1 to 3 has a lower cost. No smaller set is as good, and nor is one of
   the same size with fewer exceptions.
5. The keys reported as missed or wrongly caught are exactly those that the rules miss or wrongly
   catch, and their weights add up to the reported cost.
6. The cost shown for a smaller budget is what I'd get by asking with that budget, and the same
   filter or kept prefixes. So what a rule is said to save is what raising my limit by it would save.
7. No catching rule is shorter than it has to be to keep the wanted keys with weight that it decides.
   No exception is shorter than it has to be to keep the protected keys, and the unwanted keys with
   weight, that it decides. A kept prefix is exempt, and one that's added to those is there only for
   the keys that no kept prefix catches.
8. If I load the rules in the order given, a filter that stops at the first match treats every key,
   listed or not, just as the result says.
9. The order of my entries makes no difference to the rules or the costs. Nor does the order of the
   prefixes that I keep, or listing one twice.
10. The three ways agree. With no exceptions and a least length of 0, `choose_for` gives the prefixes
    and costs of `choose`. So does `choose_keeping`, with nothing to keep.
11. A failure's message is true of the input that caused it.
12. A program that imports the package can be released, whichever allowed type its symbols have. So
    can a library, for Python, Rust, Go, C, JavaScript and Wasm, when its exports name the package's
    failures, or a Weight, Role, Budget, Length, Kind, Filter or Sort.
13. With the largest limit, an answer of 50 rules or fewer takes a few seconds at most for 400,000
    short keys, in a native build. So it does with a smaller limit, unless a huge set would be better
    but doesn't fit. Then the call may be slow, since the exact answer comes first.

## Other rules
- A key of weight 0 is reported like any other if it's missed or wrongly caught, but no rule is spent
  on it.
- Where several sets are equally good and equally small, and have as many exceptions, which one is
  returned isn't promised.
- If kept prefixes catch several protected keys, `CatchesProtected` points to the first in dictionary
  order, and to the first prefix in my list that catches it.
