# Notes

## Open questions about the spec
- Does rule 16 have to hold when the limit is too low for a huge set that's better? It does with
  the largest limit, and in the other cases that test/few_rules.stet tries, but not always. Take
  100,000 folders under [7], each with three wanted keys of weight 5, and each itself unwanted with
  weight 1. Without exceptions, the answer is one rule up to a limit of 100,001, and 100,002 rules
  after that. A limit of 100,000 takes half a second, but 100,001 takes over a minute. To show that
  no set fits such a limit is a knapsack problem, and no quick way is known that solves them all.
  For now the call stays exact, and takes the time.

## Rules that must always hold
These hold for all three ways to choose. `choose` and `choose_keeping` are for a filter with no
exceptions and no least length, whose rules are its prefixes. If I keep prefixes, the sets that are
compared below are those that have them all, and budgets start at the number kept.
1. I never get more rules than my limit, and an exception or a kept prefix counts as one.
2. A protected key is never caught, even by a prefix that I ask to keep.
3. No other set of rules that fits my limit and my filter, and spares the protected keys, has a lower
   cost.
4. The keys reported as missed or wrongly caught are exactly those that the rules miss or wrongly
   catch, and their weights add up to the reported cost.
5. The cost shown for a smaller budget is what I'd get by asking with that budget, and the same
   filter or kept prefixes.
6. I'm never given a rule that I could do without: no smaller set is as good. Nor is one of the same
   size with fewer exceptions.
7. What a rule is said to save is what I'd save by raising my limit by that rule.
8. No catching rule is shorter than it has to be to keep the wanted keys with weight that it decides.
   No exception is shorter than it has to be to keep the protected keys, and the unwanted keys with
   weight, that it decides. A kept prefix is exempt, and one that's added to those is there only for
   the keys that no kept prefix catches.
9. The order of my entries makes no difference to the rules or the costs. Nor does the order of the
   prefixes that I keep, or listing one twice.
10. A program that imports the package can be released, whichever allowed type its symbols have. So
    can a library, for Python, Rust, Go, C, JavaScript and Wasm, when its exports name the package's
    failures, or a Weight, Role, Budget, Length, Kind, Filter or Sort.
11. The rules fit my filter. No two have the same prefix, and no catching rule is shorter than the
    least length. There are no exceptions if it has none, and no catching rule lies inside an
    exception if its exceptions are final.
12. If I load the rules in the order given, a filter that stops at the first match treats every key,
    listed or not, just as the result says.
13. For a filter with no exceptions and a least length of 0, `choose_for` gives the prefixes and
    costs of `choose`. So does `choose_keeping`, with nothing to keep.
14. Any result that I get has every prefix that I asked to keep, just as I wrote it.
15. A failure's message is true of the input that caused it.
16. However large my limit, an answer of 50 rules or fewer takes a few seconds at most for 400,000
    short keys, in a native build. Rules 3, 5 and 6 come first: see the open question.

## Other rules
- A key of weight 0 is reported like any other if it's missed or wrongly caught, but no rule is spent
  on it.
- Where several sets are equally good and equally small, and have as many exceptions, which one is
  returned isn't promised.
- The empty prefix may be a rule, and counts as one. A least length of 1 rules it out, and so does
  protecting the empty key.
- A key that's both wanted and protected is reported as missed.
- If `choose_keeping` has several reasons to fail, it gives the first of these: too many prefixes are
  kept, the weights are too heavy, a kept prefix catches a protected key.
- If kept prefixes catch several protected keys, it points to the first in dictionary order, and to
  the first prefix in my list that catches it.
