# Notes

## Open questions about the spec
- **May the empty prefix be a rule?** Here it may. It catches every key and counts as one rule. A
  caller whose filter can't hold it can rule it out by protecting the empty key.
- **Does a protected key have a weight?** Here it's a third role beside wanted and unwanted, and has
  none, since no gain may outweigh it.
- **Is a key that's both wanted and protected an error?** Here it isn't. Protection wins, and the key
  is reported as missed.
- **Must a huge limit work on hundreds of thousands of keys?** The spec speaks of fifty rules and
  thousands of keys, so here it's accepted but slow: 200,000 keys take a minute and 2 GB. Working
  rows of the table out again would save most of the memory, but take longer still.

## Rules that must always hold
1. I never get more prefixes than my limit.
2. A protected key is never caught.
3. No other set of prefixes that fits my limit and spares the protected keys has a lower cost.
4. The keys reported as missed or wrongly caught are exactly those that the prefixes miss or wrongly
   catch, and their weights add up to the reported cost.
5. The cost shown for a smaller budget is what I'd get by asking with that budget.
6. I'm never given a prefix that I could do without: no smaller set is as good.
7. What a rule is said to save is what I'd save by raising my limit by that rule.
8. No prefix is shorter than it has to be to keep the wanted keys with weight that it catches.
9. The order of my entries makes no difference to the prefixes or the costs.
10. A program that imports the package can be released, whichever allowed type its symbols have.

## Other rules
- A key of weight 0 is reported like any other if it's missed or wrongly caught, but no rule is spent
  on it.
- Where several sets are equally good and equally small, which one is returned isn't promised.
