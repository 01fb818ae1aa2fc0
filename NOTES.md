# Notes

## Open questions about the spec
- **Must one donor serve in every season?** The program says yes. A tree with one neighbour for early
  springs and another for late ones is not covered. This is the stricter of the two readings.
- **Do the wanted counts include existing trees?** The program says yes, so only the difference is
  ordered. The other reading would order more trees than the grower may have meant.
- **Can a tree be its own donor?** The program says no. A variety that's listed as pollinating itself
  still needs a second tree within reach.
- **Which comes first, the wanted counts or whole rows?** Mostly the counts: a row is split to meet
  them. But between two layouts, one more mixed row weighs as much as one wanted tree giving way to
  a pollen tree.

## Rules that must always hold
1. A tree is called covered only if one other tree is compatible with it, is within reach, and blooms
   with it in every season that I supplied.
2. That A pollinates B never means that B pollinates A.
3. The nursery order has exactly the new trees on the map.
4. My existing trees stay where they are, and I'm never sold one of them again.
5. Every tree that's left without pollen is pointed out to me.
6. I'm not sold a tree beyond my wanted counts unless some tree needs its pollen.
