# Notes

## Open questions about the spec
None.

## Rules that must always hold
1. A tree is called covered only if one other tree is compatible with it, is within reach, and blooms
   with it in every season that I supplied. That A pollinates B never means that B pollinates A.
2. A tree is called backed up only if it would still be covered after losing any one other tree, or
   under `variety` any one variety's pollen.
3. No plan rests on a bloom of more than 30 days.
4. I'm told of every tree that's left without pollen, every tree at risk, and every variety that I
   want and the plan has none of.
5. The nursery order has exactly the new trees on the map.
6. My existing trees stay where they are, and I'm never sold one of them again. If my folder has
   something whose name begins with "existing", either my existing.csv is read or I'm told why
   there's no plan.
7. I'm never told to plant another variety in a row that I gave. That row has an empty spot only if
   its variety's given rows hold all that it *lacked*: its wanted count less its existing trees.
8. I'm not sold a tree beyond my wanted counts unless, without it, some tree would be uncovered or
   would go from backed up to at risk. That doesn't apply to the trees in a variety's given rows,
   unless those hold more new trees than it lacked.
9. Asking for a backup never leaves more trees uncovered than the same orchard gets with none.

## Other rules
These are the rules that neither SPEC.md nor README.md gives.

### The layout
- Wanted counts come before whole rows, so a row is split to meet them. But between two layouts, one
  more mixed row weighs as much as one wanted tree giving way to a pollen tree.
- If more trees are wanted than the rows that aren't given have free spots, the varieties share those
  in proportion to how many each still lacks after its given rows are filled. If fewer are wanted,
  the spare spots stay empty.
- When pollen trees displace wanted ones, each variety should keep four fifths of its share, or as
  many as a quarter of the largest share if that's fewer, and at least one tree even if its share
  rounds to none. That may take another pollen tree. Cover comes before it. A backup may take a
  variety below it if its trees can stand nowhere else, but never to none.
- In a given row, an existing tree of another variety stays, and the spots around it are filled. If
  the row can't be full, spots with no pollen are the first to stay empty. Its variety's extra trees
  go in its given rows where they can, and else another donor is preferred.
- A new tree outside the given rows is left out rather than planted without pollen, except in two
  cases, which are reported as not covered. A variety that nothing can pollinate is still planted as
  wanted, since the likeliest cause is a gap in the table. So is a donor that another tree depends
  on, such as a wanted variety's only one, though a donor that can be covered is preferred.
- A variety that's listed as pollinating itself still needs a second tree within reach.
- A donor exactly at the reach counts, and so do the first and last days of a bloom.

### Backups
- If the plan with no backups already has them all, it's kept as it is.
- No extra tree is ordered as a backup if it would go uncovered itself, or if as many trees would be
  at risk with it as without, counting itself.
- A field doesn't lose its backups because another field's are in vain. But while spots are empty
  anywhere, a backup must save more trees than it leaves out.

### The report
- If wanted trees are missing while spots are empty, the warning counts only as many as would fit.
  The order shows all that are short. An empty spot in a row that's given to another variety doesn't
  count, for the warning or the exit code.
- The report speaks of backups if any listed variety needs one, even one with no trees.
- The map shows rows in order of x, and spots by their numbers. It isn't to scale.
- `*` marks a new tree that's a donor to some tree, and has none of its own variety beside it in its
  row. If it's uncovered or at risk itself, the grid shows `!` or `?`, and only the list shows `*`.
- Covered trees rank as weaker with fewer donors, then a shorter overlap, and then a further nearest
  donor. The overlap shown is the best donor's in its worst season, and that may not be the nearest.

### The input
- Names match in any case, but the words of `--backup` must be in small letters.
- A pollen-only variety's `backup` cell is checked like any other, and then has no effect.
- If existing.csv is there in several cases of letters, the one in small letters is read, or else the
  first in byte order. One that can't be read, such as a broken link, is refused. If there's none, a
  name that begins with "existing" is refused in capitals or not, even if it's a folder or a link,
  and the message gives the first such name in byte order.
- These are refused: rows that overlap, two trees in one spot, a name that's unknown or listed twice,
  a sheet that has text but not its headings, and text in a column with no heading.
- A bloom that's too long is reported as that, even if it makes its season too long as well.
- To keep memory and arithmetic in range, there may be 1,000,000 wanted trees of a variety. Spacing
  and reach go up to 10 km.
