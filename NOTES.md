# Notes

## Open questions about the spec
None.

## Rules that must always hold
1. A tree is called covered only if one other tree is compatible with it, is within reach, and blooms
   with it in every season that I supplied.
2. That A pollinates B never means that B pollinates A.
3. The nursery order has exactly the new trees on the map.
4. My existing trees stay where they are, and I'm never sold one of them again.
5. Every tree that's left without pollen is pointed out to me.
6. I'm not sold a tree beyond my wanted counts unless, without it, some tree would be uncovered or
   would go from backed up to at risk. That doesn't apply to the trees in a variety's given rows,
   unless those hold more new trees than it *lacked*: its wanted count less its existing trees.
7. No plan rests on a bloom of more than 30 days.
8. If my folder has something whose name begins with "existing", either my existing.csv is read or
   I'm told why there's no plan.
9. A tree is called backed up only if it would still be covered after losing any one other tree, or
   under `variety` any one variety's pollen.
10. Every tree at risk is pointed out to me.
11. Asking for a backup never leaves more trees uncovered than the same orchard gets with none.
12. I'm never told to plant another variety in a row that I gave.
13. A given row has an empty spot only if its variety's given rows hold all that it lacked.
14. If I want a variety and the plan has none, I'm told.

## Other rules
- One donor must serve in every season. A tree with one neighbour for early springs and another for
  late ones is not covered.
- Wanted counts include existing trees, so only the difference is ordered.
- A tree is never its own donor. A variety that's listed as pollinating itself still needs a second
  tree within reach.
- Wanted counts come before whole rows, so a row is split to meet them. But between two layouts, one
  more mixed row weighs as much as one wanted tree giving way to a pollen tree.
- Where a wanted variety's only donor gets no pollen itself, that donor is ordered, and reported as
  not covered. Where another donor can be covered, it's preferred.
- A cramped ring of three varieties may leave a tree uncovered, so long as that's reported.
- Given rows are filled first. If more trees are then wanted than the other rows have free spots, the
  varieties share those in proportion to how many each still lacks. If fewer are wanted, the spare
  spots stay empty.
- An existing tree of another variety stays in a given row, and the spots around it are filled.
- Where a given row can't be full, spots with no pollen are the first to stay empty.
- A variety's extra trees go in its given rows where they can, and else another donor is preferred.
- A pollen tree takes a planting spot, so in a full orchard it displaces a wanted tree. The order
  shows both, as "extra" and "short".
- Large varieties give way before small ones. Each variety should keep four fifths of its share, or
  as many as a quarter of the largest share if that's fewer, and at least one tree even if its share
  rounds to none. That may mix a row, or take another pollen tree. Cover comes before it.
- A backup may take a variety below that if its trees can stand nowhere else, but never to none.
- If wanted trees are missing while spots are empty, the warning counts only as many as would fit.
  The order shows all that are short. An empty spot in a row that's given to another variety doesn't
  count, for the warning or the exit code.
- A variety that nothing can pollinate is still planted as wanted, and reported as not covered, since
  the likeliest cause is a gap in the table. Any other new tree outside the given rows is left out
  rather than planted without pollen, unless another tree depends on it.
- Cover comes first, then having few trees at risk, and then the other aims. Backups come from whole
  rows where they can, and else from single pollen trees, which may displace wanted ones.
- A wanted tree is never left out just because it would be at risk, and being at risk doesn't decide
  which variety's trees give way to pollen trees.
- No extra tree is ordered as a backup if it would go uncovered itself, or if as many trees would be
  at risk with it as without, counting itself.
- A field doesn't lose its backups because another field's are in vain. But while spots are empty
  anywhere, a backup must save more trees than it leaves out.
- If the plan with no backups already has them all, it's kept as it is.
- The words of `--backup` are in small letters. Only the sheet's may be in capitals. A pollen-only
  variety's cell is checked like any other, and then has no effect.
- The report speaks of backups if any listed variety needs one, even one with no trees.
- Covered trees rank as weaker with fewer donors, then a shorter overlap, and then a further nearest
  donor. The overlap shown is the best donor's in its worst season, and that may not be the nearest.
- A donor exactly at the reach counts, and so do the first and last days of a bloom.
- The same input always gives the same plan.
- The map shows rows in order of x, and spots by their numbers. It isn't to scale.
- `*` marks a new tree that's a donor to some tree, and has none of its own variety beside it in its
  row. If it's uncovered or at risk itself, the grid shows `!` or `?`, and only the list shows `*`.
- Names match in any case.
- An existing.csv that can't be read, such as a broken link, is refused. If it's there in several
  cases of letters, the one in small letters is read, or else the first in byte order.
- With no existing.csv, a name that begins with "existing" is refused in capitals or not, even if it's
  a folder or a link. Of several, the message gives the first in byte order.
- These are refused: rows that overlap, two trees in one spot, a name that's unknown or listed twice,
  a sheet that has text but not its headings, and text in a column with no heading.
- A bloom that's too long is reported as that, even if it makes its season too long as well.
- To keep memory and arithmetic in range, there may be 1,000,000 spots, and as many wanted trees of a
  variety. Spacing and reach go up to 10 km, and x and y up to 10,000 km either way.
