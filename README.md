# Orchard pollination layout

Lays out apple varieties along orchard rows so that every tree has compatible pollen nearby during
its bloom. It gives whole rows to varieties where it can, inserts single pollen trees where gaps
remain, and prints a planting map, a nursery order and the weakest spots.

A tree is **covered** if one other tree is listed as pollinating it, stands within reach, and
flowers with it in every season that you supply. You can also ask for a [backup](#backups), so that
one loss leaves no tree without pollen, and [give a row](#giving-a-row) to a variety yourself.

## Running it

    stet build -o tmp/orchard
    tmp/orchard example
    tmp/orchard example --reach 10 --overlap 3 --weakest 5
    tmp/orchard example --backup variety

| Option | Default | Meaning |
|-|-|-|
| `--reach METRES` | 15 | How far a donor may be from a tree, in a straight line |
| `--overlap DAYS` | 1 | How many days two blooms must share in each season |
| `--weakest N` | 10 | How many of the weakest covered trees to list. Those that are uncovered or at risk are all listed |
| `--backup LOSS` | `none` | The loss that each tree's pollen must survive: `none`, `tree` or `variety` |

Here is part of the report on `example`, whose data is made up. Small letters are existing trees,
`*` marks a single pollen tree, and `!` would mark a tree that isn't covered.

    PLANTING MAP
    Row  1       5         10        15        20
    1    b b b b b b b b b b b b b b b b b b b b b b b b
    2    b b b b b b b b b b B B B B B B B B B B B B B B
    3    B B B B B B B B B B B B B B B B B B B B B B B B
    4    E*G G G G G G G E*G G G G G G G G G G E*G G G G
    5    B B B B B B B B B B B B B B B B B B B B B B B B
    6    C C C C C C C C C C C C C C C C C C C C C C C C
    7    D D D D D D D D D D D D D D D D D D D D
    8    C C C C C C C C C C C C C C C C C C C C

    NURSERY ORDER
    Variety        Order  Existing  Wanted
    Bramley           62        34      96
    Cox               44         0      44
    Gala              21         0      24  3 short
    Discovery         20         0      20
    Evereste crab      3         0       0  3 extra, for pollen
    Total            150        34     184

It exits with 1, after printing the report, if some tree that needs pollen isn't covered, if one is
at risk, if wanted trees were left out because the empty spots get no pollen, or if the plan has no
tree of a wanted variety, new or existing. Each has its warning. Otherwise a plan gives 0. A mistake
in the input gives 2, and output that couldn't be written gives 3.

In a full orchard, pollen trees displace wanted ones. They displace a large variety rather than wipe
out a small one, even if that mixes a row: a variety that's no more than a quarter the size of the
largest should keep four fifths of its trees. The search may still miss. If it leaves a wanted variety
with no tree at all, the report says so, as in `WARNING: the plan has no Cox.`

In a cramped orchard where three varieties pollinate one another only in a ring, the plan may leave a
tree uncovered that another layout would cover. It's reported like any other, with exit code 1.

## Backups
Under `tree`, a tree is **backed up** if it has two or more donors. Under `variety`, it must have
donors of two or more varieties. A covered tree that needs a backup and has none is **at risk**. The
`backup` column of varieties.csv overrides the option for one variety's trees, and a pollen-only
variety never needs a backup.

Cover comes first, and then having few trees at risk. Backups come from the choice of whole rows
where they can, and else from single pollen trees, which may displace wanted ones. A wanted tree is
never left out just because it would be at risk, and being at risk doesn't decide which variety gives
way. A solid block of 2,000 spots that takes 15 crabs with no backup takes about 30 with one.

If some variety needs a backup, the report counts the trees that are backed up, and warns of any at
risk. The grid marks those with `?`, and the weakest spots list each with what it depends on.

## Giving a row
Name a variety in the `variety` column of rows.csv, and that row is **given** to it. The program fills
the row's free spots with that variety, even where no pollen can reach them, and plants nothing else
there, not even a pollen tree. Those trees count toward the wanted number, and the other rows are
planned around them. Several rows may be given to one variety, and every row may be given.

A variety **lacks** its wanted count less its existing trees. Its given rows get that many, up to
their free spots, whatever other rows need. Any more of it that the other rows need for pollen are
ordered as extra. Spots of a given row stay empty if `wanted` is too small to fill it, so to have the
row full, raise `wanted`. A row that's given to a crab apple with 0 wanted gets only the crabs that
are needed.

## The input
The folder holds CSV files in UTF-8, as a spreadsheet saves them. Copy `example` to start.

| File | Columns | Meaning |
|-|-|-|
| rows.csv | `row,x,y,spacing,spots,variety` | Rows are parallel. A row's spot 1 is at (`x`, `y`), and each next spot is `spacing` further along y. Lengths are metres, with up to two decimals. `variety` is optional: a name from varieties.csv, in capitals or not, or empty to leave the row to the program |
| varieties.csv | `variety,wanted,pollen_only,backup` | `wanted` includes existing trees. A variety with 0 is only ordered for its pollen. `pollen_only` is optional: `yes` means that it needs no donor itself, as with a crab apple. `backup` is optional too: `none`, `tree` or `variety`, in capitals or not, or empty to follow `--backup` |
| bloom.csv | `variety,season,first,last` | The first and last days in flower, as in `2024-04-18`. Name any seasons, such as `early` and `late`, and give every variety dates in each |
| pollination.csv | `donor,pollinates` | `Cox,Bramley; Discovery` says that Cox's pollen works on those two, which share one cell. It says nothing about their pollen |
| existing.csv | `row,spots,variety` | Optional. `spots` is a number or a range, as in `1-24`. For a tree outside the rows, add a row with one spot |

Headings may be in capitals or not, and a space or a hyphen counts as an underscore, so `Pollen only`
and `pollen-only` both work. Two columns with one heading are refused, however each is spelled. A
column with any other heading is ignored.

The name existing.csv may be in capitals or not. If it's there, even blank, it alone is read, so a
backup beside it does no harm. If it isn't, but something else in the folder has a name that begins
with "existing", such as existing.csv.csv or Existing.xlsx, you're told so and get no plan. A file by
any other name isn't noticed, and its trees would be ordered again.

A bloom may last up to 30 days, counting its first and last. A longer one is refused, as it's likely
to be a mistyped month. If yours really is longer, give its main 30 days. A season whose dates span
more than 183 days is refused too. Other mistyped dates can't be detected, so check them yourself.

An orchard can have a million spots. These times were measured on one core, at the default reach, and
they grow with the number of spots within reach of each. Backups take longest where the pollen trees
need pollen trees of their own, or where many trees can't be backed up.

| Spots | With no backup | With backups |
|-|-|-|
| 4,000 | a second or two | 3 to 15 seconds |
| 50,000 | a few seconds | up to about 25 seconds |
| 1,000,000 | 7 to 15 seconds | half a minute to three minutes |

## What's proved, and what's tested
These are proved of every plan, whatever layout the search proposes:
- No bloom lasts more than 30 days. The check of a bloom's dates refuses only those that are backward
  or longer than that, and never alters them.
- A tree that's called covered has a donor: a different tree, listed as pollinating it in that
  direction, within reach, and in flower with it for long enough in every season.
- A tree is recorded as uncovered exactly when it has no such donor and isn't `pollen_only`.
- A covered tree's number of donors, its nearest donor and its best overlap are the true ones.
- A covered tree that needs a backup is recorded as backed up exactly when it has two donors, or under
  `variety` donors of two varieties, and otherwise as at risk.
- A tree that's called backed up still has a donor after the loss of any one tree, and under `variety`
  after the loss of any one variety's pollen.
- The weakest covered trees are ranked by their donors, overlap and nearest donor, and none is passed
  over for a stronger one.
- The order for each variety equals the number of its new trees on the map. What it's short or extra
  is measured from the wanted count, less the existing trees.
- Every existing tree is on the map at its own spot, with its own variety, and isn't ordered.
- No other variety is planted in a given row.
- If the map has more of a variety than was wanted, each new tree of it outside its given rows is the
  only donor of some tree that needs pollen, or some tree would go from backed up to at risk without
  it. So is each inside them, if they hold more new trees than the variety lacked.
- The checks behind exit code 1 find fault with a plan in just four cases: a tree is uncovered, a
  tree is at risk, a wanted tree is missing while a spot where it may stand is empty, or a wanted
  variety has no tree. The varieties that are picked out for that last warning are just those.

Two rules are checked on every run, and the program would stop if one were broken. That it doesn't
stop is only tested.
- A given row has an empty spot only if its variety's given rows hold all that it lacked.
- Asking for a backup never raises the number of uncovered trees, against the plan with none. Only
  the number is compared, so the uncovered trees may be different ones, and an existing tree may lose
  its pollen.

Apart from that check of a bloom's dates, the proofs start at the orchard that was read from the
files, and they stop at the plan in memory. They don't say that the plan is a good one, and one with
no new trees would satisfy them.

These are only tested:
- Reading the files, printing the report, and the exit code. On random orchards, a script reads back
  the summary, the warnings, the map and its marks, the planting list, the order and its notes, and
  the weakest spots, and checks them against the input files. That includes pointing out every tree
  at risk, and every wanted variety that the plan has none of.
- That a folder with anything whose name begins with "existing" gets no plan unless its existing.csv
  was read.
- That extra trees aren't ordered just to pollinate one another, that a spot is left empty only if
  no missing tree that may stand there would get pollen, and that the same input gives the same plan.
- That a new tree that some variety suits goes without pollen only if another tree depends on it, or
  its row was given.
- That a column of empty `variety` cells gives the same orchard as no such column.
- That every wanted tree is planted in a block with twice the room that's needed and no given rows,
  whatever the table says, and that all of them are covered there if the table allows it.
- That with backups too, every wanted tree is planted in such a block, and no spot is left empty
  where a missing tree would get pollen.
- That in full blocks whose small varieties each have a suitable crab, those keep a tree and four
  fifths of their share, with or without backups. Elsewhere the search may lose one that would fit.
- That over 20 full blocks, a variety that can't be backed up loses at most a fifth more trees than
  it does when it asks for no backup.
- That a far field gets its backup beside each of 200 drawn orchards, unless the spot for it holds a
  variety's only tree.
- That backups for 50,000 spots take at most 20 times as long as no backup, in one hard case. The
  scripts in slow/ try other tables and a million spots, and are run by hand.
- That a block of 20 rows of 100 with two suitable crabs has no tree at risk, and at most 40 crabs.
  Elsewhere the search may leave a tree at risk that another layout would back up, most often when
  the reach takes in only the next tree or two. In 100 orchards of eight spots, better layouts would
  have 15 fewer at risk in all, and a test fails if that grows.
- How good the layout is. The search may miss the one with the fewest pollen trees or mixed rows, or
  the most wanted trees. In a cramped orchard, or where three varieties pollinate one another only in
  a ring, it may miss one that covers every tree. A test compares it with every possible layout of
  400 orchards of eight spots, and fails if it does worse than it does today. Across them all, better
  layouts would cover no more trees, but could plant 8 more wanted ones, save 20 extra ones or keep
  3 more rows whole.

Indexes and arithmetic that aren't proved safe are checked as the program runs. Nothing proves that
it never stops at such a check, or that the search ends.
