# Orchard pollination layout

Most apple trees bear fruit only if they get pollen from another variety that flowers at the same
time. This program plans where to plant each variety, so that every tree has such pollen nearby.

You tell it where your rows are, how many trees you want of each variety, when each one flowers, and
which can pollinate which. It gives whole rows to varieties where it can, for easy picking, and puts
in single pollen trees where gaps remain. Then it prints a planting map, a nursery order and the
weakest spots.

A tree's **donor** is another tree that is listed as pollinating it, stands within reach, and
flowers with it in every season that you supply. A tree is **covered** if it has a donor. One
neighbour for early springs and another for late ones don't add up to a donor.

## Planning an orchard
The folder `example` describes a made-up orchard of eight rows, in which 34 Bramleys already stand.
From the top of this project, build the program and run it on that folder:

    stet build -o tmp/orchard
    tmp/orchard example

The report begins like this:

    Reach: 15 m. Blooms overlap by at least 1 day in each season: early, late.
    Spots: 150 new, 34 existing, 0 empty.
    Whole rows: 7 of the 8 planted.
    Covered: 181 of the 181 that need pollen.

    PLANTING MAP
    Row  1       5         10        15        20
    1    b b b b b b b b b b b b b b b b b b b b b b b b
    2    b b b b b b b b b b B B B B B B B B B B B B B B
    3    B B B B B B B B B B B B B B B B B B B B B B B B
    4    E*G G G G G G G E*G G G G G G G G G G E*G G G G
    5    B B B B B B B B B B B B B B B B B B B B B B B B
    6    C C C C C C C C C C C C C C C C C C C C C C C C
    7    D D D D D D D D D D D D D D D D D D D D
    8    C C C C C C C C C C C C C C C C C C C C

    B  Bramley
    C  Cox
    G  Gala
    D  Discovery
    E  Evereste crab

    Capitals are new trees, and small letters are existing ones.
    * single pollen tree   ! not covered   . empty spot

Next comes a list to plant from, and then the order:

    NURSERY ORDER
    Variety        Order  Existing  Wanted
    Bramley           62        34      96
    Cox               44         0      44
    Gala              21         0      24  3 short
    Discovery         20         0      20
    Evereste crab      3         0       0  3 extra, for pollen
    Total            150        34     184

This orchard is full, so three crab apples take the spots of three Gala, and the order shows both.
Pollen trees displace a large variety rather than wipe out a small one, even if that mixes a row.
The report ends with the weakest spots. Those are every tree that isn't covered, with the reason,
and the covered trees that have the least to spare.

To plan your own orchard, copy the folder `example`, edit [its sheets](#the-sheets), and run the
program on the copy. Delete existing.csv if nothing is planted yet. The same sheets and options
always give the same plan. Read the [known limits](#known-limits) before you send the order.

### Options
Options go after the folder:

    tmp/orchard example --reach 10 --overlap 3 --weakest 5
    tmp/orchard example --backup variety

| Option | Default | Meaning |
|-|-|-|
| `--reach METRES` | 15 | How far a donor may be from a tree, in a straight line |
| `--overlap DAYS` | 1 | How many days two blooms must share in each season |
| `--weakest N` | 10 | How many of the weakest covered trees to list. Those that are uncovered or at risk are all listed |
| `--backup LOSS` | `none` | The loss that each tree's pollen must survive: `none`, `tree` or `variety`. See [Backups](#backups) |

### Warnings and exit codes
The top of the report warns you, and the program exits with 1, in four cases:
- A tree that needs pollen isn't covered.
- A tree needs a backup and has none.
- Wanted trees were left out because the empty spots get no pollen.
- The plan has no tree of a wanted variety, new or existing, as in `WARNING: the plan has no Cox.`

A plan with no warning gives 0. A mistake in the input gives 2 and no plan, and output that couldn't
be written gives 3.

## The sheets
The folder holds CSV files in UTF-8, as a spreadsheet saves them.

| File | Columns | Meaning |
|-|-|-|
| rows.csv | `row,x,y,spacing,spots,variety` | Rows are parallel. A row's spot 1 is at (`x`, `y`), and each next spot is `spacing` further along y. Lengths are metres, with up to two decimals. `variety` is optional: a name from varieties.csv, in capitals or not, or empty to leave the row to the program |
| varieties.csv | `variety,wanted,pollen_only,backup` | `wanted` includes existing trees. A variety with 0 is only ordered for its pollen. `pollen_only` is optional: `yes` means that it needs no donor itself, as with a crab apple. `backup` is optional too: `none`, `tree` or `variety`, in capitals or not, or empty to follow `--backup` |
| bloom.csv | `variety,season,first,last` | The first and last days in flower, as in `2024-04-18`. Name any seasons, such as `early` and `late`, and give every variety dates in each |
| pollination.csv | `donor,pollinates` | `Cox,Bramley; Discovery` says that Cox's pollen works on those two, which share one cell. It says nothing about their pollen |
| existing.csv | `row,spots,variety` | Optional. `spots` is a number or a range, as in `1-24`. For a tree outside the rows, add a row with one spot |

Headings may be in capitals or not, and a space or a hyphen counts as an underscore, so
`Pollen only` and `pollen-only` both work. Two columns with one heading are refused, however each is
spelled. A column with any other heading is ignored.

The name existing.csv may be in capitals or not. If it's there, even blank, it alone is read, so a
spare copy beside it does no harm. If it isn't, but something else in the folder has a name that
begins with "existing", such as existing.csv.csv or Existing.xlsx, you're told so and get no plan.

A bloom may last up to 30 days, counting its first and last. A longer one is refused, as it's likely
to be a mistyped month. If yours really is longer, give its main 30 days. A season whose dates span
more than 183 days is refused too.

## Backups
You can ask for a backup, so that one loss leaves no tree without pollen. Under `--backup tree`, a
tree is **backed up** if it has two or more donors. Under `--backup variety`, it must have donors of
two or more varieties. A covered tree that needs a backup and has none is **at risk**. The `backup`
column of varieties.csv overrides the option for one variety's trees, and a pollen-only variety
never needs a backup.

Cover comes first, and then having few trees at risk. Backups come from the choice of whole rows
where they can, and else from single pollen trees, which may displace wanted ones. A wanted tree is
never left out just because it would be at risk, and being at risk doesn't decide which variety
gives way. A solid block of 2,000 spots that takes 15 crabs with no backup takes about 30 with one.

If some variety needs a backup, the report counts the trees that are backed up, and warns of any at
risk. The map marks those with `?`, and the weakest spots list each with what it depends on.

## Giving a row
Name a variety in the `variety` column of rows.csv, and that row is **given** to it. The program
fills the row's free spots with that variety, even where no pollen can reach them, and plants
nothing else there, not even a pollen tree. Those trees count toward the wanted number, and the
other rows are planned around them. Several rows may be given to one variety, and every row may be
given.

A variety **lacks** its wanted count less its existing trees. Its given rows get that many, up to
their free spots, whatever other rows need. Any more of it that the other rows need for pollen are
ordered as extra. Spots of a given row stay empty if `wanted` is too small to fill it, so to have
the row full, raise `wanted`. A row that's given to a crab apple with 0 wanted gets only the crabs
that are needed.

## How long it takes
An orchard can have up to a million spots. The times depend on the machine, so take these as a rough
guide: where the table says 25 seconds, another machine took 45. They were measured on one core, at
the default reach, and they grow with the number of spots within reach of each. Backups take longest
where the pollen trees need pollen trees of their own, or where many trees can't be backed up.

| Spots | With no backup | With backups |
|-|-|-|
| 4,000 | a second or two | 3 to 15 seconds |
| 50,000 | a few seconds | up to about 25 seconds |
| 1,000,000 | 7 to 15 seconds | half a minute to three minutes |

## Known limits
Some mistakes in the sheets go unnoticed:
- A misspelt optional heading is ignored in silence. With `varieties` for `variety` in rows.csv, no
  row is given, and with `Back-up` for `backup` in varieties.csv, that column asks for no backup.
- A lone `"` typed as a ditto mark can hide lines, because CSV takes everything up to the next `"`
  as one cell. Existing trees on those lines may then be ordered again, or a row may vanish. Check
  the report's counts of spots and existing trees against your own.
- Existing trees are also ordered again if their file's name doesn't begin with "existing", as with
  `Orchard - existing.csv`, or if a blank existing.csv stands beside it.
- A mistyped date can't be detected unless it makes a bloom run backward or too long, or a season
  too long, so check the dates yourself.

The plan isn't always the best one:
- Backups can cost many of the whole rows. The example has 7 of its 8 rows whole, but 5 with
  `--backup variety`, and a large orchard may lose far more.
- Asking for a backup never raises the number of uncovered trees, but they may be different ones, so
  an existing tree may lose its pollen. It may also leave a wanted tree out while a spot is empty.
  The report warns of both.
- The search may miss the layout with the fewest pollen trees or mixed rows, or the most wanted
  trees, and it may lose a small variety that would fit. In a cramped orchard, or where three
  varieties pollinate one another only in a ring, it may leave a tree uncovered that another layout
  would cover. It may leave a tree at risk needlessly too, most often when the reach takes in only
  the next tree or two. Those trees are reported like any others.

One mistake stops the program without a proper message. A row's `x` and `y` may be up to 10,000 km
either side of 0, but only its first spot is checked. A row that runs far past that range of y, such
as `1,0,10000000,10000,1000000`, stops the program with exit code 101.

## What's proved, and what's only tested
What's **proved** holds for every orchard, whatever layout the search proposes. What's **only
tested** has held for the orchards that were tried. Apart from one check of bloom dates, the proofs
start at the orchard that was read from the sheets, and stop at the plan in memory. They don't say
that the plan is a good one. Nor do they say that the search ends, or that the program never stops
at one of the checks that it makes as it runs.

### Your trees get pollen
It's proved that a tree is called covered only if it has a donor, with the table read in the
direction that you wrote it. A tree is recorded as uncovered exactly when it has no donor and isn't
`pollen_only`. The number of donors, the nearest donor and the best overlap are the true ones, and
the weakest covered trees are ranked by them, with none passed over for a stronger one.

It's only tested that the search finds pollen where it can. A new tree that some variety suits goes
without pollen only if another tree depends on it, or its row was given. In a block with twice the
room that's needed and no given rows, every wanted tree is covered if the table allows it.

### A backup survives a loss
It's proved that a covered tree that needs a backup is recorded as backed up exactly when it has two
donors, or under `variety` donors of two varieties, and otherwise as at risk. A tree that's backed
up still has a donor after the loss of any one tree, and under `variety` of any one variety's
pollen.

Every run checks that asking for a backup leaves no more trees uncovered than the plan with none.
The program would stop if it did, and that it doesn't stop is only tested.

It's only tested that the search finds backups. A block of 2,000 spots with two suitable crabs has
no tree at risk and at most 40 crabs. A far field gets its backup beside each of 200 random
orchards, unless the spot for it holds a variety's only tree.

### You buy what's on the map, and no more than you need
It's proved that the order has exactly the new trees on the map, and that "short" and "extra" are
measured from the wanted count less the existing trees. If the map has more of a variety than you
wanted, then without any one of its new trees, some tree would be uncovered or would go from backed
up to at risk. That leaves out the trees in its given rows, unless those hold more new trees than it
lacked.

It's only tested that extra trees aren't ordered just to pollinate one another.

### Your existing trees and given rows are respected
It's proved that every existing tree that was read is on the map at its own spot, with its own
variety, and isn't ordered. It's also proved that no other variety is planted in a given row.

Every run checks that a given row has an empty spot only if its variety's given rows hold all that
it lacked. Again, the program would stop if that failed, and that it doesn't stop is only tested.

### You get the trees that you wanted
This is only tested, with and without backups. A spot is left empty only if no missing tree that may
stand there would get pollen. A block with twice the room that's needed and no given rows gets every
wanted tree. In full blocks whose small varieties each have a suitable crab, those keep a tree and
four fifths of their share. Over 20 full blocks, a variety that can't be backed up loses at most a
fifth more trees than it does when it asks for no backup.

Two tests compare the plans with every possible layout of orchards of eight spots, and fail if the
search gets worse. Over 400 orchards, better layouts would cover no more trees, but could plant 8
more wanted ones, save 20 extra ones or keep 3 more rows whole. Over 100 with backups, they would
have 15 fewer trees at risk.

### The report tells you what's wrong
It's proved that the checks behind exit code 1 find fault with a plan in just the four cases
[above](#warnings-and-exit-codes), and that they pick out just the wanted varieties that have no
tree. A wanted tree counts as left out whenever it's missing while a spot where it may stand is
empty. It's also proved that no plan rests on a bloom of over 30 days, and that the check of a
bloom's dates never alters them, and refuses only those that run backward or are longer than that.

The rest of reading the sheets is only tested, including finding existing.csv. So are printing the
report, the exit code, getting the same plan each time, and the speed. On random orchards, a script
reads the whole report back and checks it against the sheets.

## Working on the program
Run `stet test --fix` as you work. A change must pass `stet prove --thorough` and
`stet test --thorough --scripts`. The scripts in slow/ time backups on large orchards, and are run
by hand. NOTES.md has the rules that must always hold, and the finer ones that this page leaves out.

Start reading at src/planner.stet, which turns a layout into the finished plan. src/search.stet
makes the attempts and runs their stages, and src/scoring.stet says what makes one layout better
than another. The search isn't proved, so src/coverage.stet judges its answer afresh.
