# Reviews

## 2027-01-09, after given rows were added
I ran about 40,000 random orchards, most with given rows and about half with backups, and checked the
reports against the input files and the rules in NOTES.md. I also tried 40 odd or damaged folders,
links, separate fields, 2,000 varieties, and a million spots in four shapes. No report misstated a
tree's pollen, moved an existing tree, differed from its order, or put another variety in a given row.

In the inputs below, bloom.csv gives every variety `early,2024-04-20,2024-04-30`.

### Bug 1: one awkward field can cost the whole farm its backups
Run with `--reach 10 --backup tree`.

    rows.csv                        varieties.csv                pollination.csv
    row,x,y,spacing,spots,variety   variety,wanted,pollen_only   donor,pollinates
    1,0,0,2,1,Gala                  Gala,6,                      Gala,Spartan; Cox
    2,10,0,2,3,Gala                 Spartan,7,                   Cox,Spartan
    3,20,0,2,5,                     Cox,6,                       Crab,Bramley
    4,30,0,2,3,                     Bramley,16,
    5,35,0,2,5,                     Crab,0,yes                   existing.csv
    6,45,0,2,5,Cox                                               row,spots,variety
    7,200,0,2,8,                                                 7,1-8,Bramley
    8,204,0,2,8,Crab                                             9,1-8,Bramley
    9,208,0,2,8,

**Right answer:** a second crab in row 8, which backs up all 16 Bramleys, displaces nothing and costs
no cover. After cover, having few trees at risk comes first. Rows 7 to 9 are 155 m from the rest and
share no variety with it, and planned alone they do get two crabs and no tree at risk.

**What it did:** it printed the same layout as with no `--backup`, with one crab, seven empty spots
beside it, and all 16 Bramleys at risk. They're reported, but nothing says that no backups were added.

    7    b?b?b?b?b?b?b?b?
    8    . . . R*. . . .
    9    b?b?b?b?b?b?b?b?

With 1,400 Bramleys and five crab rows in place of rows 7 to 9, it left over 1,000 at risk, beside 440
empty spots. It's rare: one random orchard in about 7,000 with given rows and backups did this.

### Bug 2: a given row loses a tree, though another donor would do
Run with no options.

    rows.csv                        varieties.csv                pollination.csv
    row,x,y,spacing,spots,variety   variety,wanted,pollen_only   donor,pollinates
    1,0,0,3,4,Gala                  Gala,5,                      Gala,Gala
    2,50,0,3,2,                     Crab,0,yes                   Crab,Gala

    existing.csv
    row,spots,variety
    2,1,Gala

**Right answer:** four Gala in row 1, and a crab in row 2. NOTES.md says "Another donor is preferred
to a pollen tree that would leave a spot of a given row empty."

**What it did:** row 1 is `G G G .` and row 2 is `g G`, with no crab ordered, and exit code 0.

### Bug 3: a panic at the far corner of the limits
No real orchard is like this, but each number is within the limits in NOTES.md. Take any valid
varieties, and the one row `1,0,10000000,10000,1000000`.

**Right answer:** a plan, or a refusal with exit code 2.

**What it did:** `stopped: Where at src/orchard.stet:116 (not a valid Coordinate)`, and exit code 101.

### For the owner to decide
These are gaps that README.md or NOTES.md name or allow. I saw each of them.
- **A given row can be left wholly empty, with no warning and exit code 0.** This is the open question
  in NOTES.md. Give a shop row of 6, 100 m away, to Gala with 6 wanted, and want 300 Honeycrisp in 10
  rows of 30, each variety pollinating the other. All 6 Gala go among the Honeycrisp, and the shop gets
  none. The ticket says that a given row is filled even where no pollen reaches it. Adding
  `--backup tree` takes more trees from such a row.
- **In a very large, mostly empty orchard, a given row gives way needlessly.** With 200 rows of 20, the
  last given to a crab with 20 wanted, 60 Gala go in the first rows and take 2 crabs with them. Beside
  the crabs they'd need none. With 150 rows, the given row is full.
- **Rule 11 only compares numbers.** Asking for a backup can take all pollen from an existing tree that
  had some, if one tree fewer is uncovered elsewhere. It's reported. It happened in 6 of about 2,400
  orchards with existing trees. Backups can also leave a wanted tree out while a spot is empty, where
  the plan with none had no such warning.
- **A misspelt `variety` heading in rows.csv gives no row, in silence,** since unknown columns are
  ignored. `varieties` does that, and so does `variety` with a no-break space after it, which looks
  right. Other varieties are then planted in the rows that were meant to be given.
- **Existing trees are ordered again, with exit code 0,** if their file is `Orchard - existing.csv`, or
  is `Existing.csv` beside a blank existing.csv.
- **Backups are slow with many varieties that have few donors.** README.md says about five seconds for
  a few thousand spots. 4,000 spots with 100 varieties, each with two to five donors or so, took 37 to
  71 s under `--backup variety`, and 2 to 5 s without.

## 2027-01-09, a second look at the same code
The review above checked that reports are true. This one looked at which wanted trees a plan gives
up, at farms of 3,000 to 100,000 spots, and at odd cells and options. That review's bugs are still open.

These showed nothing wrong:
- In about 24,000 orchards built from a known layout of whole rows, every plan covered every tree.
  The most waste was 59 extra trees in 14,000 spots.
- In 4,400 random orchards, no tree lacked a donor that could have had pollen in an empty spot near it.
  Over 1,000 with no given row got the same report from the program as it was before given rows.
- In 2,000 more, planting a plan that met its counts and planning again bought nothing, and a move to
  map coordinates changed nothing. A plan that already had its backups was kept.
- Of about 80 odd files, cells and options, those that could mislead are listed for the owner.

In the inputs below, bloom.csv gives every variety `early,2024-04-20,2024-04-30`. Rows start at y = 0
and have a spacing of 3, none is given, and there are no existing trees.

### Bug 1: a whole variety is left out because it would be at risk, and the exit code is 0
Take 20 rows of 50, at x = 0, 5, ... 95, and run with `--backup variety`.

    varieties.csv                pollination.csv
    variety,wanted,pollen_only   donor,pollinates
    Gala,950,                    Crab,Gala; Cox
    Cox,50,                      Malus,Gala
    Crab,0,yes
    Malus,0,yes

**Right answer:** Cox are planted, all or most of the 50, and reported as at risk, with exit code 1.
README.md and NOTES.md both say "A wanted tree is never left out just because it would be at risk."
Pollen trees may displace wanted ones, but here the risk alone decides which. With no `--backup`, all 50
Cox are planted. They are with it too, beside 64 crabs, if Malus also pollinates Cox. With `none` as
Cox's own backup, 41 are.

**What it did:** it ordered no Cox, gave no warning, and exited with 0. Only the order's note shows it.

    Backed up: 938 of the 938 that need a backup.

    Gala       938         0     950  12 short
    Cox          0         0      50  50 short
    Crab        31         0       0  31 extra, for pollen
    Malus       31         0       0  31 extra, for pollen

It isn't rare, in a full orchard with a variety that only one other suits. With 900 Gala and 100 Cox
wanted, all 62 crabs displace Cox. With 10 rows of 30, 290 Gala and 10 Cox, no Cox is planted.

### Bug 2: three minutes for backups on 50,000 spots with four varieties
Take 250 rows of 200, at x = 0, 4, ... 996, and run with `--backup variety`.

    varieties.csv                pollination.csv
    variety,wanted,pollen_only   donor,pollinates
    Gala,2500,                   Gala,Bramley
    Cox,1000,                    Cox,Gala; Bramley
    Bramley,46500,               Crab,Gala; Cox
    Crab,0,yes

**Right answer:** a plan in well under a minute. README.md says that with backups a million spots take
"a minute or two", and this is a twentieth of that. With no backup it takes 5 s.

**What it did:** it took 186 s on an idle machine. With other runs beside them, the same mix took 70 s
on 24,000 spots and 316 s on 100,000, where `--backup tree` took 46 s. The review above saw slow backups
only with 100 varieties.

### For the owner to decide
- **A small variety can be dropped altogether, with no warning and exit code 0,** even with no backups.
  Take 4 rows of 20, 5 m apart, and want 78 Gala and 2 Cox, with a crab that pollinates both. The 3 crabs
  displace both Cox and one Gala. It happened to a variety with 3 to 5 wanted in 12 of about 650 random,
  nearly full or overfull orchards that I drew to have small varieties.
- **A variety can lose its whole share though no pollen tree displaces it.** NOTES.md says that too
  little room is shared in proportion. Take 7 rows of 30, 5 m apart, and want 5 Gala, 207 Cox, 10 Fuji
  and 30 Bramley. Cox and Bramley pollinate each other and Fuji, and a crab pollinates all but Fuji.
  Gala's share is 4, but it gets none and no crab is ordered, while Bramley gets 30 for a share of 25.
- **Backups can cost most of the whole rows.** In bug 2's orchard, 163 of 250 rows are whole with no
  backup, and 47 with it.
- **Ditto marks typed into a notes column hide lines, and existing trees are then ordered again.** Give
  the example's existing.csv a column `notes`, with a lone `"` on both lines. CSV makes that one cell, so
  row 2's 10 Bramleys are lost and bought again, with exit code 0. In rows.csv, a row vanishes. It takes
  a text editor, since a spreadsheet would escape the marks.
- **A heading `Back-up` or `Back up` in varieties.csv asks for no backup, in silence.** It's ignored as
  unknown, like the misspelt `variety` above. The example with `variety` under it exits with 0, but under
  `backup` it has 18 trees at risk.
