# Reviews

## 2027-01-09, after given rows were added
I ran about 40,000 random orchards, most with given rows and about half with backups, and checked the
reports against the input files and the rules in NOTES.md. I also tried 40 odd or damaged folders,
links, separate fields, 2,000 varieties, and a million spots in four shapes. No report misstated a
tree's pollen, moved an existing tree, differed from its order, or put another variety in a given row.

In the inputs below, bloom.csv gives every variety `early,2024-04-20,2024-04-30`.

### Bug 1: one awkward field can cost the whole farm its backups
Run with `--reach 10 --backup tree`.

    rows.csv                        varieties.csv                pollination.csv
    row,x,y,spacing,spots,variety   variety,wanted,pollen_only   donor,pollinates
    1,0,0,2,1,Gala                  Gala,6,                      Gala,Spartan; Cox
    2,10,0,2,3,Gala                 Spartan,7,                   Cox,Spartan
    3,20,0,2,5,                     Cox,6,                       Crab,Bramley
    4,30,0,2,3,                     Bramley,16,
    5,35,0,2,5,                     Crab,0,yes                   existing.csv
    6,45,0,2,5,Cox                                               row,spots,variety
    7,200,0,2,8,                                                 7,1-8,Bramley
    8,204,0,2,8,Crab                                             9,1-8,Bramley
    9,208,0,2,8,

**Right answer:** a second crab in row 8, which backs up all 16 Bramleys, displaces nothing and costs
no cover. After cover, having few trees at risk comes first. Rows 7 to 9 are 155 m from the rest and
share no variety with it, and planned alone they do get two crabs and no tree at risk.

**What it did:** it printed the same layout as with no `--backup`, with one crab, seven empty spots
beside it, and all 16 Bramleys at risk. They're reported, but nothing says that no backups were added.

    7    b?b?b?b?b?b?b?b?
    8    . . . R*. . . .
    9    b?b?b?b?b?b?b?b?

With 1,400 Bramleys and five crab rows in place of rows 7 to 9, it left over 1,000 at risk, beside 440
empty spots. It's rare: one random orchard in about 7,000 with given rows and backups did this.

### Bug 2: a given row loses a tree, though another donor would do
Run with no options.

    rows.csv                        varieties.csv                pollination.csv
    row,x,y,spacing,spots,variety   variety,wanted,pollen_only   donor,pollinates
    1,0,0,3,4,Gala                  Gala,5,                      Gala,Gala
    2,50,0,3,2,                     Crab,0,yes                   Crab,Gala

    existing.csv
    row,spots,variety
    2,1,Gala

**Right answer:** four Gala in row 1, and a crab in row 2. NOTES.md says "Another donor is preferred
to a pollen tree that would leave a spot of a given row empty."

**What it did:** row 1 is `G G G .` and row 2 is `g G`, with no crab ordered, and exit code 0.

### Bug 3: a panic at the far corner of the limits
No real orchard is like this, but each number is within the limits in NOTES.md. Take any valid
varieties, and the one row `1,0,10000000,10000,1000000`.

**Right answer:** a plan, or a refusal with exit code 2.

**What it did:** `stopped: Where at src/orchard.stet:116 (not a valid Coordinate)`, and exit code 101.

### For the owner to decide
These are gaps that README.md or NOTES.md name or allow. I saw each of them.
- **A given row can be left wholly empty, with no warning and exit code 0.** This is the open question
  in NOTES.md. Give a shop row of 6, 100 m away, to Gala with 6 wanted, and want 300 Honeycrisp in 10
  rows of 30, each variety pollinating the other. All 6 Gala go among the Honeycrisp, and the shop gets
  none. The ticket says that a given row is filled even where no pollen reaches it. Adding
  `--backup tree` takes more trees from such a row.
- **In a very large, mostly empty orchard, a given row gives way needlessly.** With 200 rows of 20, the
  last given to a crab with 20 wanted, 60 Gala go in the first rows and take 2 crabs with them. Beside
  the crabs they'd need none. With 150 rows, the given row is full.
- **Rule 11 only compares numbers.** Asking for a backup can take all pollen from an existing tree that
  had some, if one tree fewer is uncovered elsewhere. It's reported. It happened in 6 of about 2,400
  orchards with existing trees. Backups can also leave a wanted tree out while a spot is empty, where
  the plan with none had no such warning.
- **A misspelt `variety` heading in rows.csv gives no row, in silence,** since unknown columns are
  ignored. `varieties` does that, and so does `variety` with a no-break space after it, which looks
  right. Other varieties are then planted in the rows that were meant to be given.
- **Existing trees are ordered again, with exit code 0,** if their file is `Orchard - existing.csv`, or
  is `Existing.csv` beside a blank existing.csv.
- **Backups are slow with many varieties that have few donors.** README.md says about five seconds for
  a few thousand spots. 4,000 spots with 100 varieties, each with two to five donors or so, took 37 to
  71 s under `--backup variety`, and 2 to 5 s without.
