#!/usr/bin/env python3
"""Runs the built program on random orchards, and checks what it prints against the input files.

The proofs stop at the plan in memory. This covers reading the sheets and printing the report.
"""
import collections
import datetime
import itertools
import math
import os
import random
import re
import subprocess

NAMES = ["Gala", "Golden Delicious", "Granny Smith", "Cox", "Åkerö"]
SEASONS = ["early", "late"]

# How often the reports had each thing that's checked, so that no check can come to apply to nothing.
seen = collections.Counter()


class Farm:
    """A random orchard, with lengths in centimetres. A place is a row's name and a spot's number."""

    def __init__(self, rng, reach=None, varieties=None, blocks=1, backups=False, gives_rows=False):
        count = varieties or rng.randint(1, 5)
        self.names = (NAMES + [f"Seedling {number}" for number in range(count)])[:count]
        self.reach = reach or rng.randint(3, 15) * 100
        self.overlap = rng.randint(1, 3)
        self.wanted = {name: rng.choice([0, 5, 20, 60]) for name in self.names}
        self.pollen_only = {name for name in self.names if rng.random() < 0.15}
        self.pairs = [(a, b) for a in self.names for b in self.names if rng.random() < 0.6]
        self.bloom = {}
        for name in self.names:
            for season in SEASONS:
                first = datetime.date(2024, 4, 25) + datetime.timedelta(rng.randrange(8))
                days = rng.randint(4, 12)
                self.bloom[name, season] = [first + datetime.timedelta(day) for day in range(days)]
        self.rows = [
            (
                f"r{block * 6 + at}",
                at * 400 - 800,
                rng.randint(-300, 300) - block * 14_000,
                rng.choice([150, 300]),
                rng.randint(1, 45),
            )
            for block in range(blocks)
            for at in rng.sample(range(6), rng.randint(1, 5))
        ]
        self.points = {
            (row, step + 1): (x, y + step * spacing)
            for row, x, y, spacing, size in self.rows
            for step in range(size)
        }
        share = rng.choice([0, 0.1, 0.8])
        self.existing = {place: rng.choice(self.names) for place in self.points if rng.random() < share}
        self.weakest = rng.choice([0, 3, 10, 1000])
        self.backup_option, self.backup_cells = None, {}
        if backups:
            self.backup_option = rng.choice([None, "none", "tree", "tree", "variety", "variety"])
            self.backup_cells = {name: rng.choice(["", "", "", "None", "tree", "VARIETY"]) for name in self.names}
        self.given = {}
        if gives_rows:
            share = rng.choice([0.3, 0.3, 0.6, 1])
            self.given = {row: rng.choice(self.names) for row, *_ in self.rows if rng.random() < share}
            for name in self.names:
                held = sum(self.existing.get(place, self.given.get(place[0])) == name for place in self.points)
                if held and rng.random() < 0.6:
                    self.wanted[name] = held + rng.choice([0, 0, 10])

    def admits(self, place, name):
        return self.given.get(place[0], name) == name

    def backup(self, name):
        if name in self.pollen_only:
            return "none"
        return self.backup_cells.get(name, "").lower() or self.backup_option or "none"

    def needs_backup(self):
        return any(self.backup(name) != "none" for name in self.names)

    def write(self):
        sheets = {
            "rows": ["row,x,y,spacing,spots"]
            + [f"{row},{x / 100},{y / 100},{gap / 100},{size}" for row, x, y, gap, size in self.rows],
            "varieties": ["variety,wanted,pollen_only"]
            + [f"{n},{self.wanted[n]},{'yes' if n in self.pollen_only else ''}" for n in self.names],
            "bloom": ["variety,season,first,last"]
            + [f"{name},{season},{days[0]},{days[-1]}" for (name, season), days in self.bloom.items()],
            "pollination": ["donor,pollinates"] + [f"{a},{b}" for a, b in self.pairs],
            "existing": ["row,spots,variety"]
            + [f"{row},{spot},{name}" for (row, spot), name in self.existing.items()],
        }
        if self.backup_cells:
            column = ["backup", *self.backup_cells.values()]
            sheets["varieties"] = [f"{line},{cell}" for line, cell in zip(sheets["varieties"], column)]
        if self.given:
            column = ["variety", *(self.given.get(row, "").upper() for row, *_ in self.rows)]
            sheets["rows"] = [f"{line},{cell}" for line, cell in zip(sheets["rows"], column)]
        os.makedirs("farm", exist_ok=True)
        for sheet, lines in sheets.items():
            with open(f"farm/{sheet}.csv", "w", encoding="utf-8") as file:
                file.write("\n".join(lines) + "\n")

    def shared_days(self, a, b, season):
        return len(set(self.bloom[a, season]) & set(self.bloom[b, season]))

    def shortest_overlap(self, a, b):
        return min(self.shared_days(a, b, season) for season in SEASONS)

    def suits(self, donor, receiver):
        return (donor, receiver) in self.pairs and self.shortest_overlap(donor, receiver) >= self.overlap

    def squared_distance(self, a, b):
        return sum((p - q) ** 2 for p, q in zip(self.points[a], self.points[b]))

    def donors(self, trees, place):
        return [
            other
            for other, donor in trees.items()
            if other != place
            and self.squared_distance(place, other) <= self.reach**2
            and self.suits(donor, trees[place])
        ]

    def survives_any_loss(self, trees, place, donors):
        if self.backup(trees[place]) == "tree":
            return all(any(donor != lost for donor in donors) for lost in trees)
        return all(any(trees[donor] != lost for donor in donors) for lost in self.names)

    def why_uncovered(self, receiver):
        listed = [name for name in self.names if (name, receiver) in self.pairs]
        suitable = [name for name in listed if self.suits(name, receiver)]
        if suitable:
            seen["no donor within reach"] += 1
            return f"no {' or '.join(suitable)} within reach"
        if listed:
            seen["too little overlap"] += 1
            missed = [
                f"{name} in {next(s for s in SEASONS if self.shared_days(name, receiver, s) < self.overlap)}"
                for name in listed
            ]
            return f"too little bloom overlap with {', '.join(missed)}"
        seen["no donor listed"] += 1
        return "pollination.csv lists no donor for it"


class Layout:
    """The trees on a printed map, and what follows from them and the input files."""

    def __init__(self, farm, trees):
        self.trees = trees
        self.new = {place: name for place, name in trees.items() if place not in farm.existing}
        self.donors = {place: farm.donors(trees, place) for place in trees}
        self.needy = {place for place, name in trees.items() if name not in farm.pollen_only}
        self.uncovered = {place for place in self.needy if not self.donors[place]}
        self.covered = self.needy - self.uncovered
        self.in_need_of_backup = {place for place, name in trees.items() if farm.backup(name) != "none"}
        self.backed_up = {place for place in self.in_need_of_backup if farm.survives_any_loss(trees, place, self.donors[place])}
        self.at_risk = self.in_need_of_backup - self.backed_up - self.uncovered
        self.empty = len(farm.points) - len(trees)

        counts, kept = collections.Counter(trees.values()), collections.Counter(farm.existing.values())
        self.short = {name: max(farm.wanted[name] - counts[name], 0) for name in farm.names}
        self.extra = {name: max(counts[name] - max(farm.wanted[name], kept[name]), 0) for name in farm.names}
        self.absent = [name for name in farm.names if farm.wanted[name] and not counts[name]]
        missing = [name for name in farm.names if self.short[name]]
        self.room = sum(any(farm.admits(place, name) for name in missing) for place in farm.points.keys() - trees.keys())
        self.is_short_with_room = self.room > 0

    def pollen_trees(self):
        giving = {donor for donors in self.donors.values() for donor in donors}
        return {
            (row, spot)
            for (row, spot), name in self.new.items()
            if (row, spot) in giving
            and name not in (self.trees.get((row, spot - 1)), self.trees.get((row, spot + 1)))
        }


def plural(count, noun):
    return f"{count} {noun}{'' if count == 1 else 's'}"


def cells(table):
    return [re.split(r" {2,}", line) for line in table.strip().split("\n")]


def places(row, numbers):
    first, _, last = numbers.partition("-")
    return [(row, spot) for spot in range(int(first), int(last or first) + 1)]


def read_grid(farm, text):
    """Returns the trees on the grid, the places of the existing ones, and the places with each mark."""
    legend = re.findall(r"^([A-Z]+)  (.+)$", text, re.M)
    key, width = dict(legend), len(legend[0][0])
    assert list(key.values()) == farm.names
    seen[f"symbols of {width}"] += 1

    trees, existing, drawn = {}, set(), collections.Counter()
    marks = {"!": set(), "?": set(), "*": set(), " ": set()}
    for heading, *lines in (panel.split("\n") for panel in text.split("\n\n") if panel.startswith("Row ")):
        margin = re.search(r"\d", heading).start()
        ruler = {number.start(): int(number[0]) for number in re.finditer(r"\d+", heading)}
        for line in lines:
            row = line[:margin].strip()
            for column in range(margin, len(line), width + 1):
                symbol, mark = line[column : column + width], line[column + width : column + width + 1] or " "
                drawn[row] += 1
                place = (row, drawn[row])
                assert ruler.get(column, drawn[row]) == drawn[row]
                if symbol.strip() != ".":
                    trees[place] = key[symbol.upper()]
                if symbol.islower():
                    existing.add(place)
                marks[mark].add(place)
        assert all((column - margin) % (width + 1) == 0 for column in ruler)
        seen["later panel"] += ruler[margin] > 1
    assert list(drawn) == [row for row, *_ in sorted(farm.rows, key=lambda row: row[1:3])]
    return trees, existing, marks


def check_summary(farm, layout, text):
    kinds = collections.defaultdict(set)
    for (row, _), name in layout.trees.items():
        kinds[row].add(name)
    expected = [
        f"Reach: {farm.reach / 100:g} m. Blooms overlap by at least {plural(farm.overlap, 'day')}"
        f" in each season: {', '.join(SEASONS)}.",
        f"Spots: {len(layout.new)} new, {len(farm.existing)} existing, {layout.empty} empty.",
        f"Whole rows: {sum(len(names) == 1 for names in kinds.values())} of the {len(kinds)} planted.",
        f"Covered: {len(layout.covered)} of the {len(layout.needy)} that need pollen.",
    ]
    if farm.needs_backup():
        seen["uncovered tree that needs a backup"] += len(layout.in_need_of_backup & layout.uncovered)
        expected.append(f"Backed up: {len(layout.backed_up)} of the {len(layout.in_need_of_backup)} that need a backup.")
    if layout.uncovered:
        expected.append(f"WARNING: no pollen reaches {plural(len(layout.uncovered), 'tree')}.")
    if layout.is_short_with_room:
        missing = sum(layout.short.values())
        seen["more missing than would fit"] += missing > layout.room
        seen["fewer missing than would fit"] += missing < layout.room
        left_out = plural(min(missing, layout.room), "tree")
        expected.append(f"WARNING: the plan leaves out {left_out}, for lack of pollen in the empty spots.")
    if layout.at_risk:
        expected.append(f"WARNING: no backup for {plural(len(layout.at_risk), 'tree')}.")
    expected += [f"WARNING: the plan has no {name}." for name in layout.absent]
    seen["several wanted varieties with no tree"] += len(layout.absent) > 1
    assert text.strip().split("\n") == expected


def check_grid(farm, layout, existing, marks):
    assert sorted(place for marked in marks.values() for place in marked) == sorted(farm.points)
    assert {place: layout.trees[place] for place in existing} == farm.existing
    assert marks["!"] == layout.uncovered
    assert marks["?"] == layout.at_risk
    assert marks["*"] == layout.pollen_trees() - layout.uncovered - layout.at_risk
    seen["pollen tree at risk"] += len(layout.pollen_trees() & layout.at_risk)
    seen["pollen tree"] += len(marks["*"])
    seen["uncovered pollen tree"] += len(layout.pollen_trees() & layout.uncovered)


def check_list(farm, layout, text):
    found, listed, starred, row = {"plant": {}, "keep": {}}, [], set(), None
    for name, numbers, action in cells(text)[1:]:
        row = name or row
        run = places(row, numbers)
        listed += run
        if action != "leave empty":
            verb, count, variety = action.removesuffix(" *").split(" ", 2)
            assert int(count) == len(run)
            found[verb].update((place, variety) for place in run)
            if action.endswith(" *"):
                starred.update(run)
    assert listed == sorted(farm.points, key=farm.points.get)
    assert found == {"plant": layout.new, "keep": farm.existing}
    assert starred == layout.pollen_trees()


def check_order(farm, layout, text):
    expected = []
    for name in farm.names:
        ordered, kept = list(layout.new.values()).count(name), list(farm.existing.values()).count(name)
        line = [name, str(ordered), str(kept), str(farm.wanted[name])]
        if layout.short[name]:
            seen["short"] += 1
            line.append(f"{layout.short[name]} short")
        if layout.extra[name]:
            seen["extra"] += 1
            line.append(f"{layout.extra[name]} extra, for pollen")
        seen["more existing than wanted"] += kept > farm.wanted[name]
        expected.append(line)
    expected.append(["Total", str(len(layout.new)), str(len(farm.existing)), str(sum(farm.wanted.values()))])
    assert cells(text)[1:] == expected


def needed_trees(farm, layout):
    """Returns the trees that are all that keeps some tree covered, and those that keep one backed up."""
    relied_on = {layout.donors[place][0] for place in layout.covered if len(layout.donors[place]) == 1}
    backups = {
        lost
        for place in layout.backed_up
        for lost in layout.donors[place]
        if not farm.survives_any_loss(layout.trees, place, [d for d in layout.donors[place] if d != lost])
    }
    return relied_on, backups


def given_surplus(farm, layout, name):
    """Returns how many more new trees a variety's given rows hold than it lacked."""
    lacked = max(farm.wanted[name] - list(farm.existing.values()).count(name), 0)
    return sum(farm.given.get(row) == name for row, _ in layout.new) - lacked


def check_nothing_is_wasted(farm, layout):
    """If a variety has extra trees, each new one of it is all that keeps some tree covered or backed up.

    That leaves out those in its given rows, unless they are more than it lacked.
    """
    relied_on, backups = needed_trees(farm, layout)
    extra = {
        place
        for place, name in layout.new.items()
        if layout.extra[name] and (place[0] not in farm.given or given_surplus(farm, layout, name) > 0)
    }
    assert extra <= relied_on | backups
    seen["extra tree that's only a backup"] += len(extra - relied_on)


def check_given_rows(farm, layout):
    """A given row is planted only with its variety, and is full unless that has all that it lacked."""
    for place in farm.points.keys() - farm.existing.keys():
        name = farm.given.get(place[0])
        if name and place in layout.new:
            assert layout.new[place] == name
            seen["uncovered tree in a given row"] += place in layout.uncovered
            seen["extra trees only outside the given rows"] += layout.extra[name] and not given_surplus(farm, layout, name)
        elif name:
            assert given_surplus(farm, layout, name) >= 0
            seen["spare given spot while trees are short"] += any(layout.short.values()) and not layout.room


def check_empty_spots(farm, layout):
    """The warning says that the missing trees would get no pollen in the empty spots."""
    for name in (name for name in farm.names if layout.short[name]):
        for place in farm.points.keys() - layout.trees.keys():
            if not farm.admits(place, name):
                continue
            assert name not in farm.pollen_only and not farm.donors({**layout.trees, place: name}, place)


def check_uncovered(farm, layout, lines):
    listed = []
    for row, numbers, name, why in lines:
        assert why == farm.why_uncovered(name)
        listed += [(place, name) for place in places(row, numbers)]
    assert sorted(listed) == sorted((place, layout.trees[place]) for place in layout.uncovered)


def check_at_risk(farm, layout, lines):
    def depends_on(place):
        row, spot = donor = layout.donors[place][0]
        name = layout.trees[donor]
        if farm.backup(layout.trees[place]) == "tree":
            seen["depends on a tree"] += 1
            return f"{name}, row {row}, spot {spot}"
        if any(other != name and farm.suits(other, layout.trees[place]) for other in farm.names):
            seen["depends on a variety"] += 1
            return name
        seen["depends on the only variety"] += 1
        return f"{name}, the only variety that suits it"

    expected = []
    for row, *_, size in farm.rows:
        entries = [
            (spot, (row, spot) in layout.at_risk and [layout.trees[row, spot], depends_on((row, spot))])
            for spot in range(1, size + 1)
        ]
        for entry, run in itertools.groupby(entries, key=lambda pair: pair[1]):
            first, *rest = (spot for spot, _ in run)
            if entry:
                expected.append([row, f"{first}-{rest[-1]}" if rest else str(first), *entry])
    assert lines == expected


def check_covered(farm, layout, lines):
    def strength(place):
        donors = layout.donors[place]
        days = max(farm.shortest_overlap(layout.trees[donor], layout.trees[place]) for donor in donors)
        return len(donors), days, -min(farm.squared_distance(place, donor) for donor in donors)

    # Trees that tie may come in any order, and so may donors that are equally near.
    listed = [(row, int(spot)) for row, spot, *_ in lines]
    assert len(set(listed)) == len(listed) and set(listed) <= layout.covered
    assert list(map(strength, listed)) == sorted(map(strength, layout.covered))[: farm.weakest]

    for place, (_, _, *facts, nearest) in zip(listed, lines):
        donors, days, closeness = strength(place)
        metres = math.sqrt(-closeness) / 100
        assert facts == [layout.trees[place], str(donors), plural(days, "day"), f"{metres:.2f} m"]
        assert nearest in [
            f"{layout.trees[donor]}, row {donor[0]}, spot {donor[1]}"
            for donor in layout.donors[place]
            if farm.squared_distance(place, donor) == -closeness
        ]
        seen["donors with different overlaps"] += any(
            farm.shortest_overlap(layout.trees[donor], layout.trees[place]) < days
            for donor in layout.donors[place]
        )
    seen["covered trees left unlisted"] += 0 < len(listed) < len(layout.covered)


def check_weakest(farm, layout, text):
    tables = {}
    if text == "None to list.\n":
        seen["no weak spots"] += 1
    else:
        for section in text.split("\n\n"):
            [title], _, *lines = cells(section)
            tables[title] = lines
    check_uncovered(farm, layout, tables.pop("Not covered:", []))
    check_at_risk(farm, layout, tables.pop("At risk:", []))
    check_covered(farm, layout, tables.pop("Covered, with the least to spare:", []))
    assert not tables


def check(farm):
    farm.write()
    options = [f"--reach={farm.reach / 100}", f"--overlap={farm.overlap}", f"--weakest={farm.weakest}"]
    if farm.backup_option:
        options.append(f"--backup={farm.backup_option}")
    ran = subprocess.run([os.environ["PROGRAM"], "farm", *options], capture_output=True, encoding="utf-8")
    risk_mark = r"   \? at risk" if farm.needs_backup() else ""
    headings = rf"PLANTING MAP\n|\. empty spot{risk_mark}\n|NURSERY ORDER\n|WEAKEST SPOTS\n"
    summary, grid, listing, order, weakest = re.split(headings, ran.stdout)
    trees, existing, marks = read_grid(farm, grid)
    layout = Layout(farm, trees)
    check_summary(farm, layout, summary)
    check_grid(farm, layout, existing, marks)
    check_list(farm, layout, listing)
    check_order(farm, layout, order)
    check_weakest(farm, layout, weakest)
    check_nothing_is_wasted(farm, layout)
    check_given_rows(farm, layout)
    check_empty_spots(farm, layout)
    assert ran.returncode == (1 if layout.uncovered or layout.is_short_with_room or layout.at_risk or layout.absent else 0)
    return layout


for seed in range(100):
    print("seed", seed, flush=True)
    check(Farm(random.Random(seed)))

# This reaches the next tree in a close row and no further, so some spots can't get pollen.
for seed in range(30):
    print("short reach, seed", seed, flush=True)
    check(Farm(random.Random(seed), reach=150))

# Blocks lie end to end, so there are many rows, and some share a line.
for seed in range(8):
    print("three blocks, seed", seed, flush=True)
    check(Farm(random.Random(seed), blocks=3))

# Past 26 varieties, each has a symbol of two letters, and past 676, of three.
for seed, varieties in enumerate([26, 26, 27, 27, 27, 40, 40, 60, 677]):
    print(varieties, "varieties, seed", seed, flush=True)
    check(Farm(random.Random(seed), varieties=varieties))

# Each of these is planned again with no backups, which must cover no better.
for seed in range(24):
    print("backups, seed", seed, flush=True)
    farm = Farm(random.Random(seed), backups=True)
    uncovered = check(farm).uncovered
    farm.backup_option, farm.backup_cells = None, {}
    assert len(uncovered) <= len(check(farm).uncovered)

# Some rows are given, or all of them. Every third orchard has backups, which must cost no cover.
for seed in range(60):
    print("given rows, seed", seed, flush=True)
    farm = Farm(random.Random(seed), backups=seed % 3 == 0, gives_rows=True)
    uncovered = check(farm).uncovered
    if farm.needs_backup():
        farm.backup_option, farm.backup_cells = None, {}
        assert len(uncovered) <= len(check(farm).uncovered)

print(seen)
for thing in [
    "symbols of 2",
    "symbols of 3",
    "later panel",
    "short",
    "several wanted varieties with no tree",
    "more missing than would fit",
    "fewer missing than would fit",
    "extra",
    "more existing than wanted",
    "pollen tree",
    "uncovered pollen tree",
    "no donor within reach",
    "too little overlap",
    "no donor listed",
    "donors with different overlaps",
    "covered trees left unlisted",
    "no weak spots",
    "uncovered tree that needs a backup",
    "pollen tree at risk",
    "extra tree that's only a backup",
    "depends on a tree",
    "depends on a variety",
    "depends on the only variety",
    "uncovered tree in a given row",
    "extra trees only outside the given rows",
    "spare given spot while trees are short",
]:
    assert seen[thing] > 0, f"no report had this: {thing}"
