#!/usr/bin/env python3
"""Runs the built program on random orchards, and checks what it prints against the input files.

The proofs stop at the plan in memory. This covers reading the sheets and printing the report.
"""
import collections
import datetime
import os
import random
import re
import subprocess

NAMES = ["Gala", "Golden Delicious", "Granny Smith", "Cox", "Åkerö"]
SEASONS = ["early", "late"]


class Farm:
    """A random orchard, with lengths in centimetres. A place is a row's name and a spot's number."""

    def __init__(self, rng):
        self.names = NAMES[: rng.randint(1, 5)]
        self.reach = rng.randint(3, 15) * 100
        self.overlap = rng.randint(1, 3)
        self.wanted = {name: rng.choice([0, 5, 20, 60]) for name in self.names}
        self.pollen_only = {name for name in self.names if rng.random() < 0.15}
        self.pairs = [(a, b) for a in self.names for b in self.names if rng.random() < 0.6]
        self.bloom = {}
        for name in self.names:
            for season in SEASONS:
                first = datetime.date(2024, 4, 25) + datetime.timedelta(rng.randrange(8))
                days = rng.randint(4, 12)
                self.bloom[name, season] = [first + datetime.timedelta(day) for day in range(days)]
        self.rows = [
            (f"r{at}", at * 400 - 800, rng.randint(-300, 300), rng.choice([150, 300]), rng.randint(1, 45))
            for at in rng.sample(range(6), rng.randint(1, 5))
        ]
        self.points = {
            (row, step + 1): (x, y + step * spacing)
            for row, x, y, spacing, size in self.rows
            for step in range(size)
        }
        share = rng.choice([0, 0.1, 0.8])
        self.existing = {place: rng.choice(self.names) for place in self.points if rng.random() < share}

    def write(self):
        sheets = {
            "rows": ["row,x,y,spacing,spots"]
            + [f"{row},{x / 100},{y / 100},{gap / 100},{size}" for row, x, y, gap, size in self.rows],
            "varieties": ["variety,wanted,pollen_only"]
            + [f"{n},{self.wanted[n]},{'yes' if n in self.pollen_only else ''}" for n in self.names],
            "bloom": ["variety,season,first,last"]
            + [f"{name},{season},{days[0]},{days[-1]}" for (name, season), days in self.bloom.items()],
            "pollination": ["donor,pollinates"] + [f"{a},{b}" for a, b in self.pairs],
            "existing": ["row,spots,variety"]
            + [f"{row},{spot},{name}" for (row, spot), name in self.existing.items()],
        }
        os.makedirs("farm", exist_ok=True)
        for sheet, lines in sheets.items():
            with open(f"farm/{sheet}.csv", "w", encoding="utf-8") as file:
                file.write("\n".join(lines) + "\n")

    def suits(self, donor, receiver):
        return (donor, receiver) in self.pairs and all(
            len(set(self.bloom[donor, season]) & set(self.bloom[receiver, season])) >= self.overlap
            for season in SEASONS
        )

    def is_covered(self, trees, place):
        x, y = self.points[place]
        return any(
            other != place
            and (self.points[other][0] - x) ** 2 + (self.points[other][1] - y) ** 2 <= self.reach**2
            and self.suits(donor, trees[place])
            for other, donor in trees.items()
        )


def places(row, numbers):
    first, _, last = numbers.partition("-")
    return [(row, spot) for spot in range(int(first), int(last or first) + 1)]


def read_grid(text):
    """Returns the trees on the grid, the places of the existing ones, and those marked uncovered."""
    key = dict(re.findall(r"^([A-Z])  (.+)$", text, re.M))
    trees, existing, uncovered, seen = {}, set(), set(), collections.Counter()
    for row, line in re.findall(r"^(r\d) +(.+)$", text, re.M):
        for symbol, mark in re.findall(r"(.)(.?)", line):
            seen[row] += 1
            place = (row, seen[row])
            if symbol != ".":
                trees[place] = key[symbol.upper()]
            if symbol.islower():
                existing.add(place)
            if mark == "!":
                uncovered.add(place)
    return trees, existing, uncovered


def read_list(text):
    """Returns what the planting list says to plant, and what it says to keep."""
    found, row = {"plant": {}, "keep": {}}, None
    for line in text.strip().split("\n")[1:]:
        name, numbers, action = re.fullmatch(r"(r\d)? +([\d-]+) +(.*)", line).groups()
        row = name or row
        if action != "leave empty":
            verb, count, variety = action.removesuffix(" *").split(" ", 2)
            assert int(count) == len(places(row, numbers))
            found[verb].update((place, variety) for place in places(row, numbers))
    return found["plant"], found["keep"]


def check(farm):
    farm.write()
    options = ["--reach", str(farm.reach / 100), "--overlap", str(farm.overlap)]
    ran = subprocess.run([os.environ["PROGRAM"], "farm", *options], capture_output=True, encoding="utf-8")
    headings = r"PLANTING MAP\n|\. empty spot\n|NURSERY ORDER\n|WEAKEST SPOTS\n"
    summary, grid, listing, order, weakest = re.split(headings, ran.stdout)
    trees, existing, marked = read_grid(grid)
    planted, kept = read_list(listing)

    assert kept == farm.existing and existing == set(kept)
    assert trees == {**planted, **kept} and not set(planted) & set(kept)

    ordered = {name: int(count) for name, count in re.findall(r"^([^\d\n]+?) +(\d+) ", order, re.M)}
    assert ordered.pop("Total") == len(planted)
    assert ordered == {name: list(planted.values()).count(name) for name in farm.names}

    needy = [place for place, name in trees.items() if name not in farm.pollen_only]
    uncovered = {place for place in needy if not farm.is_covered(trees, place)}
    lines = re.findall(r"^(r\d) +([\d-]+) ", weakest.split("Covered, with")[0], re.M)
    assert marked == uncovered == {place for line in lines for place in places(*line)}
    assert f"Covered: {len(needy) - len(uncovered)} of the {len(needy)} " in summary

    is_short = any(list(trees.values()).count(name) < farm.wanted[name] for name in farm.names)
    has_room = len(trees) < len(farm.points)
    assert ran.returncode == (1 if uncovered or (is_short and has_room) else 0)


for seed in range(100):
    print("seed", seed, flush=True)
    check(Farm(random.Random(seed)))
