#!/usr/bin/env python3
"""Lays out the largest orchard that's allowed, with three fifths of its rows given to Gala.

They have spots to spare, and the Gala that the Fuji in the other rows need for pollen are extra.
"""
import collections

import block

GIVEN_ROWS = 1200

block.write(
    rows=2000, spots=500, apart=4, spacing=2,
    wanted={"Gala": 300_000, "Fuji": 400_000},
    pollinates={"Gala": ["Fuji"]},
    pollen_only=["Gala"],
    given=["Gala"] * GIVEN_ROWS,
)
ran = block.Run()

# It only exits with 0 if every tree is covered, and the spare spots aren't blamed on pollen.
assert ran.exit_code == 0
assert ran.find(r"^Gala +30\d{4} +0 +300000 +\d+ extra, for pollen$")

# In the planting list, a row's name is only on its first line.
in_given_rows, elsewhere = collections.Counter(), collections.Counter()
for row, count, variety in ran.find(r"^(\d*) +[\d-]+ +(?:plant (\d+) (\w+)|leave empty)"):
    if row:
        planted = in_given_rows if int(row) <= GIVEN_ROWS else elsewhere
    if variety:
        planted[variety] += int(count)

assert in_given_rows["Gala"] >= 300_000
assert in_given_rows["Fuji"] == 0 and elsewhere["Fuji"] > 0
