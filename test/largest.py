#!/usr/bin/env python3
"""Lays out the largest orchard that's allowed: one variety, with crab apples for its pollen."""
import block

block.write(
    rows=2000, spots=500, apart=4, spacing=2,
    wanted={"Gala": 1_000_000, "Crab": 0},
    pollinates={"Crab": ["Gala"]},
    pollen_only=["Crab"],
)
ran = block.Run()
print(f"{ran.extra_trees()} crab apples")

# It only exits with 0 if every tree is covered.
assert ran.exit_code == 0
assert ran.find("^Spots: 1000000 new, 0 existing, 0 empty")

# A crab reaches about 88 spots, so no layout does with much under 11,400.
assert ran.find("^Crab .* extra, for pollen$")
assert ran.extra_trees() <= 18_000
