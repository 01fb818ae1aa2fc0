#!/usr/bin/env python3
"""Gives the largest orchard that's allowed a backup of each kind.

It takes a few minutes, so the gate doesn't run it. Run it in an empty folder, with PROGRAM set to
the built program.
"""
import os
import sys

sys.path.append(os.path.join(os.path.dirname(__file__), "..", "test"))
import block

block.write(
    rows=2000, spots=500, apart=4, spacing=2,
    wanted={"Gala": 1_000_000, "Crab": 0, "Dolgo": 0},
    pollinates={"Crab": ["Gala"], "Dolgo": ["Gala"]},
    pollen_only=["Crab", "Dolgo"],
)
for backup in ["tree", "variety"]:
    ran = block.Run("--backup", backup)
    print(f"--backup {backup}: {ran.extra_trees()} crab apples", flush=True)

    # It only exits with 0 if every tree is covered, and none is at risk.
    assert ran.exit_code == 0
    assert ran.find("^Spots: 1000000 new, 0 existing, 0 empty")

    # That's twice what test/largest.py allows with no backup.
    assert 0 < ran.extra_trees() <= 36_000
