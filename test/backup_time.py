#!/usr/bin/env python3
"""Backs up 50,000 spots whose pollen trees need pollen trees, and checks the plan and the time.

The time is CPU time, against that with no backup, so that a slow or busy machine doesn't matter.
"""
import re

import block

block.write(
    rows=250, spots=200, apart=4, spacing=3,
    wanted={"Gala": 2500, "Cox": 1000, "Bramley": 46_500, "Crab": 0},
    pollinates={"Gala": ["Bramley"], "Cox": ["Gala", "Bramley"], "Crab": ["Gala", "Cox"]},
    pollen_only=["Crab"],
)
plain = block.Run()
backed_up = block.Run("--backup", "variety")
[warning] = backed_up.find("^WARNING: .*")
at_risk = int(re.fullmatch(r"WARNING: no backup for ([\d,]+) trees\.", warning)[1].replace(",", ""))
short = sum(int(count) for count in backed_up.find(r"(\d+) short$"))
whole_rows = int(backed_up.find(r"^Whole rows: (\d+)")[0])
print(f"{backed_up.seconds:.0f} s against {plain.seconds:.1f} s: {at_risk} at risk, {short} short, {whole_rows} whole rows")

assert (plain.exit_code, backed_up.exit_code) == (0, 1)

# These are what a search with no bound on its rounds reaches.
assert at_risk <= 1028 and short <= 541 and whole_rows >= 47
assert backed_up.seconds <= 20 * plain.seconds
