#!/usr/bin/env python3
"""Backs up 50,000 spots whose pollen trees need pollen trees, and checks the plan and the time.

The time is CPU time, against that with no backup, so that a slow or busy machine doesn't matter.
"""
import os
import re
import subprocess

os.mkdir("farm")
for sheet, lines in {
    "rows": ["row,x,y,spacing,spots"] + [f"{row + 1},{row * 4},0,3,200" for row in range(250)],
    "varieties": ["variety,wanted,pollen_only", "Gala,2500,", "Cox,1000,", "Bramley,46500,", "Crab,0,yes"],
    "bloom": ["variety,season,first,last"]
    + [f"{name},early,2024-04-20,2024-04-30" for name in ["Gala", "Cox", "Bramley", "Crab"]],
    "pollination": ["donor,pollinates", "Gala,Bramley", "Cox,Gala; Bramley", "Crab,Gala; Cox"],
}.items():
    with open(f"farm/{sheet}.csv", "w", encoding="utf-8") as file:
        file.write("\n".join(lines) + "\n")


def timed(*options):
    start = os.times().children_user
    ran = subprocess.run([os.environ["PROGRAM"], "farm", *options], capture_output=True, encoding="utf-8")
    return ran, os.times().children_user - start


plain, plain_seconds = timed()
backed_up, seconds = timed("--backup", "variety")
[warning] = re.findall(r"^WARNING: .*", backed_up.stdout, re.M)
at_risk = int(re.fullmatch(r"WARNING: no backup for ([\d,]+) trees\.", warning)[1].replace(",", ""))
short = sum(int(count) for count in re.findall(r"(\d+) short$", backed_up.stdout, re.M))
whole_rows = int(re.search(r"^Whole rows: (\d+)", backed_up.stdout, re.M)[1])
print(f"{seconds:.0f} s against {plain_seconds:.1f} s: {at_risk} at risk, {short} short, {whole_rows} whole rows")

assert (plain.returncode, backed_up.returncode) == (0, 1)

# These are what a search with no bound on its rounds reaches.
assert at_risk <= 1028 and short <= 541 and whole_rows >= 47
assert seconds <= 20 * plain_seconds
