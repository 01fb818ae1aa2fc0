#!/usr/bin/env python3
"""Backs up orchards of up to 50,000 spots with drawn tables, and allows each a minute of CPU time.

It takes several minutes, so the gate doesn't run it. Run it in an empty folder, with PROGRAM set to
the built program.
"""
import os
import random
import subprocess


def write_farm(rng, row_count, kinds):
    names = [f"V{number}" for number in range(kinds)]
    weights = [rng.random() ** 3 for _ in names]
    room = row_count * 200 * rng.choice([1, 1, 0.7])
    os.makedirs("farm", exist_ok=True)
    for sheet, lines in {
        "rows": ["row,x,y,spacing,spots"] + [f"{row + 1},{row * 4},0,3,200" for row in range(row_count)],
        "varieties": ["variety,wanted,pollen_only", "Crab,0,yes"]
        + [f"{name},{int(room * weight / sum(weights))}," for name, weight in zip(names, weights)],
        "bloom": ["variety,season,first,last"] + [f"{name},early,2024-04-20,2024-04-30" for name in ["Crab", *names]],
        "pollination": ["donor,pollinates"]
        + [
            f"{donor},{name}"
            for name in names
            for donor in rng.sample([other for other in ["Crab", *names] if other != name], rng.randint(1, 3))
        ],
    }.items():
        with open(f"farm/{sheet}.csv", "w", encoding="utf-8") as file:
            file.write("\n".join(lines) + "\n")


slowest = 0
for seed, (row_count, kinds) in enumerate([(20, 4), (20, 100), (100, 3), (100, 10)] + [(250, 3), (250, 4), (250, 8)] * 2):
    write_farm(random.Random(seed), row_count, kinds)
    backup = "tree" if seed % 3 == 2 else "variety"
    start = os.times().children_user
    ran = subprocess.run([os.environ["PROGRAM"], "farm", "--backup", backup], capture_output=True, encoding="utf-8")
    seconds = os.times().children_user - start
    print(f"{row_count * 200} spots, {kinds} varieties, --backup {backup}: {seconds:.0f} s", *ran.stdout.split("\n")[1:5], flush=True)
    assert ran.returncode in (0, 1)
    slowest = max(slowest, seconds)

assert slowest <= 60
