#!/usr/bin/env python3
"""Backs up orchards of up to 50,000 spots with drawn tables, and allows each a minute of CPU time.

It takes several minutes, so the gate doesn't run it. Run it in an empty folder, with PROGRAM set to
the built program.
"""
import os
import random
import sys

sys.path.append(os.path.join(os.path.dirname(__file__), "..", "test"))
import block


def write_drawn_block(rng, row_count, kinds):
    names = [f"V{number}" for number in range(kinds)]
    weights = [rng.random() ** 3 for _ in names]
    room = row_count * 200 * rng.choice([1, 1, 0.7])
    wanted = {"Crab": 0} | {name: int(room * weight / sum(weights)) for name, weight in zip(names, weights)}
    pollinates = {donor: [] for donor in wanted}
    for name in names:
        for donor in rng.sample([other for other in wanted if other != name], rng.randint(1, 3)):
            pollinates[donor].append(name)
    block.write(rows=row_count, spots=200, apart=4, spacing=3, wanted=wanted, pollinates=pollinates, pollen_only=["Crab"])


slowest = 0
for seed, (row_count, kinds) in enumerate([(20, 4), (20, 100), (100, 3), (100, 10)] + [(250, 3), (250, 4), (250, 8)] * 2):
    write_drawn_block(random.Random(seed), row_count, kinds)
    backup = "tree" if seed % 3 == 2 else "variety"
    ran = block.Run("--backup", backup)
    print(f"{row_count * 200} spots, {kinds} varieties, --backup {backup}: {ran.seconds:.0f} s", *ran.report.split("\n")[1:5], flush=True)
    assert ran.exit_code in (0, 1)
    slowest = max(slowest, ran.seconds)

assert slowest <= 60
