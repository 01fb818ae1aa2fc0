#!/usr/bin/env python3
"""In a full block, only one crab suits Cox. Gala's backups mustn't displace the Cox for being at risk."""
import block

block.write(
    rows=20, spots=50, apart=5, spacing=3,
    wanted={"Gala": 950, "Cox": 50, "Crab": 0, "Malus": 0},
    pollinates={"Crab": ["Gala", "Cox"], "Malus": ["Gala"]},
    pollen_only=["Crab", "Malus"],
)
plain = block.Run()
assert plain.exit_code == 0
assert plain.find("^Cox +50 +0 +50$")

backed_up = block.Run("--backup", "variety")
[cox] = backed_up.find(r"^Cox +(\d+)")
print(f"{cox} Cox, and exit code {backed_up.exit_code}")
assert int(cox) >= 40
assert backed_up.exit_code == 1
assert backed_up.find(".*WARNING.*") == [f"WARNING: no backup for {cox} trees."]
