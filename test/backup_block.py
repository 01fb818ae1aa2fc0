#!/usr/bin/env python3
"""With two suitable crabs, a solid block of 2,000 spots has no tree at risk, and at most 40 crabs."""
import block

for wanted in [2000, 1985]:
    block.write(
        rows=20, spots=100, apart=3.5, spacing=1,
        wanted={"Honeycrisp": wanted, "Crab": 0, "Snowdrift": 0},
        pollinates={"Crab": ["Honeycrisp"], "Snowdrift": ["Honeycrisp"]},
        pollen_only=["Crab", "Snowdrift"],
    )
    for backup in ["tree", "variety"]:
        ran = block.Run("--backup", backup)
        crabs = ran.extra_trees()
        print(f"{wanted} wanted, --backup {backup}: {crabs} crab apples")

        # It only exits with 0 if every tree is covered, and none is at risk.
        assert ran.exit_code == 0
        assert ran.find("^Spots: 2000 new, 0 existing, 0 empty")
        assert 0 < crabs <= 40
        assert ran.find(f"^Backed up: {2000 - crabs} of the {2000 - crabs} ")
