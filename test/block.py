"""Writes the sheets for a block of equal rows, and runs the built program on them.

The scripts here and in slow/ import this. It has no #! line, so it isn't run as a script itself.
"""
import os
import re
import subprocess


def write(rows, spots, apart, spacing, wanted, pollinates, pollen_only=(), given=()):
    """Writes a block, in metres, whose varieties all flower together.

    `wanted` has each variety's count, and `pollinates` each donor's receivers. `given` has the
    varieties that the first rows are given to.
    """
    owners = [*given] + [""] * (rows - len(given))
    sheets = {
        "rows": ["row,x,y,spacing,spots,variety"]
        + [f"{at + 1},{at * apart},0,{spacing},{spots},{owner}" for at, owner in enumerate(owners)],
        "varieties": ["variety,wanted,pollen_only"]
        + [f"{name},{count},{'yes' if name in pollen_only else ''}" for name, count in wanted.items()],
        "bloom": ["variety,season,first,last"] + [f"{name},early,2024-04-20,2024-04-30" for name in wanted],
        "pollination": ["donor,pollinates"] + [f"{donor},{'; '.join(names)}" for donor, names in pollinates.items()],
    }
    os.makedirs("farm", exist_ok=True)
    for sheet, lines in sheets.items():
        with open(f"farm/{sheet}.csv", "w", encoding="utf-8") as file:
            file.write("\n".join(lines) + "\n")


class Run:
    """One run on the block that was last written. `seconds` is its CPU time."""

    def __init__(self, *options):
        start = os.times().children_user
        ran = subprocess.run([os.environ["PROGRAM"], "farm", *options], stdout=subprocess.PIPE, encoding="utf-8")
        self.seconds = os.times().children_user - start
        self.exit_code = ran.returncode
        self.report = ran.stdout

    def find(self, pattern):
        """Returns each match in the report. ^ and $ match at the ends of its lines."""
        return re.findall(pattern, self.report, re.M)

    def extra_trees(self):
        return sum(int(count) for count in self.find(r" (\d+) extra, for pollen$"))
