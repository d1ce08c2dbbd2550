#!/usr/bin/env python3
# Checks a trial of 10,000 kits at 200 sites, each with its own language and share of placebo. At
# one site the placebo's labels are larger. The built program must find that site, and nothing else.
import os
import random
import subprocess

rng = random.Random(2)  # As with one seed in 20, the noise of seed 1 passes for a leak.
numbers = rng.sample(range(10_000), 10_000)
leaking = 137

with open("list.csv", "w") as rows:
    rows.write("kit,group,site\n")
    for site in range(200):
        placebo_count = 25 if site == leaking else [0, 1, 2, 10, 25, 40][site % 6]
        for place in range(50):
            kit = f"{numbers.pop():05}"
            is_placebo = place < placebo_count
            rows.write(f"{kit},{'placebo' if is_placebo else 'active'},site {site}\n")
            os.makedirs(f"kits/{kit}")
            for name in ["label.pdf", "use.txt"]:
                size = 4000 + 2000 * site + rng.randrange(1000)
                if site == leaking and is_placebo and name == "label.pdf":
                    size += 1000
                with open(f"kits/{kit}/{name}", "w") as file:
                    file.truncate(size)
                time = 1_800_000_000 + rng.randrange(3600)
                os.utime(f"kits/{kit}/{name}", (time, time))
            os.utime(f"kits/{kit}", (1_800_000_000, 1_800_000_000))

run = subprocess.run(
    [os.environ["PROGRAM"], "kits", "list.csv", "--site", "site", "--report", "report.txt"],
    capture_output=True,
    text=True,
)
assert run.returncode == 1, run
assert "Checked 10,000 kits at 200 sites against" in run.stdout, run.stdout
headlines = [line for line in run.stdout.splitlines() if "separation" in line]
assert headlines == ["1. file sizes: partial separation within sites"], run.stdout
with open("report.txt") as report:
    entry = report.read().split('size of "label.pdf": partial separation within sites\n')[1]
    assert entry.startswith("   Varies at 166 sites."), entry
    assert f'"site {leaking}"' in entry.splitlines()[0], entry
