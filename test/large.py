#!/usr/bin/env python3
# Checks a trial of 10,000 kits with noisy sizes and times, in which one lot of 40 placebo kits
# was relabeled a day later. The built program must find that lot, and nothing else.
import os
import random
import subprocess

rng = random.Random(1)
groups = ["placebo", "active"] * 5000
rng.shuffle(groups)
late = set(rng.sample([kit for kit, group in enumerate(groups) if group == "placebo"], 40))

with open("list.csv", "w") as rows:
    rows.write("kit,group\n")
    for kit, group in enumerate(groups):
        rows.write(f"{kit:05},{group}\n")
        folder = f"kits/{kit:05}"
        os.makedirs(folder)
        for name in [f"label-{kit:05}.pdf", "use.txt", "storage.txt"]:
            with open(f"{folder}/{name}", "w") as file:
                file.truncate(rng.randrange(4000, 5000))
            time = 1_800_000_000 + rng.randrange(3600)
            if kit in late and name.startswith("label"):
                time += 86_400
            os.utime(f"{folder}/{name}", (time, time))
        os.utime(folder, (1_800_000_000, 1_800_000_000))

run = subprocess.run(
    [os.environ["PROGRAM"], "kits", "list.csv", "--report", "report.txt"],
    capture_output=True,
    text=True,
)
assert run.returncode == 1, run
headlines = [line for line in run.stdout.splitlines() if line.endswith("separation")]
assert headlines == ["1. modification times: partial separation"], run.stdout
with open("report.txt") as report:
    # The split picks out the labels that were on time.
    assert "08:59:59Z picks out 5,000 of 5,000 active and 4,960 of 5,000 placebo" in report.read()
