#!/usr/bin/env python3
# With --site, 10,000 kits at 200 sites may take about three times as long as without it. The worst
# case is sizes that repeat often in the whole trial and seldom at a site, with some files missing.
# This compares times, so run it on an idle machine, in an empty folder, with PROGRAM set.
import os
import random
import subprocess
import time

rng = random.Random(1)
with open("list.csv", "w") as rows:
    rows.write("kit,group,site\n")
    for kit in range(10_000):
        rows.write(f"{kit:05},{rng.choice(['placebo', 'active'])},{kit // 50}\n")
        folder = f"kits/{kit:05}"
        os.makedirs(folder)
        for name in "abcdefghij":
            if rng.random() < 0.95:
                with open(f"{folder}/{name}.pdf", "w") as file:
                    file.truncate(rng.randrange(4000, 4100))
                os.utime(f"{folder}/{name}.pdf", (1_800_000_000, 1_800_000_000))
        os.utime(folder, (1_800_000_000, 1_800_000_000))


def seconds(*options):
    start = time.monotonic()
    run = subprocess.run([os.environ["PROGRAM"], "kits", "list.csv", *options], capture_output=True)
    assert run.returncode == 0, run
    return time.monotonic() - start


usual = min(seconds() for _ in range(3))
by_site = min(seconds("--site", "site") for _ in range(3))
print(f"{usual:.1f} s without --site, and {by_site:.1f} s with it")
assert by_site <= 3.3 * usual
