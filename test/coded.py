#!/usr/bin/env python3
# Checks 10,000 kits whose files are named with the kit's own code, and half of which have a customs
# form. There are 1,500 sites of four kits, and a site of 4,000 active kits with its own language.
# At 40 of the small sites, one placebo label is a byte longer. The built program must find that,
# and nothing else. With one kit emptied and the labels mended, it must give no all-clear.
import os
import random
import shutil
import string
import subprocess

rng = random.Random(1)
relabeled = []


def write(path, size):
    with open(path, "w") as file:
        file.truncate(size)
    for each in [path, os.path.dirname(path)]:
        os.utime(each, (1_800_000_000, 1_800_000_000))


def check():
    arguments = ["kits", "list.csv", "--site", "site", "--report", "report.txt"]
    run = subprocess.run([os.environ["PROGRAM"], *arguments], capture_output=True, text=True)
    with open("report.txt") as report:
        return run, report.read()


with open("list.csv", "w") as rows:
    rows.write("kit,group,site\n")
    sites = [rng.sample(["placebo", "active"] * 2, 4) for _ in range(1500)] + [["active"] * 4000]
    kit = 10_000
    for site, groups in enumerate(sites):
        for place, group in enumerate(groups):
            kit += 1
            rows.write(f"{kit},{group},{site}\n")
            os.makedirs(f"kits/{kit}")
            code = "".join(rng.choices(string.ascii_uppercase, k=8))
            label = f"kits/{kit}/label–{code}.pdf"
            is_relabeled = site < 40 and place == groups.index("placebo")
            if is_relabeled:
                relabeled.append(label)
            write(label, 4001 if is_relabeled else 4000)
            write(f"kits/{kit}/manual–{code}.pdf", rng.randrange(9000) + (site == 1500) * 9000)
            if rng.random() < 0.5:
                write(f"kits/{kit}/customs–{code}.pdf", rng.randrange(9000))

run, report = check()
assert run.returncode == 1, run
headlines = [line for line in run.stdout.splitlines() if "separation" in line]
assert headlines == ["1. file sizes: partial separation"], run.stdout
assert 'size of "label–*.pdf": partial separation\n   Varies at 40 sites.' in report, report

for label in relabeled:
    write(label, 4000)
shutil.rmtree("kits/17777")
os.makedirs("kits/17777")
run, earlier = check()
assert (run.returncode, run.stdout, earlier) == (2, "", report), run
assert run.stderr == "folder-tell: kit 17777 has no document in its folder\n", run
