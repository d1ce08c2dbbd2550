#!/usr/bin/env python3
# Makes 10,000 kits at 200 sites in deliveries. After each, --so-far must find just what a list cut
# down by hand does, and give no all-clear before the last.
import os
import random
import subprocess

all_clear = "No feature separates the groups perfectly, or better than chance."
not_yet = (
    "Nothing tells so far. This isn't an all-clear, so check again when more kits have arrived."
)


def write_list(path, listed):
    with open(path, "w") as file:
        file.writelines(",".join(row) + "\n" for row in [("kit", "group", "site"), *listed])


def write_kit(kit, size):
    os.makedirs(f"kits/{kit}", exist_ok=True)
    with open(f"kits/{kit}/label.pdf", "w") as file:
        file.truncate(size)
    for path in [f"kits/{kit}/label.pdf", f"kits/{kit}"]:
        os.utime(path, (1_800_000_000, 1_800_000_000))


def check(*options):
    arguments = ["kits", *options, "--shuffles", "499", "--report", "report.txt"]
    run = subprocess.run([os.environ["PROGRAM"], *arguments], capture_output=True, text=True)
    assert run.stderr == "", run
    with open("report.txt") as report:
        return run.returncode, run.stdout, report.read()


def compare(arrived, to_come, expected_code):
    write_list("cut.csv", arrived)
    count = f"Still to come: {len(to_come):,} kits.\n" if to_come else ""
    names = ", ".join(f'"{kit}"' for kit, _, _ in sorted(to_come))
    named = f"Not checked: {names}.\n" if to_come else ""
    for options in [[], ["--site", "site"]]:
        code, summary, report = check("cut.csv", *options)
        assert code == (1 if expected_code == 1 else 0), summary
        expected = [
            summary.replace("(seed 1).\n", f"(seed 1).\n{count}"),
            report.replace("(seed 1).\n", f"(seed 1).\n{count}{named}"),
        ]
        if to_come:
            expected = [text.replace(all_clear, not_yet) for text in expected]
        assert check("list.csv", "--so-far", *options) == (expected_code, *expected), summary


rng = random.Random(1)
rows = [(f"{kit:05}", rng.choice(["placebo", "active"]), str(kit // 50)) for kit in range(10_000)]
write_list("list.csv", rows)
rng.shuffle(rows)

# The first delivery is harmless, and leaves some sites with no kits or just one group.
for kit, _, _ in rows[:400]:
    write_kit(kit, 4000)
compare(rows[:400], rows[400:], 2)

# In the second, the placebo's labels are larger.
for kit, group, _ in rows[400:6000]:
    write_kit(kit, 4000 + rng.randrange(100) + (100 if group == "placebo" else 0))
compare(rows[:6000], rows[6000:], 1)

# The printer mends those, and sends the rest.
for kit, _, _ in rows[400:]:
    write_kit(kit, 4000)
compare(rows, [], 0)
