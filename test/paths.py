#!/usr/bin/env python3
# Names the list and the report in many ways, on a disk where links lead on to other links. However
# a path is spelled, the built program must refuse it just if its text runs into the kits.
import itertools
import os
import subprocess
from pathlib import Path

here = Path.cwd().resolve()
trial, alias = here / "disk/trial", here / "trial"
for folder in ["kits/1", "kits/2", "kits-2", "other", "mnt/data/common/sub", "mnt/data/common-2"]:
    os.makedirs(trial / folder)
alias.symlink_to(trial)
(trial / "data").symlink_to("mnt/data")
(trial / "kits/spare").symlink_to("../other")
link = trial / "kits/2/common"
rows = "kit,group\n1,active\n2,placebo\n"

refused = ["kits/2/common", "kits/2/common/sub", "kits/2/common/..", "kits/spare"]
refused += ["data/common", "data/common/sub", "data/common-2/../common"]
allowed = [".", "kits/..", "kits-2", "other", "data", "data/common-2", "data/common/.."]


# `shown` is what the shell calls the current folder. It may be out of date, or missing.
def check(folder, shown, kits, private, is_refused):
    environment = {name: value for name, value in os.environ.items() if name != "PWD"}
    if shown is not None:
        environment["PWD"] = str(shown)
    file = folder / private
    file.write_text(rows)
    for arguments in [[private], ["/dev/stdin", "--report", private]]:
        command = [os.environ["PROGRAM"], kits, *arguments, "--ignore", "spare", "--shuffles", "19"]
        run = subprocess.run(
            command, cwd=folder, env=environment, input=rows, capture_output=True, text=True
        )
        context = (folder, shown, os.readlink(link), run)
        assert run.returncode == (2 if is_refused else 1), context
        assert (run.stdout == "") == ("is private" in run.stderr) == is_refused, context

        # The list is removed, so that the second run's report is a new file.
        assert file.exists() == (arguments == [private] or not is_refused), context
        file.unlink(missing_ok=True)


# Each has the current folder, what the shell calls it, and the way to the trial's folder as it's
# written for KITS and for the private file.
ways = [
    (trial, trial, "", ""),
    (trial, None, "./", "./other/..//"),
    (trial, "", f"{trial}/", ""),
    (trial, ".", "", f"{trial}/"),
    (trial, trial / "kits/1", f"{alias}/", ""),
    (trial, here / "gone", "", "../trial/"),
    (trial / "other", trial, "../", "../"),
    (alias, alias, f"{trial}/", ""),
]
for target in ["../../data/common", f"{trial}/data/./common/"]:
    link.symlink_to(target)
    for (folder, shown, to_kits, to_file), place in itertools.product(ways, refused + allowed):
        check(folder, shown, f"{to_kits}kits", f"{to_file}{place}/private", place in refused)
    link.unlink()

# The trial's folder is named through a link, as $PWD/kits is after `cd trial`.
link.symlink_to("../../data/common")
for place in refused + allowed:
    check(here, here, "trial/kits", f"trial/{place}/private", place in refused)
    check(alias, alias, "kits", f"{alias}/{place}/private", place in refused)

# The shell has followed the kit's link.
check(link, link, f"{trial}/kits", "private", True)
check(trial / "data/common", trial / "data/common", f"{trial}/kits", "private", True)
