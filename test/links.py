#!/usr/bin/env python3
# Puts one link in a kit, and a private file somewhere outside KITS. The built program must refuse
# just if a copy that follows links would take that file. The system says where the link leads.
import itertools
import os
import subprocess
from pathlib import Path

here = Path.cwd().resolve()
for folder in ["kits/1/docs", "kits/2/docs", "a/b", "ab"]:
    os.makedirs(folder)
os.symlink("kits", "kits-alias")
os.symlink("a/b", "b-alias")
rows = "kit,group\n1,active\n2,placebo\n"

places = ["private", "a/private", "ab/private", "a/b/private", "b-alias/private"]
links = [Path("kits/1/link"), Path("kits/2/docs/link")]
ways = ["", "../", "../../", "./..//../../", f"{here}/", f"/..{here}/"]
ends = [".", "a", "a/b/", "a/b/..", "a/priv", "a/b/private", "private"]
for place, link, way, end in itertools.product(places, links, ways, ends):
    private = Path(place)
    link.symlink_to(way + end)
    private.write_text(rows)
    is_reached = private.resolve().is_relative_to(link.resolve())
    for arguments in [[place], ["/dev/stdin", "--report", place]]:
        command = [os.environ["PROGRAM"], "kits-alias", *arguments, "--shuffles", "19"]
        run = subprocess.run(command, input=rows, capture_output=True, text=True)
        assert run.returncode == (2 if is_reached else 1), (link, way + end, run)

        # The list is removed, so that the second run's report is a new file.
        assert private.exists() == (arguments == [place] or not is_reached), (link, way + end, run)
        private.unlink(missing_ok=True)
    link.unlink()
