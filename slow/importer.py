#!/usr/bin/env python3
"""Adds the package to a new project as a user does, and releases and runs the README's example.

That release proves the package's claims again. It has neither proofs/found/, which `stet add`
leaves out, nor this machine's cache. Run this from the project's top. It takes a few minutes.
"""

import os
import pathlib
import re
import subprocess
import tempfile

package = pathlib.Path.cwd()
example = re.search(r"```stet\n(.*?)```", (package / "README.md").read_text(), re.DOTALL)[1]

with tempfile.TemporaryDirectory() as folder:
    project = pathlib.Path(folder, "user")
    project.mkdir()
    environment = {**os.environ, "STET_CACHE": f"{folder}/cache"}

    def stet(*arguments):
        subprocess.run(["stet", *arguments], cwd=project, env=environment, check=True)

    stet("new", ".", "tool", "empty")
    stet("add", str(package), "discs/jukebox")
    (project / "src/main.stet").write_text(example)
    stet("release")
    output = subprocess.check_output([project / "out/user"], text=True)
    assert re.fullmatch(r"88200 samples\n\d+ guessed, and end found: true\n", output), output
