#!/usr/bin/env python3
"""Checks that the last track of a 74-minute album plays exactly from just the bytes that it needs."""

import re
import subprocess
import tempfile

with tempfile.TemporaryDirectory() as folder:
    program = f"{folder}/last_track"
    subprocess.run(["stet", "build", "bench/last_track.stet", "-o", program], check=True)
    output = subprocess.check_output([program], text=True)
    found = re.fullmatch(r"(\d+) bytes, exact: true, intact: true\n", output)
    assert found and int(found[1]) <= 725_600, output
