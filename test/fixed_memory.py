#!/usr/bin/env python3
"""Checks that a long disc takes no more memory than a short one, on every kind of damage.

GNU time reads the peak. Python can't, since a child of its own starts out with Python's peak.
"""

import subprocess
import tempfile

DISCS = ["clean", "dusty", "scratched", "smudged", "gouged", "filthy", "ruined"]

# Samples in a piece, and the long disc's seconds. Small pieces go a frame at a time.
STREAMS = [(8820, 4440), (100, 600)]

# The kernel counts in steps of 128 KB. Keeping a byte for each frame would add 2 MB or more.
SLACK_KB = 512


def peak_kb(program, disc, piece, seconds):
    command = [program, "--disc", disc, "--piece", str(piece), "--seconds", str(seconds)]
    run = subprocess.run(["time", "-f", "%M", *command], check=True, capture_output=True, text=True)
    return int(run.stderr.splitlines()[-1])


with tempfile.TemporaryDirectory() as folder:
    program = f"{folder}/bench"
    subprocess.run(["stet", "build", "bench/main.stet", "-o", program], check=True)
    for piece, seconds in STREAMS:
        for disc in DISCS:
            short, long = peak_kb(program, disc, piece, 10), peak_kb(program, disc, piece, seconds)
            print(f"{disc}, in pieces of {piece}: {short} KB for 10 s, {long} KB for {seconds} s")
            assert long <= short + SLACK_KB
