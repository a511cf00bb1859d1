#!/usr/bin/env python3
"""Checks that a long disc or album takes no more memory than a short one, whatever its damage.

GNU time reads the peak. Python can't, since a child of its own starts out with Python's peak.
"""

import subprocess
import tempfile

DISCS = ["clean", "dusty", "scratched", "smudged", "gouged", "filthy", "ruined"]

# Albums share the decoder, so these are enough: no guesses, some, and nothing else.
ALBUMS = ["clean", "gouged", "ruined"]
RUNS = [["--disc", disc] for disc in DISCS] + [["--disc", disc, "--album"] for disc in ALBUMS]

# Samples in a piece, and the long disc's seconds. Small pieces go a frame at a time.
STREAMS = [(8820, 4440), (100, 600)]

# The kernel counts in steps of 128 KB. Keeping a byte for each frame would add 2 MB or more.
SLACK_KB = 512


# A spotted disc fills the list of spots in under three hours. If the list went on growing, it would
# have 800 KB after ten.
SPOTTED = [["--disc", "spotted"], ["--disc", "spotted", "--album"]]
SPOTTED_SECONDS = 36_000


def peak_kb(program, options, piece, seconds):
    command = [program, *options, "--piece", str(piece), "--seconds", str(seconds)]
    run = subprocess.run(["time", "-f", "%M", *command], check=True, capture_output=True, text=True)
    return int(run.stderr.splitlines()[-1])


def check(program, options, piece, seconds):
    short, long = (peak_kb(program, options, piece, length) for length in [10, seconds])
    print(f"{options}, in pieces of {piece}: {short} KB for 10 s, {long} KB for {seconds} s")
    assert long <= short + SLACK_KB


with tempfile.TemporaryDirectory() as folder:
    program = f"{folder}/bench"
    subprocess.run(["stet", "build", "bench/main.stet", "-o", program], check=True)
    for piece, seconds in STREAMS:
        for options in RUNS:
            check(program, options, piece, seconds)

    for options in SPOTTED:
        report = subprocess.check_output([program, *options, "--seconds", "10800"], text=True)
        assert report.count("Spot {") == 8192
        check(program, options, 8820, SPOTTED_SECONDS)
