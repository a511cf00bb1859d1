#!/usr/bin/env python3
"""Streams five minutes of stereo through each of the demo's discs, on optimized code."""

import subprocess
import tempfile

SAMPLES = 300 * 88_200
COLUMNS = [
    "played", "frames_repaired", "frames_distrusted", "blocks_repaired", "blocks_failed",
    "guessed", "worst_guess", "unmarked", "record_ms", "play_ms",
]

with tempfile.TemporaryDirectory() as folder:
    subprocess.run(["stet", "build", "demo/main.stet", "-o", f"{folder}/demo"], check=True)
    table = subprocess.check_output([f"{folder}/demo", "--seconds", "300"], text=True)

print(table)
discs = {}
for line in table.splitlines()[2:]:
    name, *numbers = line.replace(",", "").split()
    discs[name] = dict(zip(COLUMNS, map(int, numbers)))

for name, disc in discs.items():
    assert disc["played"] == SAMPLES and disc["unmarked"] == 0, name
    assert disc["record_ms"] + disc["play_ms"] < 30_000, name

assert not any(discs["mint"][column] for column in COLUMNS[1:6])
assert discs["dusty"]["frames_repaired"] > 0 and discs["dusty"]["guessed"] == 0
assert discs["scratched"]["blocks_repaired"] > 0 and discs["scratched"]["guessed"] == 0
for name in ["smudged", "gouged"]:
    assert discs[name]["guessed"] > 0 and discs[name]["worst_guess"] < 1000, name
assert discs["ruined"]["guessed"] == SAMPLES
