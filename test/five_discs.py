#!/usr/bin/env python3
"""Runs the benchmark's five 74-minute discs on real vector instructions, with and without AVX-512.

The answers are those of the codec before it was tuned, which worked a frame at a time, on the
same damaged discs. As an album, each has the same answers, and no samples are missing.
"""

import re
import subprocess
import tempfile

# Frames repaired and distrusted, blocks repaired and failed, and samples guessed. Then whether the
# end was found, the rough spot if there is one, and the checksums of the damaged disc, the samples
# and the marks. The spots were worked out from those marks, a sample at a time.
EXPECTED = {
    "clean": "0 0 0 0 0 true abe748f5 4732b72a dee19fe1",
    "dusty": "1008249 13 0 0 0 true f452f1e6 4732b72a dee19fe1",
    "scratched": "0 530853 4350492 0 0 true 93dd88d1 4732b72a dee19fe1",
    "smudged": "59786 896038 5779976 143540 1148121 true 17067 391607132 1148121"
    " dd905e84 6ac002f4 cdc9ab1e",
    "gouged": "0 1644773 1104641 4359797 38359258 false 15727 391607998 38359258"
    " 152c0cc9 7db50489 5a57bbfb",
}


def answers(program, *arguments):
    output = subprocess.check_output([program, *arguments, "--checksums"], text=True)
    report, checksums = output.split("checksums")
    return re.findall(r": (\d+|true|false)", report) + checksums.split()


for options in [[], ["--no-avx512"]]:
    with tempfile.TemporaryDirectory() as folder:
        program = f"{folder}/bench"
        subprocess.run(["stet", "build", "bench/main.stet", "-o", program, *options], check=True)
        for disc, expected in EXPECTED.items():
            found = answers(program, "--disc", disc)
            assert found == ["391608000", "16317221", *expected.split()], (disc, options, found)

            # An album's report says how many are missing, in place of whether the end was found.
            as_album = ["0" if word in ("true", "false") else word for word in found]
            assert answers(program, "--disc", disc, "--album") == as_album, (disc, options)
