#!/usr/bin/env python3
"""Proves that no disc can make an index, a slice or a sum in one of README.md's examples fail.

It also checks that each prints what README.md says, and gives those about albums some odd discs.
They're built in a subfolder, so they see only what a user would.
"""

import pathlib
import re
import subprocess
import tempfile

README = pathlib.Path("README.md").read_text()
EXAMPLES = re.findall(r"```stet\n(.*?)```\n```text\n(.*?)```", README, re.DOTALL)
assert len(EXAMPLES) == README.count("```stet")

# Writes the album example's album, an album of one track, or a plain disc.
RECORDER = """\
import io
import jukebox { Track }

fn main() {
  [kind] = Env.args() else panic("which disc?")
  samples = List.filled_by(35_000, i => i16(i % 2000))
  tracks = [Track { title: "One", length: 30_010 }, Track { title: "Café", length: 4990 }]
  if kind == "album" { io.write_stdout(jukebox.record_album(tracks, samples)) }
  if kind == "single" { io.write_stdout(jukebox.record_album(tracks[..1], samples[..30_010])) }
  if kind == "plain" { io.write_stdout(jukebox.record(samples[..10_000])) }
}
"""


def with_any_disc(example):
    """Has an example take its disc from standard input, if it's given an argument."""
    source, count = re.subn(
        r"= (jukebox\.record\w*\(.*\))\n",
        r"= if Env.args().is_empty() { \1 } else { io.read_stdin() }\n",
        example,
    )
    assert count == 1 and "panic" not in example, example
    return "import io\n" + source.replace("import discs/jukebox", "import jukebox")


def stet(*arguments):
    done = subprocess.run(["stet", *arguments], capture_output=True, text=True)
    assert done.returncode == 0, done.stdout + done.stderr
    return done.stdout + done.stderr


pathlib.Path("tmp").mkdir(exist_ok=True)
with tempfile.TemporaryDirectory(dir="tmp") as folder:

    def build(source, name):
        pathlib.Path(folder, f"{name}.stet").write_text(source)
        stet("build", f"{folder}/{name}.stet", "--dev", "-o", f"{folder}/{name}")
        return f"{folder}/{name}"

    def build_example(example, output, name):
        program = build(with_any_disc(example), name)
        verdict = stet("check", f"{program}.stet", "-v")

        # This lists each guard that isn't proved. The package's own are left to `stet prove`.
        assert not re.search(rf"{name}\.stet:\d+", verdict), verdict
        expect(run(program), 0, output)
        return program

    def run(program, disc=None):
        command = [program] if disc is None else [program, "stdin"]
        done = subprocess.run(command, input=disc, capture_output=True)
        return done.returncode, (done.stdout + done.stderr).decode()

    def expect(found, code, output):
        assert found == (code, output), found

    recorder = build(RECORDER, "recorder")
    album, single, plain = (
        subprocess.check_output([recorder, kind]) for kind in ["album", "single", "plain"]
    )
    _, album_example, fallback = (
        build_example(*example, f"example_{i}") for i, example in enumerate(EXAMPLES)
    )

    listing = "0: One, 30010 samples\n1: Café, 4990 samples\n"
    expect(run(album_example, album[:100_000]), 0, listing + "0 samples, 4990 missing, intact: false\n")
    expect(run(album_example), 0, listing + "4990 samples, 0 missing, intact: true\n")
    expect(run(album_example, single), 1, "0: One, 30010 samples\nthis album has only one track\n")
    assert len(plain) == 40_832
    for disc in [plain, b""]:
        expect(run(album_example, disc), 1, "this disc has no contents\n")

    expect(run(fallback), 0, "album: true, 35000 samples, intact: true\n")
    expect(run(fallback, album[:65_535]), 0, "album: true, 0 samples, intact: false\n")
    expect(run(fallback, b""), 0, "album: false, 0 samples, intact: false\n")
