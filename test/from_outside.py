#!/usr/bin/env python3
"""Checks what only shows in a project that adds the package.

It proves that no disc can make an index, a slice or a sum in one of README.md's examples fail, and
runs those about albums. It also prints reports, which an added package has stricter rules for.
"""

import pathlib
import re
import subprocess
import tempfile

PACKAGE = pathlib.Path.cwd()
EXAMPLES = re.findall(r"```stet\n(.*?)```", (PACKAGE / "README.md").read_text(), re.DOTALL)

# Writes the album example's album, an album of one track, or a plain disc.
RECORDER = """\
import io
import discs/jukebox { Track }

fn main() {
  [kind] = Env.args() else panic("which disc?")
  samples = List.filled_by(35_000, i => i16(i % 2000))
  tracks = [Track { title: "One", length: 30_010 }, Track { title: "Café", length: 4990 }]
  if kind == "album" { io.write_stdout(jukebox.record_album(tracks, samples)) }
  if kind == "single" { io.write_stdout(jukebox.record_album(tracks[..1], samples[..30_010])) }
  if kind == "plain" { io.write_stdout(jukebox.record(samples[..10_000])) }
}
"""

PRINTER = """\
import discs/jukebox { Stretch, Track }

fn main() {
  samples = List.filled_by(441_000, i => i16(i % 2000))
  var disc = jukebox.record(samples)
  disc[100_000..105_000].fill(0)
  Console.print("{jukebox.play(disc).1}")

  tracks = [("A", 48_000), ("B", 152_000), ("C", 241_000)].map(((title, length)) => Track { title, length })
  album = jukebox.record_album(tracks, samples)
  contents = jukebox.read_contents(album) else panic("an undamaged album has contents")
  Console.print("{jukebox.play_stretch(album[..400_000], Stretch.of(contents, 2)).1}")
}
"""

PRINTED = (
    "Report { counts: Counts { frames: 18596, frames_repaired: 0, frames_distrusted: 79, "
    "blocks_repaired: 62, blocks_failed: 235 }, samples_guessed: 1832, is_end_found: true, "
    "spots: [Spot { first: 32983, last: 38608, guessed: 1832 }] }\n"
    "StretchReport { counts: Counts { frames: 0, frames_repaired: 0, frames_distrusted: 0, "
    "blocks_repaired: 0, blocks_failed: 0 }, samples_guessed: 0, samples_missing: 241000, "
    "spots: [] }\n"
)

# This stops checking if a report, or anything in one, gains a field that can't be printed.
PRINTING_TESTS = """\
import discs/jukebox { Report, Spot, StretchReport }

fn expect_all(printed: Str, fields: [Text], spots: [Spot]) {
  expect fields.all(field => printed.contains(field))
  expect printed.contains(spots.map(spot => "{spot}").join(", "))
  expect printed.count("Spot") == spots.size
}

test "any report prints every field and spot" (report: Report) {
  Report { counts, samples_guessed, is_end_found, spots } = report
  fields = ["{counts}", "samples_guessed: {samples_guessed},", "is_end_found: {is_end_found},"]
  expect_all("{report}", fields, spots)
}

test "so does any stretch's report" (report: StretchReport) {
  StretchReport { counts, samples_guessed, samples_missing, spots } = report
  fields = ["{counts}", "samples_guessed: {samples_guessed},", "samples_missing: {samples_missing},"]
  expect_all("{report}", fields, spots)
}

test "a full list of spots is printed to its end" {
  spots = List.filled_by(jukebox.max_spots, i => Spot { first: 100_000 * i, last: 100_000 * i, guessed: 1 })
  counts = jukebox.Counts {}
  expect_all("{Report { counts, samples_guessed: 0, is_end_found: true, spots }}", [], spots)
  expect_all("{StretchReport { counts, samples_guessed: 0, samples_missing: 0, spots }}", [], spots)
}
"""


def with_any_disc(example):
    """Has an example take its disc from standard input, if it's given an argument."""
    source, count = re.subn(
        r"= (jukebox\.record\w*\(.*\))\n",
        r"= if Env.args().is_empty() { \1 } else { io.read_stdin() }\n",
        example,
    )
    assert count == 1 and "panic" not in example, example
    return "import io\n" + source


with tempfile.TemporaryDirectory() as project:

    def stet(*arguments):
        done = subprocess.run(["stet", *arguments], cwd=project, capture_output=True, text=True)
        assert done.returncode == 0, done.stdout + done.stderr
        return done.stdout + done.stderr

    def build(source, name):
        pathlib.Path(project, "src/main.stet").write_text(source)
        stet("build", "--dev", "-o", f"tmp/{name}")
        return f"{project}/tmp/{name}"

    def build_example(example, name):
        program = build(with_any_disc(example), name)
        verdict = stet("check", "-v")
        assert re.search(r"^Guards +\d+ proved, 0 remain$", verdict, re.MULTILINE), verdict
        return program

    def run(program, disc=None):
        command = [program] if disc is None else [program, "stdin"]
        done = subprocess.run(command, input=disc, capture_output=True)
        return done.returncode, (done.stdout + done.stderr).decode()

    def expect(found, code, output):
        assert found == (code, output), found

    stet("new", ".", "tool", "empty")
    stet("add", str(PACKAGE), "discs/jukebox")
    recorder = build(RECORDER, "recorder")
    album, single, plain = (
        subprocess.check_output([recorder, kind]) for kind in ["album", "single", "plain"]
    )
    _, album_example, fallback = (
        build_example(example, f"example_{i}") for i, example in enumerate(EXAMPLES)
    )

    listing = "0: One, 30010 samples\n1: Café, 4990 samples\n"
    expect(run(album_example, album[:100_000]), 0, listing + "0 samples, 4990 missing, intact: false\n")
    expect(run(album_example), 0, listing + "4990 samples, 0 missing, intact: true\n")
    expect(run(album_example, single), 1, "0: One, 30010 samples\nthis album has only one track\n")
    assert len(plain) == 40_832
    for disc in [plain, b""]:
        expect(run(album_example, disc), 1, "this disc has no contents\n")

    expect(run(fallback), 0, "album: true, 35000 samples, intact: true\n")
    expect(run(fallback, album[:65_535]), 0, "album: true, 0 samples, intact: false\n")
    expect(run(fallback, b""), 0, "album: false, 0 samples, intact: false\n")

    pathlib.Path(project, "src/printing.tests").write_text(PRINTING_TESTS)
    stet("test", "src/printing.tests")
    expect(run(build(PRINTER, "printer")), 0, PRINTED)
