#!/usr/bin/env python3
"""Prints both reports from a project that adds the package, where the rules for that are stricter.

Run this from the project's top. With an empty cache, `stet add` takes about two minutes.
"""

import tempfile

from importing import Importer

PRINTER = """\
import discs/jukebox { Stretch, Track }

fn main() {
  samples = List.filled_by(441_000, i => i16(i % 2000))
  var disc = jukebox.record(samples)
  disc[100_000..105_000].fill(0)
  Console.print("{jukebox.play(disc).1}")

  tracks = [("A", 48_000), ("B", 152_000), ("C", 241_000)].map(((title, length)) => Track { title, length })
  album = jukebox.record_album(tracks, samples)
  contents = jukebox.read_contents(album) else panic("an undamaged album has contents")
  Console.print("{jukebox.play_stretch(album[..400_000], Stretch.of(contents, 2)).1}")
}
"""

PRINTED = (
    "Report { counts: Counts { frames: 18596, frames_repaired: 0, frames_distrusted: 79, "
    "blocks_repaired: 62, blocks_failed: 235 }, samples_guessed: 1832, is_end_found: true, "
    "spots: [Spot { first: 32983, last: 38608, guessed: 1832 }] }\n"
    "StretchReport { counts: Counts { frames: 0, frames_repaired: 0, frames_distrusted: 0, "
    "blocks_repaired: 0, blocks_failed: 0 }, samples_guessed: 0, samples_missing: 241000, "
    "spots: [] }\n"
)

# README.md says that this is refused. Its album example prints the fields.
TRACK_PRINTER = """\
import discs/jukebox { Track }

fn main() {
  track = Track { title: "A", length: 2 }
  Console.print("{track}")
}
"""

with tempfile.TemporaryDirectory() as folder:
    project = Importer(folder, has_empty_cache=False)
    project.write_main(PRINTER)
    project.stet("build", "--dev", "-o", "tmp/printer")
    output = project.output_of("tmp/printer")
    assert output == PRINTED, output

    project.write_main(TRACK_PRINTER)
    refusal = project.stet("check", check=False, capture_output=True, text=True)
    assert "not-printable" in refusal.stdout + refusal.stderr, refusal
