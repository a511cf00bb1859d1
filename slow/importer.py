#!/usr/bin/env python3
"""Adds the package to new projects as a user does, and releases and runs them.

A release proves again whichever of the package's claims it rests on. It has neither proofs/found/,
which `stet add` leaves out, nor this machine's cache. So a proof that only just passes here can
stop a user from shipping. Run this from the project's top. It takes a few minutes.
"""

import re
import tempfile

from importing import PACKAGE, Importer

README = (PACKAGE / "README.md").read_text()
EXAMPLES = re.findall(r"```stet\n(.*?)```\n```text\n(.*?)```", README, re.DOTALL)
assert len(EXAMPLES) == README.count("```stet")

# Makes every public call, and has a claim of its own that rests on each module's.
EVERY_CALL = """\
import discs/jukebox { AlbumRecorder, Audio, Player, Recorder, Stretch, StretchPlayer, Track }
import discs/jukebox/blemishes { Blemish }
import discs/jukebox/reed_solomon

fn marks_are_counted(samples: [i16], blemish: Blemish) -> Bool {
  claim result

  var disc = jukebox.record(samples)
  size = disc.size
  blemish.apply(edit disc)
  (audio, report) = jukebox.play(disc)
  size % 64 == 0 and report.samples_guessed == audio.is_guessed.count(it => it)
}

fn spots_add_up(samples: [i16], blemish: Blemish) -> Bool {
  var disc = jukebox.record(samples)
  blemish.apply(edit disc)
  (_, report) = jukebox.play(disc)
  0 < report.spots.size <= jukebox.max_spots
    and report.spots.sum(spot => spot.guessed) == report.samples_guessed
}

fn sealed_word_is_sound(bytes: [u8; 16]) -> Bool {
  claim result

  var word = copy bytes
  reed_solomon.seal(edit word)
  reed_solomon.is_sound(word) and reed_solomon.repair(edit word) is :sound
}

fn stream_comes_back(samples: [i16]) -> Bool {
  var recorder = Recorder.new(), player = Player.new(), disc = List<u8>(), audio = Audio.new()
  recorder.record(samples, edit disc)
  recorder.finish(edit disc)
  audio.clear()
  player.play(disc, edit audio)
  counts = player.counts()
  report = player.finish(edit audio)
  report.is_intact() and report.counts == counts and audio.samples == samples
}

fn guesses_fit_the_stretch(album: [u8], chosen: Stretch) -> Bool {
  claim result

  (audio, report) = jukebox.play_stretch(album, chosen)
  audio.samples.size + report.samples_missing == chosen.to - chosen.from
    and report.samples_guessed <= audio.samples.size
}

fn album_comes_back(samples: [i16]) -> Bool {
  tracks = [Track { title: "All", length: samples.size }]
  var album = List<u8>()
  var recorder = AlbumRecorder.new(tracks, edit album)
  recorder.record(samples, edit album)
  recorder.finish(edit album)
  contents = jukebox.read_contents(album) else return false
  chosen = Stretch.of(contents, 0, skip: 2, last_track: 0)
  var player = StretchPlayer.new(chosen), audio = Audio.new()
  player.play(album[player.range.start..][..player.range.size()], edit audio)
  counts = player.counts()
  report = player.finish(edit audio)
  report.is_intact()
    and report.counts == counts
    and audio.samples == samples[2..contents.length()]
    and album == jukebox.record_album(tracks, samples)
    and jukebox.is_album(album)
    and guesses_fit_the_stretch(album, chosen)
}

fn main() {
  samples = List.filled_by(20_000, i => i16(i))
  scratch = Blemish { kind: :scratch, start: 20_000, size: 6000 }
  Console.print("{marks_are_counted(samples, scratch)}")
  Console.print("{spots_add_up(samples, scratch)}")
  Console.print("{sealed_word_is_sound([7; 16]) and reed_solomon.is_word_size(16)}")
  Console.print("{stream_comes_back(samples)}")
  Console.print("{album_comes_back(samples)}")
}
"""


def output_of_release(source, folder):
    project = Importer(folder, has_empty_cache=True)
    project.write_main(source)
    project.stet("release")
    return project.output_of("out/main")


with tempfile.TemporaryDirectory() as folder:
    output = output_of_release(EVERY_CALL, folder)
    assert output == 5 * "true\n", output
    for example, expected in EXAMPLES:
        output = output_of_release(example, folder)
        assert output == expected, output
