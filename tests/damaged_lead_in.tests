// What's left of an album whose lead-in is damaged, through the package's public interface.

import jukebox { lead_in_size, play, read_contents, record_album }
import jukebox/blemishes { Blemish, OneIn }
import ../helpers { ramp, three_tracks }

fn the_album() -> List<u8> { record_album(three_tracks(), ramp(441_000)) }

fn dusty(disc: [u8], one_in: OneIn, seed: Int) -> List<u8> {
  var bytes = disc.list()
  Blemish { kind: :dust(one_in), start: 0, size: disc.size, seed: u64(seed) }.apply(edit bytes)
  bytes
}

// How many of the seeds from 0 to 199 leave the contents. No seed may give wrong ones.
fn survivals(one_in: OneIn) -> Int {
  album = the_album()
  var count = 0
  for seed in 0..200 {
    if read_contents(dusty(album[..lead_in_size], one_in, seed)) is some(listed) {
      expect listed.tracks == three_tracks()
      count += 1
    }
  }

  count
}

test "the contents survive dust on one byte in 30" { expect survivals(30) == 200 }

test "dust on one byte in 25 seldom takes them" { expect survivals(25) >= 190 }

test "they survive the same four wrong bytes in each copy of a piece" {
  var album = the_album()
  for start in [6400, 28_224, 50_048] { album[start..start + 4].fill(0xaa) }
  expect read_contents(album)?.tracks == three_tracks()
}

test "they survive the loss of 314 frames, but not of 315" {
  var album = the_album()
  album[..20_096].fill(0)
  expect read_contents(album)?.tracks == three_tracks()
  album[..20_160].fill(0)
  expect read_contents(album) is none
}

fn with_zeros(disc: [u8], count: Size) -> List<u8> {
  var bytes = disc.list()
  bytes[..count].fill(0)
  bytes
}

test "an album without contents plays exactly, from after its lead-in" {
  album = with_zeros(the_album(), 20_160)
  expect read_contents(album) is none
  start = if read_contents(album) is not none { lead_in_size } else { 0 }
  (audio, report) = play(album[start..])
  expect audio.samples.size == 441_000
  expect audio.samples == ramp(441_000) and report.is_intact()
}
