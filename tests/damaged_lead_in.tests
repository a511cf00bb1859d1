// What's left of an album whose lead-in is damaged, through the package's public interface.

import jukebox { Spot, is_album, lead_in_size, play, read_contents, record, record_album }
import random
import jukebox/blemishes { Blemish, OneIn }
import ../helpers { noise, ramp, spoil, three_track_album, three_tracks, untitled }

fn dusty(disc: [u8], one_in: OneIn, seed: Int) -> List<u8> {
  var bytes = disc.list()
  Blemish { kind: :dust(one_in), start: 0, size: disc.size, seed: u64(seed) }.apply(edit bytes)
  bytes
}

// How many of the seeds from 0 to 199 leave the contents. No seed may give wrong ones.
fn survivals(one_in: OneIn) -> Int {
  album = three_track_album()
  var count = 0
  for seed in 0..200 {
    if read_contents(dusty(album[..lead_in_size], one_in, seed)) is some(listed) {
      expect listed.tracks == three_tracks()
      count += 1
    }
  }

  count
}

test "the contents survive dust on one byte in 30" { expect survivals(30) == 200 }

test "dust on one byte in 25 seldom takes them" { expect survivals(25) >= 190 }

// How many of the lead-in's frames have four wrong bytes or more.
fn lost_frames(damaged: [u8], album: [u8]) -> Int {
  var lost = 0
  for start in 0..lead_in_size by 64 {
    var wrong = 0
    for at in start..start + 64 { wrong += Int(damaged[at] != album[at]) }
    lost += Int(wrong >= 4)
  }

  lost
}

// What dust does to a byte depends only on its place, so the lead-in has what it would have if the
// dust were over all of the album.
test "heavier dust takes them just when it takes more than 314 frames, and leaves an album" {
  set_time_limit(120s)
  (one_in, expected) = each((24, 196), (23, 125))
  album = three_track_album()
  expect dusty(album, one_in, 0).starts_with(dusty(album[..lead_in_size], one_in, 0))

  var survived = 0
  for seed in 0..200 {
    damaged = dusty(album[..lead_in_size], one_in, seed)
    is_legible = lost_frames(damaged, album) <= 314
    expect read_contents(damaged)?.tracks == if is_legible { some(three_tracks()) } else { none }
    expect is_album(damaged)
    survived += Int(is_legible)
  }

  expect survived == expected
}

test "they survive the same four wrong bytes in each copy of a piece" {
  var album = three_track_album()
  for start in [6400, 28_224, 50_048] { album[start..start + 4].fill(0xaa) }
  expect read_contents(album)?.tracks == three_tracks()
}

test "they survive the loss of 314 frames, but not of 315" {
  var album = three_track_album()
  album[..20_096].fill(0)
  expect read_contents(album)?.tracks == three_tracks()
  album[..20_160].fill(0)
  expect read_contents(album) is none
}

fn with_zeros(disc: [u8], count: Size) -> List<u8> {
  var bytes = disc.list()
  bytes[..count].fill(0)
  bytes
}

test "an album without contents plays exactly, from after its lead-in" {
  album = with_zeros(three_track_album(), 20_160)
  expect read_contents(album) is none
  start = if is_album(album) { lead_in_size } else { 0 }
  (audio, report) = play(album[start..])
  expect audio.samples.size == 441_000
  expect audio.samples == ramp(441_000) and report.is_intact()
}

test "a lead-in that's played as a plain disc comes before the music, as a rough spot" {
  (audio, report) = play(three_track_album())
  expect audio.samples.size == 465_576 and audio.samples.last_items(441_000) == ramp(441_000)
  expect not report.is_end_found and report.counts.frames_distrusted == 1024
  expect report.spots == [Spot { first: 0, last: 24_575, guessed: 22_576 }]
}

test "it's still an album with one frame of its lead-in left, under heavy dust, or cut short" {
  album = three_track_album()
  for bytes in [with_zeros(album, 65_472), dusty(album, 10, 0), album[..65_535].list()] {
    expect read_contents(bytes) is none and is_album(bytes)
  }
}

test "a plain disc isn't an album, even if it's damaged or its audio is a lead-in" {
  disc = record(ramp(441_000))
  expect not is_album(disc)
  expect not is_album(with_zeros(disc, 20_160))
  expect not is_album(dusty(disc, 10, 0))
  expect not is_album(record(three_track_album()[..lead_in_size].load_le16s(n => i16.wrap(n))))
}

test "with no whole frame of a lead-in, there's no album" {
  album = three_track_album()
  expect not is_album([]) and not is_album(album[..63]) and is_album(album[..64])
  expect not is_album(with_zeros(album, lead_in_size))
  expect not is_album(with_zeros(album, 65_472)[..65_535])
  for level in 0..256 { expect not is_album([u8(level); 64]) }
}

test "frames after the first 65,536 bytes don't count" {
  album = three_track_album()
  expect not is_album(List.filled(lead_in_size, u8(0)) + album[..64].list())
  expect is_album(with_zeros(album, 65_472)[..lead_in_size + 64])
}

// Two bytes are all that it takes to put a frame within three of both kinds.
test "if every frame passes as both kinds, it's an album just if its contents can be read" {
  var album = three_track_album(), disc = record(ramp(441_000))
  for end in 64..=lead_in_size by 64 {
    for at in end - 2..end { (album[at], disc[at]) = (~album[at], ~disc[at]) }
  }

  expect read_contents(album)?.tracks == three_tracks() and is_album(album)
  expect not is_album(album[..65_535]) and not is_album(disc)
}

test "any mix of frames is an album just if more of them are a lead-in's" (seed: u32) {
  var rng = random.new(seed), bytes = List<u8>(), lead_in_frames = 0, plain_frames = 0
  (album, disc) = (record_album(untitled([0]), []), record(noise(2000, edit rng)))
  for _ in 0..rng.below(1 << rng.below(9)) {
    (is_lead_in, wrong) = (rng.below(2) == 0, rng.below(6))
    source = if is_lead_in { album } else { disc }
    var frame = source.chunk(rng.below(300), 64).list()

    // The last four bytes are spared, since they're what tells the two kinds apart.
    spoil(edit frame[..60], wrong, edit rng)
    bytes.append(frame)
    lead_in_frames += Int(is_lead_in and wrong <= 3)
    plain_frames += Int(not is_lead_in and wrong <= 3)
  }

  bytes.extend(album[..rng.below(64)])
  expect is_album(bytes) == (lead_in_frames > plain_frames)
}
