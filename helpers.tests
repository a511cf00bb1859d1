// What several files of tests share.

import random
import ./jukebox { Audio, Track }
import ./reports { Report, StretchReport }

pub fn noise(count: Size, edit rng: random.Rng) -> List<i16> {
  List.filled_by(count, _ => i16.wrap(rng.next()))
}

// Returns the start and end of each piece. The last piece has whatever the sizes leave.
pub fn pieces(total: Size, sizes: [u8]) -> List<(Int, Int)> {
  var bounds = List<(Int, Int)>(), start = 0
  for size in sizes {
    end = min(start + size, total)
    bounds.push((start, end))
    start = end
  }

  bounds + [(start, total)]
}

// Audio that looks like the end mark of a recording of this many samples.
pub fn imitation(count: Size) -> List<i16> {
  var bytes = concat(["Scratchproof Jukebox: end of recording. "])
  bytes.put_le64(u64(count))
  bytes.load_le16s(n => i16.wrap(n))
}

pub fn ramp(count: Size) -> List<i16> { List.filled_by(count, i => i16(i % 2000)) }

// These have 88,190 samples in all.
pub fn four_tracks() -> List<Track> {
  [
    Track { title: "One", length: 30_010 },
    Track { title: "", length: 0 },
    Track { title: "Café", length: 4990 },
    Track { title: "Four", length: 53_190 },
  ]
}

// These have 441,000.
pub fn three_tracks() -> List<Track> {
  [
    Track { title: "A", length: 48_000 },
    Track { title: "B", length: 152_000 },
    Track { title: "C", length: 241_000 },
  ]
}

pub fn four_track_album() -> List<u8> { jukebox.record_album(four_tracks(), ramp(88_190)) }

pub fn three_track_album() -> List<u8> { jukebox.record_album(three_tracks(), ramp(441_000)) }

pub fn untitled(lengths: [Int]) -> List<Track> {
  lengths.map(length => Track { title: "", length })
}

// Makes `errors` bytes of a word wrong, and marks `erased` others, of which about a quarter stay
// right. Returns the marks.
pub fn spoil_and_erase(edit word: [u8], errors: Size, erased: Size, edit rng: random.Rng) -> u64 {
  var erasures = u64(0)
  for i, place in rng.sample(List.filled_by(word.size, i => i), errors + erased) {
    if i < erased { erasures |= u64(1) << place }
    if i >= erased or rng.chance(0.75) { word[place] ^= u8(1 + rng.below(255)) }
  }

  erasures
}

pub fn spoil(edit word: [u8], errors: Size, edit rng: random.Rng) {
  _ = spoil_and_erase(edit word, errors, 0, edit rng)
}

// Makes three bytes wrong in each frame that has none in from..to.
pub fn add_three_errors(edit bytes: [u8], from: Int, to: Int, edit rng: random.Rng) {
  for start in 0..bytes.size by 64 {
    if start + 64 <= from or to <= start { spoil(edit bytes[start..start + 64], 3, edit rng) }
  }
}

pub trait AnyReport { is_intact(self) -> Bool }

pub Report is AnyReport {
  fn is_intact(self) -> Bool { Report.is_intact(self) }
}

pub StretchReport is AnyReport {
  fn is_intact(self) -> Bool { StretchReport.is_intact(self) }
}

pub fn expect_intact<R: AnyReport>(played: (Audio, R), samples: [i16]) {
  (audio, report) = played
  expect audio.samples.size == samples.size and report.is_intact()
  expect audio.samples == samples and not audio.is_guessed.has(true)
}
