import random
import ./contents { Track }

pub fn noise(count: Size, edit rng: random.Rng) -> List<i16> {
  List.filled_by(count, _ => i16.wrap(rng.next()))
}

// Returns the start and end of each piece. The last piece has whatever the sizes leave.
pub fn pieces(total: Size, sizes: [u8]) -> List<(Int, Int)> {
  var bounds = List<(Int, Int)>(), start = 0
  for size in sizes {
    end = min(start + size, total)
    bounds.push((start, end))
    start = end
  }

  bounds + [(start, total)]
}

// Audio that looks like the end mark of a recording of this many samples.
pub fn imitation(count: Size) -> List<i16> {
  var bytes = concat(["Scratchproof Jukebox: end of recording. "])
  bytes.put_le64(u64(count))
  bytes.load_le16s(n => i16.wrap(n))
}

pub fn ramp(count: Size) -> List<i16> { List.filled_by(count, i => i16(i % 2000)) }

// These have 88,190 samples in all.
pub fn four_tracks() -> List<Track> {
  [
    Track { title: "One", length: 30_010 },
    Track { title: "", length: 0 },
    Track { title: "Café", length: 4990 },
    Track { title: "Four", length: 53_190 },
  ]
}

// These have 441,000.
pub fn three_tracks() -> List<Track> {
  [
    Track { title: "A", length: 48_000 },
    Track { title: "B", length: 152_000 },
    Track { title: "C", length: 241_000 },
  ]
}

pub fn untitled(lengths: [Int]) -> List<Track> {
  lengths.map(length => Track { title: "", length })
}

// Makes three bytes wrong in each frame that has none in from..to.
pub fn add_three_errors(edit bytes: [u8], from: Int, to: Int, edit rng: random.Rng) {
  var places = List.filled_by(64, place => place)
  for start in 0..bytes.size by 64 {
    if start + 64 <= from or to <= start {
      rng.shuffle(edit places)
      for place in places[..3] { bytes[start + place] ^= u8(1 + rng.below(255)) }
    }
  }
}

// Makes this many of the bytes wrong.
pub fn spoil(edit bytes: [u8], count: Size, edit rng: random.Rng) {
  var places = List.filled_by(bytes.size, place => place)
  rng.shuffle(edit places)
  for place in places[..count] { bytes[place] ^= u8(1 + rng.below(255)) }
}
