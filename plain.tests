// A slow and obvious version of the codec. All that it shares with the package is the repair of a
// single word, which has tests of its own.

import sha256
import ./contents { Track }
import ./reed_solomon
import ./spots { Spot }

// The outer word's bytes, from the least delayed to the most.
fn lanes_in_order() -> List<Int> {
  even = [0, 4, 8, 12, 16, 20, 1, 5, 9, 13, 17, 21]
  parity = [24, 25, 26, 27]
  odd = [2, 6, 10, 14, 18, 22, 3, 7, 11, 15, 19, 23]
  (even.list() + parity.list() + odd.list()).flat_map(pair => [2 * pair, 2 * pair + 1])
}

fn times(a: u8, b: u8) -> u8 {
  var product = 0, doubled = Int(a)
  for bit in 0..8 {
    if (b >> bit) & 1 == 1 { product ^= doubled }
    doubled = if doubled >= 128 { (2 * doubled) ^ 0x11d } else { 2 * doubled }
  }

  u8(product)
}

// Long division by the generator polynomial, whose coefficients are also those of a QR code with
// eight check bytes.
fn with_parity(bytes: [u8]) -> List<u8> {
  generator: [u8; 9] = [1, 255, 11, 81, 54, 239, 173, 200, 24]
  var rest = concat([bytes, [u8(0); 8]])
  for i in 0..bytes.size {
    factor = rest[i]
    for j, coefficient in generator { rest[i + j] ^= times(coefficient, factor) }
  }

  mask: [u8; 8] = [0x15, 0x7c, 0x4a, 0x7f, 0xb9, 0x79, 0x37, 0x9e]
  concat([bytes, List.filled_by(8, i => rest[bytes.size + i] ^ mask[i])])
}

pub fn record(samples: [i16]) -> List<u8> {
  var bytes = List<u8>()
  for sample in samples { bytes.put_le16(u16.wrap(sample)) }
  while bytes.size % 48 != 0 { bytes.push(0) }
  bytes.extend("Scratchproof Jukebox: end of recording. ")
  bytes.put_le64(u64(samples.size))
  bytes.grow_by(220 * 48, 0)
  words = bytes.chunks(48).map(block => with_parity(block))

  order = lanes_in_order()
  var disc = List<u8>()
  for time in 0..words.size {
    var frame = [u8(0); 56]
    for steps, lane in order {
      if time >= 4 * steps { frame[lane] = words[time - 4 * steps][lane] }
    }

    disc.append(with_parity(frame))
  }

  disc
}

pub fn record_album(tracks: [Track], samples: [i16]) -> List<u8> {
  var table = [u8(tracks.size)].list()
  for track in tracks {
    table.put_le64(u64(track.length))
    table.push(u8(track.title.size))
    table.extend(track.title)
    table.grow_by(64 - track.title.size, 0)
  }

  table.grow_to(341 * 24, 0)
  hash = sha256.sha256(table)
  var album = List<u8>()
  for n in 0..1024 {
    word = with_parity(concat([table.chunk(n % 341, 24), hash]))
    album.append(List.filled_by(64, p => if p < 60 { word[p] } else { 255 - word[p] }))
  }

  album + record(samples)
}

// Smooths a whole recording at once, one gap at a time.
pub fn smooth(samples: [i16], is_bad: [Bool]) -> List<i16> {
  List.filled_by(samples.size, at => {
    if not is_bad[at] { return samples[at] }
    var left = at, right = at
    while left >= 0 and is_bad[left] { left -= 2 }
    while right < samples.size and is_bad[right] { right += 2 }
    (back, on) = ((at - left) / 2, (right - at) / 2)
    if left >= 0 and right < samples.size and back + on <= 12 {
      return i16((Int(samples[left]) * on + Int(samples[right]) * back) / (back + on))
    }

    fading_out = if left >= 0 and back < 12 { Int(samples[left]) * (12 - back) } else { 0 }
    fading_in = if right < samples.size and on < 12 { Int(samples[right]) * (12 - on) } else { 0 }
    i16((fading_out + fading_in) / 12)
  })
}

// The rough spots in a whole recording's marks, the first of which is at `start`.
pub fn spots_in(is_guessed: [Bool], start: Size = 0) -> List<Spot> {
  var groups = List<List<Int>>(), good = 0
  for i, is_guess in is_guessed {
    if is_guess {
      if groups.is_empty() or good >= 88_200 and groups.size < 8192 { groups.push([]) }
      groups[groups.size - 1].push(start + i)
    }

    good = if is_guess { 0 } else { good + 1 }
  }

  groups.map(places => Spot {
    first: places[0],
    last: places[places.size - 1],
    guessed: places.size,
  })
}

// What a player should give for a disc.
pub data Playback {
  samples: List<i16> = [],
  is_guessed: List<Bool> = [],
  frames_repaired: Int = 0,
  frames_distrusted: Int = 0,
  blocks_repaired: Int = 0,
  blocks_failed: Int = 0,
  is_end_found: Bool = false,

  // Which blocks are good end marks.
  end_marks: List<Int> = [],
}

// How many samples a player gives for the first few frames. It's 223 frames behind, but it also
// waits at an end mark that could still be the real one.
pub fn Playback.ready(self, frames: Int) -> Int {
  blocks = frames - 220
  end = @end_marks.last_where(block => blocks - 64 <= block < blocks) else (blocks - 1)
  24 * max(end - 2, 0)
}

// Plays a whole disc at once.
pub fn play(disc: [u8]) -> Playback {
  var playback = Playback {}
  (bytes, is_bad) = playback.decode(disc)
  playback.end(bytes, is_bad)
  playback
}

// Plays the disc of an album that has this many samples, or as much as there is of it.
pub fn play_album(disc: [u8], length: Size) -> Playback {
  var playback = Playback {}
  (bytes, is_bad) = playback.decode(disc)
  samples = bytes.load_le16s(n => i16.wrap(n))
  playback.is_guessed = is_bad.first_items(length).list()
  playback.samples = smooth(samples.first_items(length), playback.is_guessed)
  playback
}

// Repairs one word at a time. Returns the bytes of each whole block, and which samples are bad.
fn Playback.decode(edit self, disc: [u8]) -> (List<u8>, List<Bool>) {
  var frames = List.filled_by(disc.size / 64, i => disc.chunk(i, 64).list())
  var is_distrusted = List<Bool>()
  for edit frame in frames { is_distrusted.push(not @repair_frame(edit frame)) }

  order = lanes_in_order()
  var bytes = List<u8>(), is_bad = List<Bool>()
  for time in 0..frames.size - 220 {
    var word = [u8(0); 56], erasures = u64(0)
    for steps, lane in order {
      word[lane] = frames[time + 4 * steps][lane]
      erasures |= u64(is_distrusted[time + 4 * steps]) << lane
    }

    is_bad.append(@repair_block(edit word, erasures))
    bytes.extend(word[..48])
  }

  (bytes, is_bad)
}

// Returns whether the frame is trusted.
fn Playback.repair_frame(edit self, edit frame: [u8]) -> Bool {
  outcome = reed_solomon.repair(edit frame)
  if outcome == :sound { return true }
  is_trusted = outcome is :repaired(errors) and errors <= 3
  if is_trusted { @frames_repaired += 1 } else { @frames_distrusted += 1 }
  is_trusted
}

// Returns which samples are still bad.
fn Playback.repair_block(edit self, edit word: [u8], erasures: u64) -> List<Bool> {
  has_too_many = erasures.count_ones() > 8
  outcome = if has_too_many {
    reed_solomon.repair(edit word, max_errors: 3)
  } else {
    reed_solomon.repair(edit word, erasures)
  }

  @blocks_repaired += Int(outcome is :repaired(_))
  @blocks_failed += Int(outcome is :beyond_repair)
  List.filled_by(24, i => {
    outcome is :beyond_repair and (not has_too_many or (erasures >> (2 * i)) & 3 != 0)
  })
}

// Returns the count in this block, if it's a good end mark.
fn end_mark_in(bytes: [u8], is_bad: [Bool], block: Size) -> Size? {
  word = bytes.chunk(block, 48)
  count = try Size.of(word.load_le64(40))
  is_good = word.starts_with("Scratchproof Jukebox: end of recording. ")
    and not is_bad.chunk(block, 24).has(true)
    and count.ceil_div(24) == block
  if is_good { count } else { none }
}

// Stops at the last good end mark among the last 64 blocks, or else takes off the last block. Then
// smooths the rest.
fn Playback.end(edit self, bytes: [u8], is_bad: [Bool]) {
  if bytes.is_empty() { return }
  size = is_bad.size - 24
  var samples = bytes[..2 * size].load_le16s(n => i16.wrap(n))
  @is_guessed = is_bad[..size].list()

  counts = List.filled_by(bytes.size / 48, block => end_mark_in(bytes, is_bad, block))
  for block, count in counts {
    if count is not none { @end_marks.push(block) }
  }

  if counts.last_items(64).filter_map(count => count).last() is some(length) {
    @is_end_found = true
    samples.truncate(length)
    @is_guessed.truncate(length)
  } else {
    for i in reverse max(size - 23, 0)..size {
      if samples[i] != 0 and not @is_guessed[i] { break }
      @is_guessed[i] = true
    }
  }

  @samples = smooth(samples, @is_guessed)
}
