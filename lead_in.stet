// The 1,024 frames at the start of an album, which carry a table of bytes through a long scratch.
//
// The table is cut into 341 pieces of 24 bytes, and frame n has piece n % 341. So each piece is
// there three times, too far apart for one scratch to take two. After the piece comes the SHA-256
// of the whole table, so that no frame of one album's lead-in can pass for another's. Last comes
// the inner code's parity, with its last four bytes inverted.

part proofs/lead_in

import sha256
import ./code { is_codeword }
import ./decoding { frame_at }
import ./layout { Frame, frame_size }
import ./proofs/bit_sets
import ./proofs/polynomials { at, bytes_by }
import ./reed_solomon

pub const size = 65_536
pub const table_size = pieces * piece_size

const frames = size / frame_size
const pieces = frames / 3
const piece_size = 24

// A scratch of 20,000 bytes touches up to this many frames.
const most_lost = 314

type Hash = [u8; 32]
type FrameNumber = Int where 0 <= it < frames

// The lead-in for a table.
pub spec fn bytes_for(table: [u8]) -> [u8] {
  opaque

  claim result.size == 65_536
  claim every i in 0..65_536 { result[i] == flipped(word_of(table, i / 64))[i % 64] }

  bytes_by(65_536, i => flipped(word_of(table, i / 64))[i % 64])
}

// How many bytes of the album's nth frame differ from that lead-in's.
spec fn wrong_bytes(album: [u8], table: [u8], n: Int) -> Int {
  code.error_count(frame_at(album, n), frame_at(bytes_for(table), n), 0)
}

// At most three do.
pub spec fn is_close(album: [u8], table: [u8], n: Int) -> Bool { wrong_bytes(album, table, n) <= 3 }

// How many of its first few frames have more.
pub spec fn far_count(album: [u8], table: [u8], end: Int) -> Int {
  opaque

  decreases end
  claim 0 <= result <= max(end, 0)

  if end <= 0 {
    0
  } else {
    far_count(album, table, end - 1) + Int(not is_close(album, table, end - 1))
  }
}

// The album starts with that lead-in, and has lost no more of its frames than one scratch takes.
pub spec fn fits(album: [u8], table: [u8]) -> Bool {
  album.size >= 65_536 and table.size == table_size and far_count(album, table, 1024) <= 314
}

// It does, and no piece has more than 13 wrong bytes among its three copies, wherever they lie.
pub spec fn is_dusty(album: [u8], table: [u8]) -> Bool {
  fits(album, table) and every piece in 0..341 {
    wrong_bytes(album, table, piece)
        + wrong_bytes(album, table, piece + 341)
        + wrong_bytes(album, table, piece + 682)
      <= 13
  }
}

// The album starts with that lead-in, apart from 20,000 bytes from `start` on, which may hold
// anything, and up to three wrong bytes in each frame that those don't touch.
pub spec fn is_scratched(album: [u8], table: [u8], start: Int) -> Bool {
  album.size >= 65_536 and table.size == table_size and every n in 0..1024 {
    start < 64 * n + 64 and 64 * n < start + 20_000 or is_close(album, table, n)
  }
}

// Two tables with the same hash. Nobody has found such a pair, but no proof can rule one out.
pub spec fn is_collision(a: [u8], b: [u8]) -> Bool {
  a != b and sha256.sha256_of(a) == sha256.sha256_of(b)
}

// Appends the lead-in for this table.
pub fn write(table: [u8], edit album: List<u8>) {
  require table.size == table_size
  claim album == old album + bytes_for(table)

  hash = sha256.sha256(table)
  for n in 0..frames {
    invariant album == old album + bytes_for(table)[..64 * n]

    album.extend(inverted(word_for(table, hash, n)))
  }
}

// Returns the table of an album's lead-in, or none if that's too short or too damaged.
pub fn read(album: [u8]) -> List<u8>? {
  claim (result is not none) == has_table(album)
  claim if result is some(table) { table == voted_table(album) }
  claim every table: List<u8> {
    if is_dusty(album, table) and not is_collision(voted_table(album), table) { result == table }
  }

  claim terminates

  if album.size < size { return none }
  words = List.filled_by(frames, n => word_in(album, n))
  var table = List<u8>()
  for piece in 0..pieces {
    invariant table == voted_table(album)[..24 * piece]

    word = vote(words[piece], words[piece + pieces], words[piece + 2 * pieces])
    prove word == voted_word(album, piece)
    table.extend(word[..piece_size])
  }

  // If more is lost than one scratch takes, what's left may be a patch of some other album.
  prove table == voted_table(album)
  hash = sha256.sha256(table)
  var lost = 0
  for n in 0..frames {
    invariant lost == far_count(album, table, n)

    proof close_frame_is_repaired(album, table, n)
    lost += Int(words[n] != word_for(table, hash, n))
  }

  if lost <= most_lost { table } else { none }
}

// A scratch can leave a sound word that's wrong, so two that agree outvote the third.
fn vote(first: Frame, second: Frame, third: Frame) -> Frame {
  claim result == winner(first, second, third)

  if reed_solomon.is_sound(first) and (first == second or not reed_solomon.is_sound(third)) {
    return first
  }

  if reed_solomon.is_sound(third) { third } else { second }
}

fn word_for(table: [u8], hash: Hash, n: FrameNumber) -> Frame {
  require table.size == table_size
  proved require hash == sha256.sha256_of(table)
  claim result == word_of(table, n)

  var word: Frame = [0; frame_size]
  word[..piece_size].copy_from(table.chunk(n % pieces, piece_size))
  word[piece_size..][..hash.size].copy_from(hash)
  reed_solomon.seal(edit word)
  word
}

// Repairs up to three wrong bytes. A word with more is left as it is, and isn't sound.
fn word_in(album: [u8], n: FrameNumber) -> Frame {
  require album.size >= size
  claim result == word_at(album, n)

  var word = inverted(album.chunk(n, frame_size))
  _ = reed_solomon.repair(edit word, max_errors: 3)
  word
}

// This makes four errors in a plain disc's frame, which is one more than `word_in` repairs. So no
// audio can pass for a lead-in.
fn inverted(frame: [u8]) -> Frame {
  require frame.size == frame_size
  claim result == flipped(frame)

  var word: Frame = [0; frame_size]
  for p in 0..frame_size {
    word[p] = if p < frame_size - 4 { frame[p] } else { ~frame[p] }
  }

  word
}
