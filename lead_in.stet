// The 1,024 frames at the start of an album, which carry a table of bytes through a long scratch.
//
// The table is cut into 341 pieces of 24 bytes, and frame n has piece n % 341. So each piece is
// there three times, too far apart for one scratch to take two. After the piece comes the SHA-256
// of the whole table, so that no frame of one album's lead-in can pass for another's. Last comes
// the inner code's parity, with its last four bytes inverted.

part proofs/lead_in

import sha256
import ./code { is_codeword }
import ./decoding { frame_at }
import ./layout { Frame, frame_size }
import ./proofs/bit_sets
import ./proofs/polynomials { at, bytes_by }
import ./reed_solomon

pub const size = 65_536
pub const table_size = pieces * piece_size

pub const frames = size / frame_size
const pieces = frames / 3
const piece_size = 24

// A scratch of 20,000 bytes touches up to this many frames.
const most_lost = 314

type Hash = [u8; 32]
type FrameNumber = Int where 0 <= it < frames

// The lead-in for a table.
pub spec fn bytes_for(table: [u8]) -> [u8] {
  opaque

  claim result.size == 65_536
  claim every i in 0..65_536 { result[i] == flipped(word_of(table, i / 64))[i % 64] }

  bytes_by(65_536, i => flipped(word_of(table, i / 64))[i % 64])
}

// How many bytes of the album's nth frame differ from that lead-in's.
spec fn wrong_bytes(album: [u8], table: [u8], n: Int) -> Int {
  code.error_count(frame_at(album, n), frame_at(bytes_for(table), n), 0)
}

// At most three do.
pub spec fn is_close(album: [u8], table: [u8], n: Int) -> Bool { wrong_bytes(album, table, n) <= 3 }

// How many of its first few frames have more.
pub spec fn far_count(album: [u8], table: [u8], end: Int) -> Int {
  opaque

  decreases end
  claim 0 <= result <= max(end, 0)

  if end <= 0 {
    0
  } else {
    far_count(album, table, end - 1) + Int(not is_close(album, table, end - 1))
  }
}

// The album starts with that lead-in, and has lost no more of its frames than one scratch takes.
pub spec fn fits(album: [u8], table: [u8]) -> Bool {
  album.size >= 65_536 and table.size == table_size and far_count(album, table, 1024) <= 314
}

// It does, and no piece has more than 13 wrong bytes among its three copies, wherever they lie.
pub spec fn is_dusty(album: [u8], table: [u8]) -> Bool {
  fits(album, table) and every piece in 0..341 {
    wrong_bytes(album, table, piece)
        + wrong_bytes(album, table, piece + 341)
        + wrong_bytes(album, table, piece + 682)
      <= 13
  }
}

// The album starts with that lead-in, apart from 20,000 bytes from `start` on, which may hold
// anything, and up to three wrong bytes in each frame that those don't touch.
pub spec fn is_scratched(album: [u8], table: [u8], start: Int) -> Bool {
  album.size >= 65_536 and table.size == table_size and every n in 0..1024 {
    start < 64 * n + 64 and 64 * n < start + 20_000 or is_close(album, table, n)
  }
}

// Two tables with the same hash. Nobody has found such a pair, but no proof can rule one out.
pub spec fn is_collision(a: [u8], b: [u8]) -> Bool {
  a != b and sha256.sha256_of(a) == sha256.sha256_of(b)
}

// The table is sure to be read, as the one that the copies vote for or from under dust.
pub spec fn is_legible(album: [u8], table: [u8]) -> Bool {
  fits(album, table) and voted_table(album) == table
    or is_dusty(album, table) and not is_collision(voted_table(album), table)
}

// However heavy the damage, an album can't fit two tables. So one that's read is the right one, if
// the right one has lost no more than 314 frames.
pub proof fn only_one_table_fits(album: [u8], a: [u8], b: [u8]) {
  require fits(album, a), fits(album, b)
  claim a == b or is_collision(a, b)

  if sha256.sha256_of(a) != sha256.sha256_of(b) { no_frame_is_close_to_both(album, a, b, 1024) }
}

// Appends the lead-in for this table.
pub fn write(table: [u8], edit album: List<u8>) {
  require table.size == table_size
  claim album == old album + bytes_for(table)

  hash = sha256.sha256(table)
  for n in 0..frames {
    invariant album == old album + bytes_for(table)[..64 * n]

    album.extend(inverted(word_for(table, hash, n)))
  }
}

// Returns the table of an album's lead-in, or none if that's too short or too damaged.
//
// This guesses the table in two ways, one that suits a scratch and one that suits dust. Neither is
// trusted, so a better guess can't make it any easier to fool.
pub fn read(album: [u8]) -> List<u8>? {
  claim if result is some(table) { fits(album, table) }
  claim if fits(album, voted_table(album)) { result == voted_table(album) }
  claim every table: List<u8> {
    if is_dusty(album, table) and not is_collision(voted_table(album), table) { result == table }
  }

  claim terminates

  if album.size < size { return none }
  words = List.filled_by(frames, n => word_in(album, n))
  var voted = List<u8>()
  for piece in 0..pieces {
    invariant voted == voted_table(album)[..24 * piece]

    word = vote(words[piece], words[piece + pieces], words[piece + 2 * pieces])
    prove word == voted_word(album, piece)
    voted.extend(word[..piece_size])
  }

  prove every table: List<u8> {
    if fits(album, voted) and fits(album, table) { voted == table or is_collision(voted, table) }
  } by {
    only_one_table_fits(album, voted, table)
  }

  if is_confirmed(voted, words, proof_only(album)) { return voted }

  // The search takes a millisecond, so a plain disc or a ruined lead-in is spared it.
  if unsound_count(words, proof_only(album)) > most_lost { return none }
  dusted = nearest_table(album)
  if is_confirmed(dusted, words, proof_only(album)) { dusted } else { none }
}

// If more is lost than one scratch takes, what's left may be a patch of some other album.
fn is_confirmed(table: [u8], words: [Frame], album: ProofOnly<List<u8>>) -> Bool {
  require table.size == table_size, words.size == frames
  proved require album.size >= size and every n in 0..1024 { words[n] == word_at(album, n) }
  claim result == fits(album, table)

  hash = sha256.sha256(table)
  var lost = 0
  for n in 0..frames {
    // A frame repairs to the table's own word just if it has at most three wrong bytes.
    invariant lost == far_count(album, table, n)

    proof close_frame_is_repaired(album, table, n)
    lost += Int(words[n] != word_for(table, hash, n))
  }

  lost <= most_lost
}

// A frame that's beyond repair is lost, whatever the table is.
fn unsound_count(words: [Frame], album: ProofOnly<List<u8>>) -> Int {
  require words.size == frames
  proved require every n in 0..1024 { words[n] == word_at(album, n) }
  claim every table: List<u8> { result <= far_count(album, table, 1024) }

  var count = 0
  for n in 0..frames {
    invariant every table: List<u8> { count <= far_count(album, table, n) }

    is_sound = reed_solomon.is_sound(words[n])
    prove every table: List<u8> { is_sound or not is_close(album, table, n) } by {
      close_frame_is_repaired(album, table, n)
    }

    count += Int(not is_sound)
  }

  count
}

// A scratch can leave a sound word that's wrong, so two that agree outvote the third.
fn vote(first: Frame, second: Frame, third: Frame) -> Frame {
  claim result == winner(first, second, third)

  if reed_solomon.is_sound(first) and (first == second or not reed_solomon.is_sound(third)) {
    return first
  }

  if reed_solomon.is_sound(third) { third } else { second }
}

fn nearest_table(album: [u8]) -> List<u8> {
  require album.size >= size
  claim result.size == table_size
  claim every table: List<u8> {
    if is_dusty(album, table) { result == table }
  }

  var found = List<u8>()
  for piece in 0..pieces {
    invariant every table: List<u8> {
      if is_dusty(album, table) { found == table[..24 * piece] }
    }

    word = nearest_word(
      inverted(album.chunk(piece, frame_size)),
      inverted(album.chunk(piece + pieces, frame_size)),
      inverted(album.chunk(piece + 2 * pieces, frame_size)),
    )

    prove every table: List<u8> {
      if is_dusty(album, table) { word == word_of(table, piece) }
    } by {
      dusty_piece_is_near(album, table, piece)
    }

    found.extend(word[..piece_size])
  }

  found
}

// Repairs up to four wrong bytes in each of a piece's copies, and in a blend of them. Such a repair
// may be wrong, so this returns the one that differs least from all three.
fn nearest_word(first: Frame, second: Frame, third: Frame) -> Frame {
  claim every right: List<u8> {
    if is_near(right, first, second, third) { result == right }
  }

  // Dust seldom covers the same place in two copies.
  var blend = third
  for p in 0..frame_size {
    if first[p] == second[p] { blend[p] = first[p] }
  }

  starts = [first, second, third, blend]
  var nearest = blend, least = Int.max_value()
  for i, start in starts {
    invariant least == Int.max_value()
      or is_codeword(nearest) and least == distance_to_all(nearest, first, second, third)
    invariant every k in 0..i {
      if code.is_repairable(starts[k], 0, 4) {
        least <= distance_to_all(code.repaired(starts[k], 0, 4), first, second, third)
      }
    }

    var word = start
    proof code.repair_is_within_limit(start, 0, 4)
    if reed_solomon.repair(edit word) is :beyond_repair { continue }
    total = distance(first, word) + distance(second, word) + distance(third, word)
    if total < least { (nearest, least) = (word, total) }
  }

  prove every right: List<u8> {
    if is_near(right, first, second, third) { nearest == right }
  } by {
    near_word_is_a_repair(right, first, second, third)
    only_one_word_is_near(right, nearest, first, second, third)
  }

  nearest
}

// How many bytes differ.
fn distance(a: Frame, b: Frame) -> Int {
  claim result == code.error_count(a, b, 0)

  var count = 0
  for p in 0..frame_size {
    invariant count == bit_sets.count_in(code.differences(a, b), 0, p)

    count += Int(a[p] != b[p])
  }

  proof bit_sets.ones_are_members(code.differences(a, b))
  count
}

fn word_for(table: [u8], hash: Hash, n: FrameNumber) -> Frame {
  require table.size == table_size
  proved require hash == sha256.sha256_of(table)
  claim result == word_of(table, n)

  var word: Frame = [0; frame_size]
  word[..piece_size].copy_from(table.chunk(n % pieces, piece_size))
  word[piece_size..][..hash.size].copy_from(hash)
  reed_solomon.seal(edit word)
  word
}

// Repairs up to three wrong bytes. A word with more is left as it is, and isn't sound.
fn word_in(album: [u8], n: FrameNumber) -> Frame {
  require album.size >= size
  claim result == word_at(album, n)

  var word = inverted(album.chunk(n, frame_size))
  _ = reed_solomon.repair(edit word, max_errors: 3)
  word
}

// This makes four errors in a plain disc's frame, which is one more than `word_in` repairs. So no
// audio can pass for a lead-in.
pub fn inverted(frame: [u8]) -> Frame {
  require frame.size == frame_size
  claim result == flipped(frame)

  var word: Frame = [0; frame_size]
  for p in 0..frame_size {
    word[p] = if p < frame_size - 4 { frame[p] } else { ~frame[p] }
  }

  word
}
