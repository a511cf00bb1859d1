// How damaged a lead-in is, and which table is sure to be read from it. None of this is compiled.
// lead_in_reader.stet is proved to read that table.

part proofs/lead_in_reading

import sha256
import ./code { is_codeword }
import ./decoding { frame_at }
import ./lead_in { bytes_for, flipped, table_size, word_of }
import ./proofs/bit_sets
import ./proofs/polynomials { bytes_by }

// How many bytes of the album's nth frame differ from those of the table's lead-in.
pub spec fn wrong_bytes(album: [u8], table: [u8], n: Int) -> Int {
  code.error_count(frame_at(album, n), frame_at(bytes_for(table), n), 0)
}

// At most three do.
pub spec fn is_close(album: [u8], table: [u8], n: Int) -> Bool { wrong_bytes(album, table, n) <= 3 }

// How many of its first few frames have more.
pub spec fn far_count(album: [u8], table: [u8], end: Int) -> Int {
  opaque

  decreases end
  claim 0 <= result <= max(end, 0)

  if end <= 0 {
    0
  } else {
    far_count(album, table, end - 1) + Int(not is_close(album, table, end - 1))
  }
}

// The album starts with that lead-in, and has lost no more of its frames than one scratch takes.
pub spec fn fits(album: [u8], table: [u8]) -> Bool {
  album.size >= 65_536 and table.size == table_size and far_count(album, table, 1024) <= 314
}

// It does, and no piece has more than 13 wrong bytes among its three copies, wherever they lie.
pub spec fn is_dusty(album: [u8], table: [u8]) -> Bool {
  fits(album, table) and every piece in 0..341 {
    wrong_bytes(album, table, piece)
        + wrong_bytes(album, table, piece + 341)
        + wrong_bytes(album, table, piece + 682)
      <= 13
  }
}

// The album starts with that lead-in, apart from 20,000 bytes from `start` on, which may hold
// anything, and up to three wrong bytes in each frame that those don't touch.
pub spec fn is_scratched(album: [u8], table: [u8], start: Int) -> Bool {
  album.size >= 65_536 and table.size == table_size and every n in 0..1024 {
    start < 64 * n + 64 and 64 * n < start + 20_000 or is_close(album, table, n)
  }
}

// The nth frame's word, with up to three wrong bytes repaired.
pub spec fn word_at(album: [u8], n: Int) -> [u8] {
  code.repaired(flipped(frame_at(album, n)), 0, 3)
}

// Two sound copies that agree outvote the third. Failing that, a sound copy beats one that isn't.
pub spec fn winner(first: [u8], second: [u8], third: [u8]) -> [u8] {
  if is_codeword(first) and first == second { return first }
  if is_codeword(third) { third } else if is_codeword(first) { first } else { second }
}

pub spec fn voted_word(album: [u8], piece: Int) -> [u8] {
  opaque

  claim result.size == 64

  winner(word_at(album, piece), word_at(album, piece + 341), word_at(album, piece + 682))
}

// The table that the three copies of each piece vote for.
pub spec fn voted_table(album: [u8]) -> [u8] {
  opaque

  claim result.size == table_size
  claim every i in 0..table_size { result[i] == voted_word(album, i / 24)[i % 24] }

  bytes_by(table_size, i => voted_word(album, i / 24)[i % 24])
}

// Two tables with the same hash. Nobody has found such a pair, but no proof can rule one out.
pub spec fn is_collision(a: [u8], b: [u8]) -> Bool {
  a != b and sha256.sha256_of(a) == sha256.sha256_of(b)
}

// The table is sure to be read, as the one that the copies vote for or from under dust.
pub spec fn is_legible(album: [u8], table: [u8]) -> Bool {
  fits(album, table) and voted_table(album) == table
    or is_dusty(album, table) and not is_collision(voted_table(album), table)
}

// However heavy the damage, an album can't fit two tables. So one that's read is the right one, if
// the right one has lost no more than 314 frames.
pub proof fn only_one_table_fits(album: [u8], a: [u8], b: [u8]) {
  require fits(album, a), fits(album, b)
  claim a == b or is_collision(a, b)

  if sha256.sha256_of(a) != sha256.sha256_of(b) { no_frame_is_close_to_both(album, a, b, 1024) }
}
