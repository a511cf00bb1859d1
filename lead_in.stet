// The 1,024 frames at the start of an album, which carry a table of bytes through a long scratch.
//
// The table is cut into 341 pieces of 24 bytes, and frame n has piece n % 341. So each piece is
// there three times, too far apart for one scratch to take two. After the piece comes the SHA-256
// of the whole table, so that no frame of one album's lead-in can pass for another's. Last comes
// the inner code's parity, with its last four bytes inverted.
//
// This is the format and its writer. lead_in_reader.stet reads it back.

import sha256
import ./code
import ./layout { Frame, frame_size }
import ./proofs/polynomials { at, bytes_by }
import ./reed_solomon

pub const size = 65_536
pub const table_size = pieces * piece_size

pub const frames = size / frame_size
pub const pieces = frames / 3
pub const piece_size = 24

pub type Hash = [u8; 32]
pub type FrameNumber = Int where 0 <= it < frames

// The lead-in for a table.
pub spec fn bytes_for(table: [u8]) -> [u8] {
  opaque

  claim result.size == 65_536
  claim every i in 0..65_536 { result[i] == flipped(word_of(table, i / 64))[i % 64] }

  bytes_by(65_536, i => flipped(word_of(table, i / 64))[i % 64])
}

// The sound word in frame n.
pub spec fn word_of(table: [u8], n: Int) -> [u8] { code.with_parity(payload(table, n % 341)) }

// A piece of the table, and then the hash of all of it.
spec fn payload(table: [u8], piece: Int) -> [u8] {
  opaque

  claim result.size == 56
  claim every p in 0..56 {
    result[p]
      == if p < 24 { at(table, 24 * piece + p) } else { at(sha256.sha256_of(table), p - 24) }
  }

  bytes_by(56, p => if p < 24 {
    at(table, 24 * piece + p)
  } else {
    at(sha256.sha256_of(table), p - 24)
  })
}

// A frame with its last four bytes inverted.
pub spec fn flipped(frame: [u8]) -> [u8] {
  opaque

  claim result.size == 64
  claim every p in 0..64 {
    result[p] == if p < 60 { at(frame, p) } else { ~at(frame, p) }
  }

  bytes_by(64, p => if p < 60 { at(frame, p) } else { ~at(frame, p) })
}

// Appends the lead-in for this table.
pub fn write(table: [u8], edit album: List<u8>) {
  require table.size == table_size
  claim album == old album + bytes_for(table)

  hash = sha256.sha256(table)
  for n in 0..frames {
    invariant album == old album + bytes_for(table)[..64 * n]

    album.extend(inverted(word_for(table, hash, n)))
  }
}

pub fn word_for(table: [u8], hash: Hash, n: FrameNumber) -> Frame {
  require table.size == table_size
  proved require hash == sha256.sha256_of(table)
  claim result == word_of(table, n)

  var word: Frame = [0; frame_size]
  word[..piece_size].copy_from(table.chunk(n % pieces, piece_size))
  word[piece_size..][..hash.size].copy_from(hash)
  reed_solomon.seal(edit word)
  word
}

// This makes four errors in a plain disc's frame, which is one more than a reader trusts. So no
// audio can pass for a lead-in.
pub fn inverted(frame: [u8]) -> Frame {
  require frame.size == frame_size
  claim result == flipped(frame)

  var word: Frame = [0; frame_size]
  for p in 0..frame_size {
    word[p] = if p < frame_size - 4 { frame[p] } else { ~frame[p] }
  }

  word
}
