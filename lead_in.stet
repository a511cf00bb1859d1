// The 1,024 frames at the start of an album, which carry a table of bytes through a long scratch.
//
// The table is cut into 341 pieces of 24 bytes, and frame n has piece n % 341. So each piece is
// there three times, too far apart for one scratch to take two. After the piece comes the SHA-256
// of the whole table, so that no frame of one album's lead-in can pass for another's. Last comes
// the inner code's parity, with its last four bytes inverted.

import sha256
import ./layout { Frame, frame_size }
import ./reed_solomon

pub const size = 65_536
pub const table_size = pieces * piece_size

const frames = size / frame_size
const pieces = frames / 3
const piece_size = 24

// A scratch of 20,000 bytes touches up to this many frames.
const most_lost = 314

type Hash = [u8; 32]
type FrameNumber = Int where 0 <= it < frames

// Appends the lead-in for this table.
pub fn write(table: [u8], edit album: List<u8>) {
  require table.size == table_size

  hash = sha256.sha256(table)
  for n in 0..frames { album.extend(inverted(word_for(table, hash, n))) }
}

// Returns the table of an album's lead-in, or none if that's too short or too damaged.
pub fn read(album: [u8]) -> List<u8>? {
  if album.size < size { return none }
  words = List.filled_by(frames, n => word_in(album.chunk(n, frame_size)))
  var table = List<u8>()
  for piece in 0..pieces {
    word = try vote(words[piece], words[piece + pieces], words[piece + 2 * pieces])
    table.extend(word[..piece_size])
  }

  // If more is lost than one scratch takes, what's left may be a patch of some other album.
  hash = sha256.sha256(table)
  var lost = 0
  for n in 0..frames { lost += Int(words[n] != word_for(table, hash, n)) }
  if lost <= most_lost { table } else { none }
}

// A scratch can leave a sound word that's wrong, so two that agree outvote the third.
fn vote(first: Frame?, second: Frame?, third: Frame?) -> Frame? {
  if first is not none and first == second { first } else { third else first else second }
}

fn word_for(table: [u8], hash: Hash, n: FrameNumber) -> Frame {
  require table.size == table_size

  var word: Frame = [0; frame_size]
  word[..piece_size].copy_from(table.chunk(n % pieces, piece_size))
  word[piece_size..][..hash.size].copy_from(hash)
  reed_solomon.seal(edit word)
  word
}

// Returns the word in a frame that has up to three wrong bytes.
fn word_in(frame: [u8]) -> Frame? {
  require frame.size == frame_size

  var word = inverted(frame)
  if reed_solomon.repair(edit word, max_errors: 3) is :beyond_repair { none } else { word }
}

// This makes four errors in a plain disc's frame, which is one more than `word_in` repairs. So no
// audio can pass for a lead-in.
fn inverted(frame: [u8]) -> Frame {
  require frame.size == frame_size

  var word: Frame = [0; frame_size]
  for p in 0..frame_size {
    word[p] = if p < frame_size - 4 { frame[p] } else { ~frame[p] }
  }

  word
}
