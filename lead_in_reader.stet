// Reads the table back from a lead-in, through a scratch or dust.

part proofs/lead_in_reader

import sha256
import ./code { is_codeword }
import ./decoding { frame_at }
import ./layout { Frame, frame_size }
import ./lead_in { FrameNumber, flipped, frames, inverted, piece_size, pieces, table_size }
import ./lead_in { word_for, word_of }
import ./lead_in_reading { far_count, fits, is_close, is_collision, is_dusty, voted_table }
import ./lead_in_reading { voted_word, winner, word_at }
import ./proofs/bit_sets
import ./reed_solomon

// A scratch of 20,000 bytes touches up to this many frames.
const most_lost = 314

// Returns the table of an album's lead-in, or none if that's too short or too damaged.
//
// This guesses the table in two ways, one that suits a scratch and one that suits dust. Neither is
// trusted, so a better guess can't make it any easier to fool.
pub fn read(album: [u8]) -> List<u8>? {
  claim if result is some(table) { fits(album, table) }
  claim if fits(album, voted_table(album)) { result == voted_table(album) }
  claim every table: List<u8> {
    if is_dusty(album, table) and not is_collision(voted_table(album), table) { result == table }
  }

  claim terminates

  if album.size < lead_in.size { return none }
  words = List.filled_by(frames, n => word_in(album, n))
  var voted = List<u8>()
  for piece in 0..pieces {
    invariant voted == voted_table(album)[..24 * piece]

    word = vote(words[piece], words[piece + pieces], words[piece + 2 * pieces])
    prove word == voted_word(album, piece)
    voted.extend(word[..piece_size])
  }

  prove every table: List<u8> {
    if fits(album, voted) and fits(album, table) { voted == table or is_collision(voted, table) }
  } by {
    lead_in_reading.only_one_table_fits(album, voted, table)
  }

  if is_confirmed(voted, words, proof_only(album)) { return voted }

  // The search takes a millisecond, so a plain disc or a ruined lead-in is spared it.
  if unsound_count(words, proof_only(album)) > most_lost { return none }
  dusted = nearest_table(album)
  if is_confirmed(dusted, words, proof_only(album)) { dusted } else { none }
}

// If more is lost than one scratch takes, what's left may be a patch of some other album.
fn is_confirmed(table: [u8], words: [Frame], album: ProofOnly<List<u8>>) -> Bool {
  require table.size == table_size, words.size == frames
  proved require album.size >= lead_in.size and every n in 0..1024 { words[n] == word_at(album, n) }
  claim result == fits(album, table)

  hash = sha256.sha256(table)
  var lost = 0
  for n in 0..frames {
    // A frame repairs to the table's own word just if it has at most three wrong bytes.
    invariant lost == far_count(album, table, n)

    proof lead_in_reading.close_frame_is_repaired(album, table, n)
    lost += Int(words[n] != word_for(table, hash, n))
  }

  lost <= most_lost
}

// A frame that's beyond repair is lost, whatever the table is.
fn unsound_count(words: [Frame], album: ProofOnly<List<u8>>) -> Int {
  require words.size == frames
  proved require every n in 0..1024 { words[n] == word_at(album, n) }
  claim every table: List<u8> { result <= far_count(album, table, 1024) }

  var count = 0
  for n in 0..frames {
    invariant every table: List<u8> { count <= far_count(album, table, n) }

    is_sound = reed_solomon.is_sound(words[n])
    prove every table: List<u8> { is_sound or not is_close(album, table, n) } by {
      lead_in_reading.close_frame_is_repaired(album, table, n)
    }

    count += Int(not is_sound)
  }

  count
}

// A scratch can leave a sound word that's wrong, so two that agree outvote the third.
fn vote(first: Frame, second: Frame, third: Frame) -> Frame {
  claim result == winner(first, second, third)

  if reed_solomon.is_sound(first) and (first == second or not reed_solomon.is_sound(third)) {
    return first
  }

  if reed_solomon.is_sound(third) { third } else { second }
}

fn nearest_table(album: [u8]) -> List<u8> {
  require album.size >= lead_in.size
  claim result.size == table_size
  claim every table: List<u8> {
    if is_dusty(album, table) { result == table }
  }

  var found = List<u8>()
  for piece in 0..pieces {
    invariant every table: List<u8> {
      if is_dusty(album, table) { found == table[..24 * piece] }
    }

    word = nearest_word(
      inverted(album.chunk(piece, frame_size)),
      inverted(album.chunk(piece + pieces, frame_size)),
      inverted(album.chunk(piece + 2 * pieces, frame_size)),
    )

    prove every table: List<u8> {
      if is_dusty(album, table) { word == word_of(table, piece) }
    } by {
      dusty_piece_is_near(album, table, piece)
    }

    found.extend(word[..piece_size])
  }

  found
}

// Repairs up to four wrong bytes in each of a piece's copies, and in a blend of them. Such a repair
// may be wrong, so this returns the one that differs least from all three.
fn nearest_word(first: Frame, second: Frame, third: Frame) -> Frame {
  claim every right: List<u8> {
    if is_near(right, first, second, third) { result == right }
  }

  // Dust seldom covers the same place in two copies.
  var blend = third
  for p in 0..frame_size {
    if first[p] == second[p] { blend[p] = first[p] }
  }

  starts = [first, second, third, blend]
  var nearest = blend, least = Int.max_value()
  for i, start in starts {
    invariant least == Int.max_value()
      or is_codeword(nearest) and least == distance_to_all(nearest, first, second, third)
    invariant every k in 0..i {
      if code.is_repairable(starts[k], 0, 4) {
        least <= distance_to_all(code.repaired(starts[k], 0, 4), first, second, third)
      }
    }

    var word = start
    proof code.repair_is_within_limit(start, 0, 4)
    if reed_solomon.repair(edit word) is :beyond_repair { continue }
    total = distance(first, word) + distance(second, word) + distance(third, word)
    if total < least { (nearest, least) = (word, total) }
  }

  prove every right: List<u8> {
    if is_near(right, first, second, third) { nearest == right }
  } by {
    near_word_is_a_repair(right, first, second, third)
    only_one_word_is_near(right, nearest, first, second, third)
  }

  nearest
}

// How many bytes differ.
fn distance(a: Frame, b: Frame) -> Int {
  claim result == code.error_count(a, b, 0)

  var count = 0
  for p in 0..frame_size {
    invariant count == bit_sets.count_in(code.differences(a, b), 0, p)

    count += Int(a[p] != b[p])
  }

  proof bit_sets.ones_are_members(code.differences(a, b))
  count
}

// Repairs up to three wrong bytes. A word with more is left as it is, and isn't sound.
fn word_in(album: [u8], n: FrameNumber) -> Frame {
  require album.size >= lead_in.size
  claim result == word_at(album, n)

  var word = inverted(album.chunk(n, frame_size))
  _ = reed_solomon.repair(edit word, max_errors: 3)
  word
}
