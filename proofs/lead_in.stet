// What's read from any lead-in, and why that's the right table after a scratch or dust.

part of lead_in

pub spec fn flipped(frame: [u8]) -> [u8] {
  opaque

  claim result.size == 64
  claim every p in 0..64 {
    result[p] == if p < 60 { at(frame, p) } else { ~at(frame, p) }
  }

  bytes_by(64, p => if p < 60 { at(frame, p) } else { ~at(frame, p) })
}

spec fn payload(table: [u8], piece: Int) -> [u8] {
  opaque

  claim result.size == 56
  claim every p in 0..56 {
    result[p]
      == if p < 24 { at(table, 24 * piece + p) } else { at(sha256.sha256_of(table), p - 24) }
  }

  bytes_by(56, p => if p < 24 {
    at(table, 24 * piece + p)
  } else {
    at(sha256.sha256_of(table), p - 24)
  })
}

pub spec fn word_of(table: [u8], n: Int) -> [u8] { code.with_parity(payload(table, n % 341)) }

spec fn word_at(album: [u8], n: Int) -> [u8] { code.repaired(flipped(frame_at(album, n)), 0, 3) }

spec fn winner(first: [u8], second: [u8], third: [u8]) -> [u8] {
  if is_codeword(first) and first == second { return first }
  if is_codeword(third) { third } else if is_codeword(first) { first } else { second }
}

spec fn voted_word(album: [u8], piece: Int) -> [u8] {
  opaque

  claim result.size == 64

  winner(word_at(album, piece), word_at(album, piece + 341), word_at(album, piece + 682))
}

pub spec fn voted_table(album: [u8]) -> [u8] {
  opaque

  claim result.size == table_size
  claim every i in 0..table_size { result[i] == voted_word(album, i / 24)[i % 24] }

  bytes_by(table_size, i => voted_word(album, i / 24)[i % 24])
}

proof fn flipping_keeps_wrong_bytes(album: [u8], table: [u8], n: Int) {
  require 0 <= n < 1024
  claim wrong_bytes(album, table, n)
    == code.error_count(flipped(frame_at(album, n)), word_of(table, n), 0)

  (found, word) = (flipped(frame_at(album, n)), word_of(table, n))
  prove frame_at(bytes_for(table), n) == flipped(word)
  bit_sets.same_members(
    code.differences(found, word),
    code.differences(frame_at(album, n), flipped(word)),
  )
}

proof fn close_frame_is_repaired(album: [u8], table: [u8], n: Int) {
  require 0 <= n < 1024
  claim is_close(album, table, n) == (word_at(album, n) == word_of(table, n))

  (found, word) = (flipped(frame_at(album, n)), word_of(table, n))
  flipping_keeps_wrong_bytes(album, table, n)
  if is_close(album, table, n) { code.only_one_repair(found, word, 0, 3) }
  code.repair_is_within_limit(found, 0, 3)
  if found == word { code.sound_word_is_kept(found, 0, 3) }
}

proof fn scratch_takes_few_frames(album: [u8], table: [u8], start: Int, end: Int) {
  require is_scratched(album, table, start), end <= 1024
  claim far_count(album, table, end) <= (end - start.floor_div(64)).clamp(0, 314)
  decreases end

  if end > 0 { scratch_takes_few_frames(album, table, start, end - 1) }
}

// A scratch takes at most one of a piece's three copies.
proof fn piece_survives(album: [u8], table: [u8], start: Int, piece: Int) {
  require is_scratched(album, table, start), 0 <= piece < 341
  claim voted_word(album, piece) == word_of(table, piece)

  close_frame_is_repaired(album, table, piece)
  close_frame_is_repaired(album, table, piece + 341)
  close_frame_is_repaired(album, table, piece + 682)
}

pub proof fn table_survives(album: [u8], table: [u8], start: Int) {
  require is_scratched(album, table, start)
  claim fits(album, table) and voted_table(album) == table

  prove every i in 0..table_size { voted_table(album)[i] == table[i] } by {
    piece_survives(album, table, start, i / 24)
  }

  scratch_takes_few_frames(album, table, start, 1024)
}

pub proof fn undamaged_counts_as_scratched(album: [u8], table: [u8]) {
  require table.size == table_size, decoding.starts(bytes_for(table), album)
  claim is_scratched(album, table, 0)

  prove every n in 0..1024 { is_close(album, table, n) } by {
    prove frame_at(album, n) == frame_at(bytes_for(table), n)
  }
}

proof fn no_frame_is_close_to_both(album: [u8], a: [u8], b: [u8], end: Int) {
  require 0 <= end <= 1024, sha256.sha256_of(a) != sha256.sha256_of(b)
  claim far_count(album, a, end) + far_count(album, b, end) >= end
  decreases end

  if end > 0 {
    no_frame_is_close_to_both(album, a, b, end - 1)
    close_frame_is_repaired(album, a, end - 1)
    close_frame_is_repaired(album, b, end - 1)
  }
}

spec fn distance_to_all(word: [u8], first: [u8], second: [u8], third: [u8]) -> Int {
  code.error_count(first, word, 0)
    + code.error_count(second, word, 0)
    + code.error_count(third, word, 0)
}

spec fn is_near(word: [u8], first: [u8], second: [u8], third: [u8]) -> Bool {
  word.size == 64 and is_codeword(word) and distance_to_all(word, first, second, third) <= 13
}

proof fn dusty_piece_is_near(album: [u8], table: [u8], piece: Int) {
  require is_dusty(album, table), 0 <= piece < 341
  claim is_near(
    word_of(table, piece),
    flipped(frame_at(album, piece)),
    flipped(frame_at(album, piece + 341)),
    flipped(frame_at(album, piece + 682)),
  )

  flipping_keeps_wrong_bytes(album, table, piece)
  flipping_keeps_wrong_bytes(album, table, piece + 341)
  flipping_keeps_wrong_bytes(album, table, piece + 682)
}

// One of the three copies has at most four of the 13 wrong bytes.
proof fn near_word_is_a_repair(word: [u8], first: [u8], second: [u8], third: [u8]) {
  require is_near(word, first, second, third), first.size == 64, second.size == 64, third.size == 64
  claim is_repair_of(word, first) or is_repair_of(word, second) or is_repair_of(word, third)

  if code.error_count(first, word, 0) <= 4 { code.only_one_repair(first, word, 0, 4) }
  if code.error_count(second, word, 0) <= 4 { code.only_one_repair(second, word, 0, 4) }
  if code.error_count(third, word, 0) <= 4 { code.only_one_repair(third, word, 0, 4) }
}

spec fn is_repair_of(word: [u8], frame: [u8]) -> Bool {
  code.is_repairable(frame, 0, 4) and code.repaired(frame, 0, 4) == word
}

// Two sound words are nine bytes apart, so their distances to three frames add up to 27 or more.
proof fn only_one_word_is_near(a: [u8], b: [u8], first: [u8], second: [u8], third: [u8]) {
  claim if is_near(a, first, second, third) and is_near(b, first, second, third) { a == b }

  nine_bytes_apart(a, b, first)
  nine_bytes_apart(a, b, second)
  nine_bytes_apart(a, b, third)
}

proof fn nine_bytes_apart(a: [u8], b: [u8], frame: [u8]) {
  spec are_sound = a.size == 64 and b.size == 64 and is_codeword(a) and is_codeword(b)
  spec total = code.error_count(frame, a, 0) + code.error_count(frame, b, 0)
  claim if are_sound and total <= 8 { a == b }

  if are_sound and total <= 8 {
    code.sound_words_are_far_apart(a, b, code.differences(frame, a) | code.differences(frame, b))
  }
}

proof fn sound_frame_is_far(disc: [u8], table: [u8], n: Int) {
  require 0 <= n < 1024, is_codeword(frame_at(disc, n))
  claim not is_close(disc, table, n)

  (frame, found) = (frame_at(disc, n), flipped(frame_at(disc, n)))
  bit_sets.same_members(code.differences(found, frame), 0xf000_0000_0000_0000)
  code.only_one_repair(found, frame, 0, 4)
  close_frame_is_repaired(disc, table, n)
  code.repair_is_within_limit(found, 0, 3)
  if code.is_repairable(found, 0, 3) { code.repair_stands(found, 0, 3, 4) }
  if is_codeword(found) { code.sound_word_is_kept(found, 0, 4) }
}

pub proof fn sound_frames_are_far(disc: [u8], table: [u8], end: Int) {
  require 0 <= end <= 1024, every n in 0..end { is_codeword(frame_at(disc, n)) }
  claim far_count(disc, table, end) == end
  decreases end

  if end > 0 {
    sound_frames_are_far(disc, table, end - 1)
    sound_frame_is_far(disc, table, end - 1)
  }
}
