// Why the nearest word to three dusty copies of a piece is the right one.

part of lead_in_reader

spec fn distance_to_all(word: [u8], first: [u8], second: [u8], third: [u8]) -> Int {
  code.error_count(first, word, 0)
    + code.error_count(second, word, 0)
    + code.error_count(third, word, 0)
}

spec fn is_near(word: [u8], first: [u8], second: [u8], third: [u8]) -> Bool {
  word.size == 64 and is_codeword(word) and distance_to_all(word, first, second, third) <= 13
}

proof fn dusty_piece_is_near(album: [u8], table: [u8], piece: Int) {
  require is_dusty(album, table), 0 <= piece < 341
  claim is_near(
    word_of(table, piece),
    flipped(frame_at(album, piece)),
    flipped(frame_at(album, piece + 341)),
    flipped(frame_at(album, piece + 682)),
  )

  lead_in_reading.flipping_keeps_wrong_bytes(album, table, piece)
  lead_in_reading.flipping_keeps_wrong_bytes(album, table, piece + 341)
  lead_in_reading.flipping_keeps_wrong_bytes(album, table, piece + 682)
}

// One of the three copies has at most four of the 13 wrong bytes.
proof fn near_word_is_a_repair(word: [u8], first: [u8], second: [u8], third: [u8]) {
  require is_near(word, first, second, third), first.size == 64, second.size == 64, third.size == 64
  claim is_repair_of(word, first) or is_repair_of(word, second) or is_repair_of(word, third)

  if code.error_count(first, word, 0) <= 4 { code.only_one_repair(first, word, 0, 4) }
  if code.error_count(second, word, 0) <= 4 { code.only_one_repair(second, word, 0, 4) }
  if code.error_count(third, word, 0) <= 4 { code.only_one_repair(third, word, 0, 4) }
}

spec fn is_repair_of(word: [u8], frame: [u8]) -> Bool {
  code.is_repairable(frame, 0, 4) and code.repaired(frame, 0, 4) == word
}

// Two sound words are nine bytes apart, so their distances to three frames add up to 27 or more.
proof fn only_one_word_is_near(a: [u8], b: [u8], first: [u8], second: [u8], third: [u8]) {
  claim if is_near(a, first, second, third) and is_near(b, first, second, third) { a == b }

  nine_bytes_apart(a, b, first)
  nine_bytes_apart(a, b, second)
  nine_bytes_apart(a, b, third)
}

proof fn nine_bytes_apart(a: [u8], b: [u8], frame: [u8]) {
  spec are_sound = a.size == 64 and b.size == 64 and is_codeword(a) and is_codeword(b)
  spec total = code.error_count(frame, a, 0) + code.error_count(frame, b, 0)
  claim if are_sound and total <= 8 { a == b }

  if are_sound and total <= 8 {
    code.sound_words_are_far_apart(a, b, code.differences(frame, a) | code.differences(frame, b))
  }
}
