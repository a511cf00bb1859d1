// Why the vote finds the table after a scratch, and why no other table fits.

part of lead_in_reading

pub proof fn flipping_keeps_wrong_bytes(album: [u8], table: [u8], n: Int) {
  require 0 <= n < 1024
  claim wrong_bytes(album, table, n)
    == code.error_count(flipped(frame_at(album, n)), word_of(table, n), 0)

  (found, word) = (flipped(frame_at(album, n)), word_of(table, n))
  prove frame_at(bytes_for(table), n) == flipped(word)
  bit_sets.same_members(
    code.differences(found, word),
    code.differences(frame_at(album, n), flipped(word)),
  )
}

pub proof fn close_frame_is_repaired(album: [u8], table: [u8], n: Int) {
  require 0 <= n < 1024
  claim is_close(album, table, n) == (word_at(album, n) == word_of(table, n))

  (found, word) = (flipped(frame_at(album, n)), word_of(table, n))
  flipping_keeps_wrong_bytes(album, table, n)
  if is_close(album, table, n) { code.only_one_repair(found, word, 0, 3) }
  code.repair_is_within_limit(found, 0, 3)
  if found == word { code.sound_word_is_kept(found, 0, 3) }
}

proof fn scratch_takes_few_frames(album: [u8], table: [u8], start: Int, end: Int) {
  require is_scratched(album, table, start), end <= 1024
  claim far_count(album, table, end) <= (end - start.floor_div(64)).clamp(0, 314)
  decreases end

  if end > 0 { scratch_takes_few_frames(album, table, start, end - 1) }
}

// A scratch takes at most one of a piece's three copies.
proof fn piece_survives(album: [u8], table: [u8], start: Int, piece: Int) {
  require is_scratched(album, table, start), 0 <= piece < 341
  claim voted_word(album, piece) == word_of(table, piece)

  close_frame_is_repaired(album, table, piece)
  close_frame_is_repaired(album, table, piece + 341)
  close_frame_is_repaired(album, table, piece + 682)
}

pub proof fn table_survives(album: [u8], table: [u8], start: Int) {
  require is_scratched(album, table, start)
  claim fits(album, table) and voted_table(album) == table

  prove every i in 0..table_size { voted_table(album)[i] == table[i] } by {
    piece_survives(album, table, start, i / 24)
  }

  scratch_takes_few_frames(album, table, start, 1024)
}

pub proof fn undamaged_counts_as_scratched(album: [u8], table: [u8]) {
  require table.size == table_size, decoding.starts(bytes_for(table), album)
  claim is_scratched(album, table, 0)

  prove every n in 0..1024 { is_close(album, table, n) } by {
    prove frame_at(album, n) == frame_at(bytes_for(table), n)
  }
}

proof fn no_frame_is_close_to_both(album: [u8], a: [u8], b: [u8], end: Int) {
  require 0 <= end <= 1024, sha256.sha256_of(a) != sha256.sha256_of(b)
  claim far_count(album, a, end) + far_count(album, b, end) >= end
  decreases end

  if end > 0 {
    no_frame_is_close_to_both(album, a, b, end - 1)
    close_frame_is_repaired(album, a, end - 1)
    close_frame_is_repaired(album, b, end - 1)
  }
}

proof fn sound_frame_is_far(disc: [u8], table: [u8], n: Int) {
  require 0 <= n < 1024, is_codeword(frame_at(disc, n))
  claim not is_close(disc, table, n)

  (frame, found) = (frame_at(disc, n), flipped(frame_at(disc, n)))
  bit_sets.same_members(code.differences(found, frame), 0xf000_0000_0000_0000)
  code.only_one_repair(found, frame, 0, 4)
  close_frame_is_repaired(disc, table, n)
  code.repair_is_within_limit(found, 0, 3)
  if code.is_repairable(found, 0, 3) { code.repair_stands(found, 0, 3, 4) }
  if is_codeword(found) { code.sound_word_is_kept(found, 0, 4) }
}

pub proof fn sound_frames_are_far(disc: [u8], table: [u8], end: Int) {
  require 0 <= end <= 1024, every n in 0..end { is_codeword(frame_at(disc, n)) }
  claim far_count(disc, table, end) == end
  decreases end

  if end > 0 {
    sound_frames_are_far(disc, table, end - 1)
    sound_frame_is_far(disc, table, end - 1)
  }
}
