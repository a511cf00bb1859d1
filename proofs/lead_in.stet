// What's read from any lead-in, and why that's the right table after a scratch.

part of lead_in

spec fn flipped(frame: [u8]) -> [u8] {
  opaque

  claim result.size == 64
  claim every p in 0..64 {
    result[p] == if p < 60 { at(frame, p) } else { ~at(frame, p) }
  }

  bytes_by(64, p => if p < 60 { at(frame, p) } else { ~at(frame, p) })
}

spec fn payload(table: [u8], piece: Int) -> [u8] {
  opaque

  claim result.size == 56
  claim every p in 0..56 {
    result[p]
      == if p < 24 { at(table, 24 * piece + p) } else { at(sha256.sha256_of(table), p - 24) }
  }

  bytes_by(56, p => if p < 24 {
    at(table, 24 * piece + p)
  } else {
    at(sha256.sha256_of(table), p - 24)
  })
}

spec fn word_of(table: [u8], n: Int) -> [u8] { code.with_parity(payload(table, n % 341)) }

spec fn word_at(album: [u8], n: Int) -> [u8] { code.repaired(flipped(frame_at(album, n)), 0, 3) }

spec fn winner(first: [u8], second: [u8], third: [u8]) -> [u8] {
  if is_codeword(first) and first == second { return first }
  if is_codeword(third) { third } else if is_codeword(first) { first } else { second }
}

spec fn voted_word(album: [u8], piece: Int) -> [u8] {
  opaque

  claim result.size == 64

  winner(word_at(album, piece), word_at(album, piece + 341), word_at(album, piece + 682))
}

pub spec fn voted_table(album: [u8]) -> [u8] {
  opaque

  claim result.size == table_size
  claim every i in 0..table_size { result[i] == voted_word(album, i / 24)[i % 24] }

  bytes_by(table_size, i => voted_word(album, i / 24)[i % 24])
}

pub spec fn has_table(album: [u8]) -> Bool {
  album.size >= 65_536 and far_count(album, voted_table(album), 1024) <= 314
}

proof fn close_frame_is_repaired(album: [u8], table: [u8], n: Int) {
  require 0 <= n < 1024
  claim is_close(album, table, n) == (word_at(album, n) == word_of(table, n))

  (found, word) = (flipped(frame_at(album, n)), word_of(table, n))
  prove frame_at(bytes_for(table), n) == flipped(word)
  bit_sets.same_members(
    code.differences(found, word),
    code.differences(frame_at(album, n), flipped(word)),
  )
  if is_close(album, table, n) { code.only_one_repair(found, word, 0, 3) }
  code.repair_is_within_limit(found, 0, 3)
  if found == word { code.sound_word_is_kept(found, 0, 3) }
}

proof fn scratch_takes_few_frames(album: [u8], table: [u8], start: Int, end: Int) {
  require is_scratched(album, table, start), end <= 1024
  claim far_count(album, table, end) <= (end - start.floor_div(64)).clamp(0, 314)
  decreases end

  if end > 0 { scratch_takes_few_frames(album, table, start, end - 1) }
}

// A scratch takes at most one of a piece's three copies.
proof fn piece_survives(album: [u8], table: [u8], start: Int, piece: Int) {
  require is_scratched(album, table, start), 0 <= piece < 341
  claim voted_word(album, piece) == word_of(table, piece)

  close_frame_is_repaired(album, table, piece)
  close_frame_is_repaired(album, table, piece + 341)
  close_frame_is_repaired(album, table, piece + 682)
}

pub proof fn table_survives(album: [u8], table: [u8], start: Int) {
  require is_scratched(album, table, start)
  claim has_table(album) and voted_table(album) == table

  prove every i in 0..table_size { voted_table(album)[i] == table[i] } by {
    piece_survives(album, table, start, i / 24)
  }

  scratch_takes_few_frames(album, table, start, 1024)
}

pub proof fn no_scratch(album: [u8], table: [u8]) {
  require table.size == table_size, decoding.starts(bytes_for(table), album)
  claim is_scratched(album, table, 0)

  prove every n in 0..1024 { is_close(album, table, n) } by {
    prove frame_at(album, n) == frame_at(bytes_for(table), n)
  }
}

proof fn sound_frame_is_far(disc: [u8], table: [u8], n: Int) {
  require 0 <= n < 1024, is_codeword(frame_at(disc, n))
  claim not is_close(disc, table, n)

  (frame, found) = (frame_at(disc, n), flipped(frame_at(disc, n)))
  bit_sets.same_members(code.differences(found, frame), 0xf000_0000_0000_0000)
  code.only_one_repair(found, frame, 0, 4)
  close_frame_is_repaired(disc, table, n)
  code.repair_is_within_limit(found, 0, 3)
  if code.is_repairable(found, 0, 3) { code.repair_stands(found, 0, 3, 4) }
  if is_codeword(found) { code.sound_word_is_kept(found, 0, 4) }
}

pub proof fn sound_frames_are_far(disc: [u8], table: [u8], end: Int) {
  require 0 <= end <= 1024, every n in 0..end { is_codeword(frame_at(disc, n)) }
  claim far_count(disc, table, end) == end
  decreases end

  if end > 0 {
    sound_frames_are_far(disc, table, end - 1)
    sound_frame_is_far(disc, table, end - 1)
  }
}
