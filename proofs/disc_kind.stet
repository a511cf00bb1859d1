// Why an undamaged plain disc never looks like an album, and why a scratched album still does.

part of disc_kind

proof fn sound_frames_pass(disc: [u8], end: Int) {
  require 0 <= end, every n in 0..end { is_codeword(frame_at(disc, n)) }
  claim passing_count(disc, :plain, end) == end
  decreases end

  if end > 0 {
    sound_frames_pass(disc, end - 1)
    sound_frame_is_nearly_sound(frame_at(disc, end - 1))
  }
}

proof fn sound_frame_is_nearly_sound(frame: [u8]) {
  require frame.size == 64
  claim if is_codeword(frame) { code.is_repairable(frame, 0, 3) }
}

pub proof fn sound_frames_are_not_outnumbered(disc: [u8]) {
  require every n in 0..min(disc.size / 64, 1024) { is_codeword(frame_at(disc, n)) }
  claim not has_more_lead_in_frames(disc)

  sound_frames_pass(disc, min(disc.size / 64, 1024))
}

proof fn recorded_frame_passes_once(table: [u8], n: Int) {
  require 0 <= n < 1024

  spec frame = frame_at(bytes_for(table), n)
  claim passes_as(:lead_in, frame) and not passes_as(:plain, frame)

  word = word_of(table, n)
  prove frame == flipped(word) and flipped(frame) == word
  sound_frame_is_nearly_sound(word)
  bit_sets.same_members(code.differences(frame, word), 0xf000_0000_0000_0000)
  code.only_one_repair(frame, word, 0, 4)
  code.repair_is_within_limit(frame, 0, 3)
  if code.is_repairable(frame, 0, 3) { code.repair_stands(frame, 0, 3, 4) }
}

// A scratch of 32,000 bytes touches up to 501 frames.
proof fn spared_frames_pass(album: [u8], table: [u8], start: Int, end: Int) {
  require is_spared_outside(album, table, start), 0 <= end <= 1024

  spec touched = (end - start.floor_div(64)).clamp(0, 501)
  claim passing_count(album, :lead_in, end) >= end - touched
  claim passing_count(album, :plain, end) <= touched

  decreases end

  if end > 0 {
    spared_frames_pass(album, table, start, end - 1)
    recorded_frame_passes_once(table, end - 1)
  }
}

pub proof fn most_frames_are_spared(album: [u8], table: [u8], start: Int) {
  require is_spared_outside(album, table, start)
  claim has_more_lead_in_frames(album)

  spared_frames_pass(album, table, start, 1024)
}
