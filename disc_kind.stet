// Tells an album from a plain disc by its first frames, even if no contents can be read from them.

part proofs/disc_kind

import ./code { is_codeword }
import ./decoding { frame_at }
import ./layout { Frame, frame_size }
import ./lead_in { bytes_for, flipped, frames, inverted, word_of }
import ./proofs/bit_sets
import ./reed_solomon

// Of the disc's first 1,024 frames, or as many whole ones as it has, more pass as a lead-in's than
// as a plain disc's. Each may have three wrong bytes, so one can pass as both.
pub spec fn has_more_lead_in_frames(disc: [u8]) -> Bool {
  end = min(disc.size / 64, 1024)
  passing_count(disc, :lead_in, end) > passing_count(disc, :plain, end)
}

spec type FrameKind = lead_in | plain

spec fn passes_as(kind: FrameKind, frame: [u8]) -> Bool {
  code.is_repairable(if kind is :lead_in { flipped(frame) } else { frame }, 0, 3)
}

spec fn passing_count(disc: [u8], kind: FrameKind, end: Int) -> Int {
  opaque

  decreases end
  claim 0 <= result <= max(end, 0)

  if end <= 0 { return 0 }
  passing_count(disc, kind, end - 1) + Int(passes_as(kind, frame_at(disc, end - 1)))
}

// The album starts with the table's lead-in, apart from 32,000 bytes from `start` on, which may
// hold anything.
pub spec fn is_spared_outside(album: [u8], table: [u8], start: Int) -> Bool {
  album.size >= 65_536 and every i in 0..65_536 {
    start <= i < start + 32_000 or album[i] == bytes_for(table)[i]
  }
}

// Whether the disc's first frames look more like a lead-in's than like a plain disc's.
pub fn looks_like_album(disc: [u8]) -> Bool {
  claim result == has_more_lead_in_frames(disc)
  claim terminates

  var as_lead_in = 0, as_plain = 0
  for n in 0..min(disc.size / frame_size, frames) {
    // Each frame is tried both ways, so it may count on both sides.
    invariant as_lead_in == passing_count(disc, :lead_in, n)
    invariant as_plain == passing_count(disc, :plain, n)

    frame = disc.chunk(n, frame_size)
    prove frame == frame_at(disc, n)
    as_lead_in += Int(is_nearly_sound(inverted(frame)))
    as_plain += Int(is_nearly_sound(frame))
  }

  as_lead_in > as_plain
}

// Whether a frame is within three bytes of a sound word.
fn is_nearly_sound(frame: [u8]) -> Bool {
  require frame.size == frame_size
  claim result == code.is_repairable(frame, 0, 3)

  var word: Frame = [0; frame_size]
  word.copy_from(frame)
  reed_solomon.repair(edit word, max_errors: 3) is not :beyond_repair
}
