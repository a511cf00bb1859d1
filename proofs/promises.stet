// Why playback.stet undoes recording.stet.

part of promises

// The outer word that a block was recorded as.
spec fn outer_word(samples: [i16], block: Int) -> [u8] {
  require samples.size <= max_samples

  code.with_parity(block_bytes(with_ending(samples), block))
}

// The outer decoder ends up with that word.
spec fn is_restored(disc: [u8], samples: [i16], block: Int) -> Bool {
  require samples.size <= max_samples

  (word, erasures) = (gathered(disc, block), erasures_of(disc, block))
  block_fate(word, erasures) != :failed
    and decoding.mended_block(word, erasures) == outer_word(samples, block)
}

proof fn right_bytes_make_the_sample(word: [u8], samples: [i16], block: Int, i: Int) {
  require samples.size <= max_samples, 0 <= i < 24
  require at(word, 2 * i) == outer_word(samples, block)[2 * i]
  require at(word, 2 * i + 1) == outer_word(samples, block)[2 * i + 1]

  spec sample = recording.sample_at(with_ending(samples), 24 * block + i)
  claim layout.sample_of(at(word, 2 * i), at(word, 2 * i + 1)) == sample
}

proof fn sample_is_restored(disc: [u8], samples: [i16], block: Int, i: Int) {
  require samples.size <= max_samples, 0 <= block, 0 <= i < 24, is_restored(disc, samples, block)

  spec sample = recording.sample_at(with_ending(samples), 24 * block + i)
  claim decoding.decoded_sample(disc, block, i) == some(sample)

  right_bytes_make_the_sample(outer_word(samples, block), samples, block, i)
}

proof fn end_mark_is_right_or_lost(signal: [i16?], samples: [i16]) {
  require samples.size <= max_samples, signal.size == with_ending(samples).size
  require every i in 0..signal.size {
    signal[i] is none or signal[i] == some(with_ending(samples)[i])
  }

  spec mark = samples.size.ceil_div(24)
  spec is_lost = any i in 0..24 { known_at(signal, 24 * mark + i) is none }
  claim end_mark_at(signal, mark) == if is_lost { none } else { some(samples.size) }

  layout.end_mark_is_read(samples.size)
  unfold end_mark_at(signal, mark)
  if not is_lost {
    prove playback.block_at(signal, mark) == layout.end_mark(samples.size)
  }
}

proof fn ending_is_undone(signal: [i16?], samples: [i16]) {
  require samples.size <= max_samples, signal.size == with_ending(samples).size
  require every i in 0..signal.size { signal[i] == some(with_ending(samples)[i]) }
  claim playback.recorded_length(signal) == some(samples.size)
  claim every i in 0..samples.size { playback.ended(signal)[i] == some(samples[i]) }

  end_mark_is_right_or_lost(signal, samples)
  prove playback.end_of(signal, signal.size / 24) == samples.size.ceil_div(24)
}

proof fn good_signal_is_played_as_it_is(signal: [i16?], samples: [i16]) {
  require signal.size == samples.size, every i in 0..signal.size { signal[i] == some(samples[i]) }
  claim sound(signal, 0, signal.size) == samples and not guesses(signal, 0, signal.size).has(true)
  claim playback.guess_count(signal, 0, signal.size) == 0
}

proof fn restored_disc_plays_exactly(disc: [u8], samples: [i16]) {
  require samples.size <= max_samples, disc.size == disc_of(samples).size
  require every block in 0..blocks_in(disc) { is_restored(disc, samples, block) }
  claim plays_exactly(disc, samples)

  prove every i in 0..decoded(disc).size { decoded(disc)[i] == some(with_ending(samples)[i]) } by {
    sample_is_restored(disc, samples, i / 24, i % 24)
  }

  ending_is_undone(decoded(disc), samples)
  good_signal_is_played_as_it_is(whole(disc), samples)
}

proof fn frame_is_recorded(samples: [i16], time: Int) {
  require samples.size <= max_samples, 0 <= time < disc_of(samples).size / 64
  claim frame_at(disc_of(samples), time) == recording.frame(with_ending(samples), time)
  claim is_codeword(frame_at(disc_of(samples), time))
}

// The inner decoder ends up with the frame that was recorded.
spec fn is_right(disc: [u8], samples: [i16], time: Int) -> Bool {
  require samples.size <= max_samples

  mended_frame(frame_at(disc, time)) == frame_at(disc_of(samples), time)
}

proof fn lane_is_right(disc: [u8], samples: [i16], block: Int, lane: Int) {
  require samples.size <= max_samples, 0 <= block < blocks_in(disc_of(samples)), 0 <= lane < 56
  require is_right(disc, samples, block + delay(lane))
  claim gathered(disc, block)[lane] == outer_word(samples, block)[lane]

  // The player gathers a lane from the very frame that the recorder delayed it to.
  frame_is_recorded(samples, block + delay(lane))
  prove recording.frame(with_ending(samples), block + delay(lane))[lane]
    == recording.lane_bytes(with_ending(samples), block + delay(lane))[lane]
}

proof fn right_frames_give_a_sound_word(disc: [u8], samples: [i16], block: Int) {
  require samples.size <= max_samples, 0 <= block < blocks_in(disc_of(samples))
  require every time in block..block + spread + 1 { is_right(disc, samples, time) }
  claim is_codeword(gathered(disc, block)) and is_restored(disc, samples, block)

  prove every lane in 0..56 {
    gathered(disc, block)[lane] == outer_word(samples, block)[lane]
  } by {
    lane_is_right(disc, samples, block, lane)
  }

  code.sound_word_is_kept(gathered(disc, block), 0, 3)
}

proof fn sound_words_are_not_counted(disc: [u8], stage: decoding.Stage, fate: Fate, frames: Int) {
  require fate != :sound, every time in 0..frames { decoding.fate_at(disc, stage, time) == :sound }
  claim decoding.fate_count(disc, stage, fate, frames) == 0
  decreases frames

  if frames > 0 { sound_words_are_not_counted(disc, stage, fate, frames - 1) }
}

proof fn clean_disc_plays_exactly(samples: [i16]) {
  require samples.size <= max_samples

  spec disc = disc_of(samples)
  spec frames = disc.size / 64
  claim plays_exactly(disc, samples)
  claim decoding.fate_count(disc, :inner, :repaired, frames) == 0
    and decoding.fate_count(disc, :inner, :failed, frames) == 0
  claim decoding.fate_count(disc, :outer, :repaired, frames) == 0
    and decoding.fate_count(disc, :outer, :failed, frames) == 0

  prove every time in 0..frames {
    is_codeword(frame_at(disc, time)) and is_right(disc, samples, time)
  } by {
    frame_is_recorded(samples, time)
    code.sound_word_is_kept(frame_at(disc, time), 0, 4)
  }

  prove every block in 0..frames - spread {
    is_codeword(gathered(disc, block)) and is_restored(disc, samples, block)
  } by {
    right_frames_give_a_sound_word(disc, samples, block)
  }

  restored_disc_plays_exactly(disc, samples)

  // Every frame and block is sound, so each of the four counts is zero.
  sound_words_are_not_counted(disc, :inner, :repaired, frames)
  sound_words_are_not_counted(disc, :inner, :failed, frames)
  sound_words_are_not_counted(disc, :outer, :repaired, frames)
  sound_words_are_not_counted(disc, :outer, :failed, frames)
}

// The lanes of a block that lie in the frames from `first` on, for this many steps of four frames.
spec fn lanes_within(block: Int, first: Int, steps: Int) -> u64 {
  opaque

  claim every lane in 0..64 {
    has_bit(result, lane) == (lane < 56 and first <= block + delay(lane) < first + 4 * steps)
  }

  set_where(lane => lane < 56 and first <= block + delay(lane) < first + 4 * steps)
}

proof fn a_step_has_one_lane(block: Int, first: Int, steps: Int) {
  require steps >= 0
  claim lanes_within(block, first, steps).count_ones() <= steps
  decreases steps

  set = lanes_within(block, first, steps)
  if steps == 0 { return }
  lane = layout.lane_with((first + 4 * steps - 1 - block).floor_div(4).clamp(0, 55))
  layout.each_lane_has_its_own_delay()
  a_step_has_one_lane(block, first, steps - 1)
  bit_sets.subset_is_smaller(bit_sets.without(set, lane), lanes_within(block, first, steps - 1))
}

spec fn is_untouched_outside(disc: [u8], samples: [i16], first: Int, steps: Int) -> Bool {
  require samples.size <= max_samples

  every time in 0..disc.size / 64 {
    first <= time < first + 4 * steps
      or is_codeword(frame_at(disc, time)) and is_right(disc, samples, time)
  }
}

proof fn other_frames_are_untouched(disc: [u8], samples: [i16], start: Int, size: Int, steps: Int) {
  require is_scratched(disc, samples, start, size), size + 63 <= 256 * steps

  spec first = start.floor_div(64)
  claim is_untouched_outside(disc, samples, first, steps)

  prove every time in 0..disc.size / 64 {
    first <= time < first + 4 * steps
      or is_codeword(frame_at(disc, time)) and is_right(disc, samples, time)
  } by {
    frame_is_recorded(samples, time)
    code.sound_word_is_kept(frame_at(disc, time), 0, 4)
  }
}

proof fn few_lanes_are_restored(disc: [u8], samples: [i16], block: Int, first: Int, steps: Int) {
  require samples.size <= max_samples,
    disc.size == disc_of(samples).size,
    0 <= block < blocks_in(disc)
  require is_untouched_outside(disc, samples, first, steps)
  require steps == 4 or steps == 8 and is_never_fooled(disc, samples)
  claim is_restored(disc, samples, block)

  (word, erasures) = (gathered(disc, block), erasures_of(disc, block))
  (original, touched) = (outer_word(samples, block), lanes_within(block, first, steps))
  errors = code.differences(word, original) & ~erasures

  prove every lane in 0..56 {
    if is_right(disc, samples, block + delay(lane)) { word[lane] == original[lane] }
  } by {
    if is_right(disc, samples, block + delay(lane)) { lane_is_right(disc, samples, block, lane) }
  }

  a_step_has_one_lane(block, first, steps)
  bit_sets.subset_is_smaller(erasures | code.differences(word, original), touched)
  if steps == 8 { bit_sets.same_members(errors, 0) }
  code.only_one_repair(word, original, erasures, 4)
}

proof fn trusted_lanes_are_right(disc: [u8], samples: [i16], block: Int) {
  require samples.size <= max_samples, disc.size == disc_of(samples).size
  require 0 <= block < blocks_in(disc), is_never_fooled(disc, samples)
  claim every lane in 0..56 {
    has_bit(erasures_of(disc, block), lane)
      or gathered(disc, block)[lane] == outer_word(samples, block)[lane]
  } by {
    if is_right(disc, samples, block + delay(lane)) { lane_is_right(disc, samples, block, lane) }
  }
}

proof fn few_erasures_are_filled(disc: [u8], samples: [i16], block: Int) {
  require samples.size <= max_samples, disc.size == disc_of(samples).size
  require 0 <= block < blocks_in(disc), is_never_fooled(disc, samples)
  require erasures_of(disc, block).count_ones() <= 8
  claim is_restored(disc, samples, block)

  (word, erasures) = (gathered(disc, block), erasures_of(disc, block))
  trusted_lanes_are_right(disc, samples, block)
  bit_sets.same_members(code.differences(word, outer_word(samples, block)) & ~erasures, 0)
  code.only_one_repair(word, outer_word(samples, block), erasures, 4)
}

proof fn sample_is_right_or_suspect(disc: [u8], samples: [i16], block: Int, i: Int) {
  require samples.size <= max_samples, disc.size == disc_of(samples).size
  require 0 <= block < blocks_in(disc), 0 <= i < 24
  require is_never_fooled(disc, samples), is_outer_never_fooled(disc, samples)

  spec sample = recording.sample_at(with_ending(samples), 24 * block + i)
  claim decoding.decoded_sample(disc, block, i) is none
    or decoding.decoded_sample(disc, block, i) == some(sample)

  (word, erasures) = (gathered(disc, block), erasures_of(disc, block))
  if erasures.count_ones() <= 8 { few_erasures_are_filled(disc, samples, block) }
  if is_restored(disc, samples, block) {
    sample_is_restored(disc, samples, block, i)
  } else if not decoding.is_suspect(word, erasures, i) {
    // A block that fails is left as it was, and both of this sample's bytes were trusted.
    prove block_fate(word, erasures) == :failed
    code.repair_is_within_limit(word, 0, 3)
    trusted_lanes_are_right(disc, samples, block)
    right_bytes_make_the_sample(word, samples, block, i)
  }
}

proof fn ending_adds_only_guesses(signal: [i16?], samples: [i16]) {
  require samples.size <= max_samples, signal.size == with_ending(samples).size
  require every i in 0..signal.size {
    signal[i] is none or signal[i] == some(with_ending(samples)[i])
  }

  spec ended = playback.ended(signal)
  spec mark = samples.size.ceil_div(24)
  claim ended.size < samples.size + 24
  claim samples.size <= ended.size
    or end_mark_at(signal, mark) is none
      and not playback.has_no_end_mark(signal, mark - 63, mark)
      and imitates_an_end_mark(samples)
  claim every i in 0..ended.size {
    ended[i] is none or i < samples.size and ended[i] == some(samples[i])
  }

  end_mark_is_right_or_lost(signal, samples)
  end = playback.end_of(signal, signal.size / 24)
  if end < mark {
    unfold end_mark_at(signal, end)
    prove playback.block_at(signal, end) == with_ending(samples)[24 * end..24 * end + 24]
    prove is_imitation(samples, end)
    return
  }

  // If it's lost, the padding is marked, since each of its samples is zero or bad.
  prove every i in samples.size..signal.size - 24 { playback.could_be_padding(signal, i) }
}

// The first four bytes and the ninth are five that an end mark never has as zeros.
spec fn tag_lanes() -> u64 { 0b1_0000_1111 }

proof fn end_mark_is_not_silent(word: [u8], block: [i16]) {
  require block.size == 24, layout.read_end_mark(block) is not none
  require every i in 0..24 {
    block[i] == layout.sample_of(at(word, 2 * i), at(word, 2 * i + 1))
  }

  claim at(word, 0) != 0 and at(word, 1) != 0 and at(word, 2) != 0 and at(word, 3) != 0
  claim at(word, 8) != 0
}

// A lane of the run-out that's still on the disc is trusted, and is zero.
proof fn run_out_lane_is_silent(samples: [i16], stored: [u8], block: Int, lane: Int) {
  require samples.size <= max_samples, decoding.starts(disc_of(samples), stored), 0 <= lane < 48
  require samples.size.ceil_div(24) < block, block + delay(lane) < disc_of(samples).size / 64
  claim gathered(stored, block)[lane] == 0 and not has_bit(erasures_of(stored, block), lane)

  time = block + delay(lane)
  decoding.frames_stand(disc_of(samples), stored)
  frame_is_recorded(samples, time)
  prove frame_at(stored, time) == recording.frame(with_ending(samples), time)
  code.sound_word_is_kept(frame_at(stored, time), 0, 4)
  prove frame_at(stored, time)[lane] == recording.lane_bytes(with_ending(samples), time)[lane]
  prove block_bytes(with_ending(samples), block)[lane] == 0
}

// The outer decoder changes at most four bytes that weren't erased.
proof fn five_bytes_are_too_many(word: [u8], erasures: u64, places: u64) {
  require word.size == 56, places.count_ones() == 5
  require every p in 0..64 { not has_bit(places, p) or not has_bit(erasures, p) }
  claim any p in 0..64 {
    has_bit(places, p) and at(decoding.mended_block(word, erasures), p) == at(word, p)
  }

  mended = decoding.mended_block(word, erasures)
  if every p in 0..64 { not has_bit(places, p) or at(mended, p) != at(word, p) } {
    (filled, most) = if erasures.count_ones() > 8 { (u64(0), 3) } else { (erasures, 4) }
    code.repair_is_within_limit(word, filled, most)
    bit_sets.subset_is_smaller(places, code.differences(word, mended) & ~filled)
  }
}

// A block that's completed by extra bytes still has most of its bytes in the silent run-out.
proof fn run_out_block_is_no_end_mark(samples: [i16], stored: [u8], block: Int) {
  require samples.size <= max_samples, decoding.starts(disc_of(samples), stored)
  require samples.size.ceil_div(24) < block < samples.size.ceil_div(24) + 64
  claim end_mark_at(decoded(stored), block) is none

  signal = decoded(stored)
  if end_mark_at(signal, block) is none { return }
  (word, erasures) = (gathered(stored, block), erasures_of(stored, block))
  mended = decoding.mended_block(word, erasures)
  unfold end_mark_at(signal, block)
  prove every i in 0..24 {
    playback.block_at(signal, block)[i]
      == layout.sample_of(at(mended, 2 * i), at(mended, 2 * i + 1))
  } by {
    prove known_at(signal, 24 * block + i) == decoding.decoded_sample(stored, block, i)
    unfold decoding.decoded_sample(stored, block, i)
  }

  end_mark_is_not_silent(mended, playback.block_at(signal, block))
  prove every lane in 0..64 {
    not has_bit(tag_lanes(), lane)
      or at(word, lane) == 0 and at(mended, lane) != 0 and not has_bit(erasures, lane)
  } by {
    if has_bit(tag_lanes(), lane) {
      prove 0 <= lane < 4 or lane == 8
      prove delay(lane) <= 52 by { unfold delay(lane) }
      run_out_lane_is_silent(samples, stored, block, lane)
    }
  }

  five_bytes_are_too_many(word, erasures, tag_lanes())
}
