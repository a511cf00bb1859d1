// Ties the decoder's delay lines and batches to the words that decoding.stet describes.

part of decoder

spec fn Counts.adds_frames(self, before: Counts, repaired: Int, distrusted: Int) -> Bool {
  @frames == before.frames
    and @frames_repaired == before.frames_repaired + repaired
    and @frames_distrusted == before.frames_distrusted + distrusted
    and @blocks_repaired == before.blocks_repaired
    and @blocks_failed == before.blocks_failed
}

spec fn Counts.adds_blocks(self, before: Counts, repaired: Int, failed: Int) -> Bool {
  @frames == before.frames
    and @frames_repaired == before.frames_repaired
    and @frames_distrusted == before.frames_distrusted
    and @blocks_repaired == before.blocks_repaired + repaired
    and @blocks_failed == before.blocks_failed + failed
}

// The lines hold what they should before the frame at this time, and then `more` frames.
spec fn holds_bytes(lines: Deinterleaver, disc: [u8], time: Int, more: Int) -> Bool {
  every lane in 0..lanes {
    every i in 0..wait(lane) + more {
      frame = time - wait(lane) + i
      frame < 0 or lines.held(lane, i) == at(mended_frame(frame_at(disc, frame)), lane)
    }
  }
}

spec fn is_distrusted(disc: [u8], time: Int) -> Bool { frame_fate(frame_at(disc, time)) is :failed }

spec fn holds_frames(lines: Deinterleaver, disc: [u8], time: Int) -> Bool {
  holds_bytes(lines, disc, time, 0) and every n in 0..256 {
    time - 256 + n < 0 or lines.was_distrusted(n) == is_distrusted(disc, time - 256 + n)
  }
}

spec fn holds_history(history: History, disc: [u8], time: Int, count: Int) -> Bool {
  every n in 0..256 + count {
    time - 256 + n < 0 or history.has(n) == is_distrusted(disc, time - 256 + n)
  }
}

pub proof fn reading_goes_on(decoder: Decoder, disc: [u8], longer: [u8]) {
  require decoder.is_reading(disc),
    decoding.starts(disc, longer),
    decoder.counts.frames <= disc.size / 64
  claim decoder.is_reading(longer) and decoder.counts.are_for(longer)

  unfold decoder.is_reading(disc)
  unfold decoder.is_reading(longer)

  // Later bytes change neither the frames so far, nor any of the four counts.
  decoding.frames_stand(disc, longer)
  decoding.count_stands(disc, longer, :inner, :repaired, decoder.counts.frames)
  decoding.count_stands(disc, longer, :inner, :failed, decoder.counts.frames)
  decoding.count_stands(disc, longer, :outer, :repaired, decoder.counts.frames)
  decoding.count_stands(disc, longer, :outer, :failed, decoder.counts.frames)
}

proof fn one_more_fate(disc: [u8], time: Int) {
  require time >= 0
  claim every stage: decoding.Stage {
    every fate: Fate {
      fate_count(disc, stage, fate, time + 1)
        == fate_count(disc, stage, fate, time) + Int(decoding.fate_at(disc, stage, time) == fate)
    }
  }
}

proof fn no_blocks_yet(disc: [u8], time: Int, count: Int) {
  require time >= 0, 0 <= count <= 64, time + count <= spread
  claim fate_count(disc, :outer, :repaired, time + count)
    == fate_count(disc, :outer, :repaired, time)
  claim fate_count(disc, :outer, :failed, time + count) == fate_count(disc, :outer, :failed, time)

  // Each count grows by the size of an empty set.
  decoding.fates_add(disc, :outer, :repaired, time, count, 0)
  decoding.fates_add(disc, :outer, :failed, time, count, 0)
}

pub proof fn early_blocks_are_bad(disc: [u8]) {
  claim every i in 0..24 { is_marked(all_bad, i) }
  claim every block in -256..0 {
    every i in 0..24 { decoding.decoded_sample(disc, block, i) is none }
  }
}

spec fn marks_suspects(is_bad: Marks, word: [u8], erasures: u64) -> Bool {
  every i in 0..24 {
    is_marked(is_bad, i) == decoding.is_suspect(word, erasures, i)
  }
}

spec fn has_samples(samples: [i16], start: Int, word: [u8]) -> Bool {
  0 <= start <= samples.size - 24 and every i in 0..24 {
    samples[start + i] == layout.sample_of(at(word, 2 * i), at(word, 2 * i + 1))
  }
}

proof fn block_is_decoded(
  samples: [i16],
  start: Int,
  is_bad: Marks,
  word: [u8],
  erasures: u64,
  disc: [u8],
  block: Int,
) {
  require block >= 0,
    word == decoding.gathered(disc, block),
    erasures == decoding.erasures_of(disc, block)
  require has_samples(samples, start, mended_block(word, erasures)),
    marks_suspects(is_bad, word, erasures)
  claim is_block(samples, start, is_bad, disc, block)

  prove every i in 0..24 {
    decoding.decoded_sample(disc, block, i)
      == if is_marked(is_bad, i) { none } else { some(samples[start + i]) }
  }
}

spec fn are_damaged(rows: Batch, size: Int, syndromes: Syndromes, words: Columns) -> Bool {
  every k in 0..64 {
    (every j in 0..8 {
      syndromes[j][k] == code.syndrome(word_bytes(rows, k, 0, size), j)
    }) and not (has_bit(words, k) and code.is_codeword(word_bytes(rows, k, 0, size)))
  }
}

// Those of a batch's frames that meet this fate.
spec fn frames_with(bytes: [u8], frames: Columns, fate: Fate) -> Columns {
  opaque

  claim every k in 0..64 {
    has_bit(result, k) == (has_bit(frames, k) and frame_fate(frame_at(bytes, k)) == fate)
  }

  set_where(k => has_bit(frames, k) and frame_fate(frame_at(bytes, k)) == fate)
}

proof fn sound_frames_stand(bytes: [u8], frames: Columns, damaged: Columns) {
  require every k in 0..64 {
    has_bit(damaged, k) == (has_bit(frames, k) and not code.is_codeword(frame_at(bytes, k)))
  }

  claim frames_with(bytes, frames, :repaired) == frames_with(bytes, damaged, :repaired)
  claim frames_with(bytes, frames, :failed) == frames_with(bytes, damaged, :failed)
  claim if damaged == 0 {
    frames_with(bytes, frames, :repaired) == 0 and frames_with(bytes, frames, :failed) == 0
  }

  claim every k in 0..64 {
    if code.is_codeword(frame_at(bytes, k)) {
      mended_frame(frame_at(bytes, k)) == frame_at(bytes, k)
    }
  } by {
    code.sound_word_is_kept(frame_at(bytes, k), 0, 4)
  }

  // Only a damaged frame can be repaired or fail.
  bit_sets.same_members(
    frames_with(bytes, frames, :repaired),
    frames_with(bytes, damaged, :repaired),
  )
  bit_sets.same_members(frames_with(bytes, frames, :failed), frames_with(bytes, damaged, :failed))
  bit_sets.no_members(frames_with(bytes, frames, :repaired))
  bit_sets.no_members(frames_with(bytes, frames, :failed))
}

// What `decode_inner` does.
spec fn Decoder.has_taken_frames(
  self,
  before: Decoder,
  bytes: [u8],
  frames: Columns,
  distrusted: Columns,
) -> Bool {
  distrusted == frames_with(bytes, frames, :failed)
    and @counts.adds_frames(
      before.counts,
      frames_with(bytes, frames, :repaired).count_ones(),
      distrusted.count_ones(),
    )
    and @deinterleaver.has_same_rest(before.deinterleaver, :newest)
    and every lane in 0..lanes {
      every k in 0..64 {
        not has_bit(frames, k)
          or @deinterleaver.byte_at(:newest, lane, k) == at(mended_frame(frame_at(bytes, k)), lane)
      }
    }
}

proof fn frames_are_decoded(
  before: Decoder,
  after: Decoder,
  bytes: [u8],
  count: Count,
  frames: Columns,
  distrusted: Columns,
  disc: [u8],
) {
  spec time = before.counts.frames

  require bytes.size == batch.size, every i in 0..64 * count { bytes[i] == at(disc, 64 * time + i) }
  require every k in 0..64 { has_bit(frames, k) == (k < count) }
  require before.is_reading(disc), after.has_taken_frames(before, bytes, frames, distrusted)

  claim holds_bytes(after.deinterleaver, disc, time, count)
  claim holds_history(after.deinterleaver.history(distrusted), disc, time, count)
  claim after.counts.frames_repaired == fate_count(disc, :inner, :repaired, time + count)
  claim after.counts.frames_distrusted == fate_count(disc, :inner, :failed, time + count)

  unfold before.is_reading(disc)
  prove every k in 0..count { frame_at(bytes, k) == frame_at(disc, time + k) }
  decoding.fates_add(disc, :inner, :repaired, time, count, frames_with(bytes, frames, :repaired))
  decoding.fates_add(disc, :inner, :failed, time, count, distrusted)

  // The newest bytes of each lane are those of the mended frames.
  prove every lane in 0..lanes {
    every i in wait(lane)..wait(lane) + count {
      after.deinterleaver.held(lane, i)
        == at(mended_frame(frame_at(disc, time - wait(lane) + i)), lane)
    }
  } by {
    k = i - wait(lane)
    prove after.deinterleaver.byte_at(:newest, lane, k)
      == at(mended_frame(frame_at(bytes, k)), lane)
  }
}

// A batch's outer words and their erasures, before the outer decoder has seen them.
spec data Words { before: Decoder, history: History }

spec fn Decoder.words(self, distrusted: Columns) -> Words {
  Words { before: self, history: @deinterleaver.history(distrusted) }
}

spec fn Words.word(self, k: Int) -> [u8] {
  opaque

  claim result.size == lanes
    and every lane in 0..lanes { result[lane] == @before.deinterleaver.held(lane, k) }

  range_list(0, lanes).map(lane => @before.deinterleaver.held(lane, k))
}

spec fn erased_lanes(history: History, k: Int) -> u64 {
  opaque

  claim every lane in 0..64 {
    has_bit(result, lane) == (lane < lanes and history.has(256 - wait(lane) + k))
  }

  set_where(lane => lane < lanes and history.has(256 - wait(lane) + k))
}

spec fn Words.erasures(self, k: Int) -> u64 { erased_lanes(@history, k) }

spec fn Words.fate(self, k: Int) -> Fate { block_fate(@word(k), @erasures(k)) }

spec fn Words.mended(self, k: Int) -> [u8] { mended_block(@word(k), @erasures(k)) }

spec fn Words.with_fate(self, blocks: Columns, fate: Fate) -> Columns {
  opaque

  claim every k in 0..64 {
    has_bit(result, k) == (has_bit(blocks, k) and @fate(k) == fate)
  }

  set_where(k => has_bit(blocks, k) and @fate(k) == fate)
}

spec fn Decoder.has_counted(self, words: Words, blocks: Columns) -> Bool {
  @counts.adds_blocks(
    words.before.counts,
    words.with_fate(blocks, :repaired).count_ones(),
    words.with_fate(blocks, :failed).count_ones(),
  )
}

// These blocks have been through the outer decoder, and all else is as it was.
spec fn Decoder.has_mended(self, words: Words, blocks: Columns, marks: [Marks]) -> Bool {
  opaque

  marks.size == 64
    and @has_counted(words, blocks)
    and @deinterleaver.distrust == words.before.deinterleaver.distrust
    and (every lane in 0..lanes {
      every i in 0..wait(lane) + 64 {
        @deinterleaver.held(lane, i)
          == if has_bit(blocks, i) {
            at(words.mended(i), lane)
          } else {
            words.before.deinterleaver.held(lane, i)
          }
      }
    })
    and every k in 0..64 {
      every i in 0..24 {
        is_marked(marks[k], i)
          == (has_bit(blocks, k) and decoding.is_suspect(words.word(k), words.erasures(k), i))
      }
    }
}

proof fn nothing_is_mended(decoder: Decoder, words: Words, marks: [Marks]) {
  require identical(words.before, decoder),
    marks.size == 64,
    every k in 0..64 { marks[k] == all_good }
  claim decoder.has_mended(words, 0, marks)

  bit_sets.no_members(words.with_fate(0, :repaired))
  bit_sets.no_members(words.with_fate(0, :failed))
}

proof fn one_more_block(words: Words, done: Columns, k: Int, fate: Fate) {
  require 0 <= k < 64, not has_bit(done, k)

  spec more = words.with_fate(done | (u64(1) <<% k), fate)
  claim more.count_ones() == words.with_fate(done, fate).count_ones() + Int(words.fate(k) == fate)

  bit_sets.same_members(bit_sets.without(more, k), words.with_fate(done, fate))
}

spec fn is_erased(erasures: Suspects, blocks: Columns, k: Int, i: Int) -> Bool {
  require 0 <= i < 24

  has_bit(blocks, k) and (has_bit(erasures[2 * i], k) or has_bit(erasures[2 * i + 1], k))
}

// The batch was given each damaged word, with the limit that suits its erasures.
spec fn Words.is_job(self, job: Job, k: Int) -> Bool {
  job.max_errors == 3
    and job.word(k) == @word(k)
    and suspects_of(job.erasures, k) == @erasures(k)
    and (not has_bit(job.erased, k)
      or @erasures(k).count_ones() <= 8 and not code.is_codeword(@word(k)))
    and (not has_bit(job.searched, k)
      or @erasures(k).count_ones() > 8 and not code.is_codeword(@word(k)))
}

proof fn job_decides_fate(words: Words, job: Job, k: Int) {
  require words.is_job(job, k), has_bit(job.erased, k) or has_bit(job.searched, k)
  claim if job.is_repairable(k) {
    words.fate(k) == :repaired and words.mended(k) == job.repaired(k)
  }

  claim if has_bit(job.searched, k) and not job.is_repairable(k) {
    words.fate(k) == :failed and words.mended(k) == words.word(k)
  }

  code.repair_is_within_limit(words.word(k), 0, 3)
  if has_bit(job.erased, k) and job.is_repairable(k) {
    code.repair_stands(words.word(k), words.erasures(k), 0, 4)
  }
}

proof fn batch_is_mended(
  decoder: Decoder,
  words: Words,
  job: Job,
  repaired: Columns,
  failed: Columns,
  marks: [Marks],
) {
  require job.size == lanes, marks.size == 64, every k in 0..64 { words.is_job(job, k) }
  require every k in 0..64 {
    has_bit(repaired, k) == (has_bit(job.erased | job.searched, k) and job.is_repairable(k))
  }

  require failed == job.searched & ~repaired, job.is_done(decoder.deinterleaver, :oldest, repaired)
  require decoder.deinterleaver.has_same_rest(words.before.deinterleaver, :oldest)
  require decoder.counts.adds_blocks(
    words.before.counts,
    repaired.count_ones(),
    failed.count_ones(),
  )
  require every k in 0..64 {
    every i in 0..24 {
      is_marked(marks[k], i) == is_erased(job.erasures, failed, k, i)
    }
  }

  claim decoder.has_mended(words, repaired | failed, marks)

  done = repaired | failed
  prove every k in 0..64 {
    (not has_bit(repaired, k) or words.fate(k) == :repaired and words.mended(k) == job.repaired(k))
      and (not has_bit(failed, k) or words.fate(k) == :failed and words.mended(k) == words.word(k))
  } by {
    if has_bit(done, k) { job_decides_fate(words, job, k) }
  }

  bit_sets.same_members(words.with_fate(done, :repaired), repaired)
  bit_sets.same_members(words.with_fate(done, :failed), failed)
  prove every lane in 0..lanes {
    every k in 0..64 {
      decoder.deinterleaver.held(lane, k)
        == if has_bit(done, k) {
          at(words.mended(k), lane)
        } else {
          words.before.deinterleaver.held(lane, k)
        }
    }
  } by {
    prove job.rows[lane][k] == job.word(k)[lane] == words.word(k)[lane]
    prove decoder.deinterleaver.byte_at(:oldest, lane, k) == decoder.deinterleaver.held(lane, k)
  }

  prove every k in 0..64 {
    every i in 0..24 {
      is_marked(marks[k], i)
        == (has_bit(done, k) and decoding.is_suspect(words.word(k), words.erasures(k), i))
    }
  } by {
    prove words.is_job(job, k)
  }
}

// What `decode_outer` does.
spec fn Decoder.has_given_blocks(
  self,
  before: Decoder,
  blocks: Columns,
  distrusted: Columns,
  samples: [i16],
  marks: [Marks],
) -> Bool {
  opaque

  words = before.words(distrusted)
  marks.size == 64
    and @has_counted(words, blocks)
    and @deinterleaver.distrust == before.deinterleaver.distrust
    and (every lane in 0..lanes {
      every i in 0..wait(lane) + 64 {
        has_bit(blocks, i) or @deinterleaver.held(lane, i) == before.deinterleaver.held(lane, i)
      }
    })
    and every k in 0..64 {
      not has_bit(blocks, k)
        or has_samples(samples, 24 * k, words.mended(k))
          and marks_suspects(marks[k], words.word(k), words.erasures(k))
    }
}

proof fn blocks_are_given(
  before: Decoder,
  after: Decoder,
  blocks: Columns,
  damaged: Columns,
  distrusted: Columns,
  samples: [i16],
  marks: [Marks],
) {
  spec words = before.words(distrusted)

  require samples.size == batch.sample_count, after.has_mended(words, damaged, marks)
  require every k in 0..64 {
    has_bit(damaged, k) == (has_bit(blocks, k) and not code.is_codeword(words.word(k)))
  }

  require every k in 0..64 {
    every i in 0..24 {
      samples[24 * k + i] == layout.sample_of(
        after.deinterleaver.held(2 * i, k),
        after.deinterleaver.held(2 * i + 1, k),
      )
    }
  }

  claim after.has_given_blocks(before, blocks, distrusted, samples, marks)

  bit_sets.same_members(words.with_fate(blocks, :repaired), words.with_fate(damaged, :repaired))
  bit_sets.same_members(words.with_fate(blocks, :failed), words.with_fate(damaged, :failed))
  prove every k in 0..64 {
    if has_bit(blocks, k) {
      every lane in 0..lanes {
        after.deinterleaver.held(lane, k) == at(words.mended(k), lane)
      }
    }
  } by {
    if not has_bit(damaged, k) {
      code.sound_word_is_kept(words.word(k), 0, 3)
      code.sound_word_is_kept(words.word(k), words.erasures(k), 4)
    }
  }

  unfold after.has_given_blocks(before, blocks, distrusted, samples, marks)
}

proof fn word_is_gathered(words: Words, count: Count, disc: [u8], k: Int) {
  spec time = words.before.counts.frames

  require 0 <= k < count, time + k >= spread
  require holds_bytes(words.before.deinterleaver, disc, time, count),
    holds_history(words.history, disc, time, count)

  claim words.word(k) == decoding.gathered(disc, time + k - spread)
  claim words.erasures(k) == decoding.erasures_of(disc, time + k - spread)

  bit_sets.same_members(words.erasures(k), decoding.erasures_of(disc, time + k - spread))
}

proof fn blocks_are_decoded(
  before: Decoder,
  after: Decoder,
  count: Count,
  blocks: Columns,
  distrusted: Columns,
  samples: [i16],
  marks: [Marks],
  disc: [u8],
) {
  spec time = before.counts.frames
  spec words = before.words(distrusted)

  require marks.size == 64, after.has_given_blocks(before, blocks, distrusted, samples, marks)
  require every k in 0..64 { has_bit(blocks, k) == (k < count and time + k >= spread) }
  require holds_bytes(before.deinterleaver, disc, time, count),
    holds_history(words.history, disc, time, count)

  claim every k in 0..count {
    time + k < spread or is_block(samples, 24 * k, marks[k], disc, time + k - spread)
  }

  claim after.counts.adds_blocks(
    before.counts,
    fate_count(disc, :outer, :repaired, time + count) - fate_count(disc, :outer, :repaired, time),
    fate_count(disc, :outer, :failed, time + count) - fate_count(disc, :outer, :failed, time),
  )

  claim after.deinterleaver.distrust == before.deinterleaver.distrust
  claim every lane in 0..lanes {
    every i in count..wait(lane) + count {
      after.deinterleaver.held(lane, i) == before.deinterleaver.held(lane, i)
    }
  }

  unfold after.has_given_blocks(before, blocks, distrusted, samples, marks)
  prove every k in 0..count {
    time + k < spread
      or is_block(samples, 24 * k, marks[k], disc, time + k - spread)
        and words.fate(k) == decoding.fate_at(disc, :outer, time + k)
  } by {
    word_is_gathered(words, count, disc, k)
  }

  decoding.fates_add(disc, :outer, :repaired, time, count, words.with_fate(blocks, :repaired))
  decoding.fates_add(disc, :outer, :failed, time, count, words.with_fate(blocks, :failed))
}
