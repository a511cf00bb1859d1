// Turns the bytes of a disc back into a stream of samples.

part proofs/player

import masks
import cpu/simd512
import ./batch { Count }
import ./conceal { Marks, all_bad, all_good, is_marked }
import ./decoder { Counts, Decoder, Disc, is_block, tally }
import ./layout { block_samples, frame_size }
import ./decoding
import ./playback { decoded, guess_count, guesses, known_at, ready, sound }
import ./proofs/bit_sets
import ./proofs/polynomials { at }

// Samples that have been played, alternately left and right, with a mark for each.
pub type Audio { pub readonly samples: List<i16>, pub readonly is_guessed: List<Bool> }
  claim @samples.size == @is_guessed.size

pub fn Audio.new() -> Audio { Audio { samples: [], is_guessed: [] } }

// Makes room for the next piece of a stream, in the same memory.
pub fn Audio.clear(edit self) {
  @samples.clear()
  @is_guessed.clear()
}

// The audio is what it was, and then this stretch of a track, with just its bad samples marked.
pub spec fn Audio.adds(self, before: Audio, track: [i16?], from: Int, to: Int) -> Bool {
  @samples == before.samples + sound(track, from, to)
    and @is_guessed == before.is_guessed + guesses(track, from, to)
}

pub data Report {
  counts: Counts,
  samples_guessed: Size,

  // False if the disc was cut short, its end mark was ruined, or more than 4,095 bytes came after
  // it. Then the length may be wrong.
  is_end_found: Bool,
}

// The report counts every repair, failure and guess on this disc.
pub spec fn Report.is_for(self, disc: [u8]) -> Bool {
  track = playback.whole(disc)
  @counts.frames == disc.size / frame_size
    and @counts.are_for(disc)
    and @samples_guessed == guess_count(track, 0, track.size)
    and @is_end_found == (playback.recorded_length(decoded(disc)) is not none)
}

// Whether the whole recording was played with no guesses, as far as the decoders can tell.
pub fn Report.is_intact(self) -> Bool { @is_end_found and @samples_guessed == 0 }

pub unique type Player {
  decoder: Decoder,

  // Between calls, this starts with the bytes of a frame that isn't whole yet.
  pending: [u8; batch.size] = [0; batch.size],
  held: Size = 0,
  window: Window = Window {},

  // All of the disc's bytes so far. Only proofs have this, so it takes no memory.
  pub readonly given: Disc = proof_only([]),
} where held < frame_size
  claim @given.size == frame_size * @decoder.counts.frames + @held
  claim every i in 0..@held { @pending[i] == at(@given, @given.size - @held + i) }
  claim @decoder.is_reading(@given)
  claim @window.is_at(decoded(@given), @decoder.counts.frames - 220)

pub fn Player.new() -> Player {
  claim result.given.size == 0

  Player { decoder: Decoder.new() }
}

// What the decoders have seen so far.
pub fn Player.counts(self) -> Counts {
  claim result.frames == @given.size / frame_size and result.are_for(@given)

  @decoder.counts
}

// Takes any number of the disc's bytes, and appends the samples that are ready.
pub fn Player.play(edit self, bytes: [u8], edit audio: Audio) {
  claim @given == old @given + bytes

  // Each call plays on from where the last one stopped, so each block comes once, and in order.
  claim audio.adds(old audio, decoded(@given), ready(old @given), ready(@given))
  claim terminates

  @given = proof_only(@given + bytes)
  proof decoder.reading_goes_on(@decoder, old @given, @given)
  proof window_stays_right(@window, old @given, @given)
  frames = (@held + bytes.size) / frame_size
  if frames == 0 {
    @pending[@held..@held + bytes.size].copy_from(bytes)
    @held += bytes.size
    return
  }

  // The first batch has the held bytes, and is as short as it takes for the others to be full.
  count = (frames - 1) % batch.width + 1
  added = count * frame_size - @held
  @pending[@held..@held + added].copy_from(bytes[..added])
  audio.reserve(frames * block_samples)
  @window.play(edit @decoder, @pending, count, edit audio, @given)

  rest = bytes[added..]
  for n in 0..rest.size / batch.size {
    invariant @decoder.is_reading(@given)
    invariant @decoder.counts.frames == old @decoder.counts.frames + count + 64 * n
    invariant @window.is_at(decoded(@given), block_count(@decoder))
    invariant audio.adds(
      old audio,
      decoded(@given),
      ready(old @given),
      played(block_count(@decoder)),
    )

    @window.play(edit @decoder, rest.chunk(n, batch.size), batch.width, edit audio, @given)
  }

  @held = rest.size % batch.size
  @pending[..@held].copy_from(rest[rest.size - @held..])
}

// Appends the last samples, and says how the whole disc went.
pub fn Player.finish(take self, edit audio: Audio) -> Report {
  spec track = playback.whole(old @given)
  claim audio.adds(old audio, track, ready(@given), track.size)
  claim result.is_for(@given)
  claim terminates

  counts = @counts()
  is_end_found = @window.finish(block_count(@decoder), edit audio, proof_only(decoded(@given)))
  Report { counts, samples_guessed: @window.samples_guessed, is_end_found }
}

// How many blocks have been decoded. It's negative while the delay lines are filling.
type BlockCount = Int where -layout.spread <= it <= Size.largest()

fn block_count(decoder: Decoder) -> BlockCount { decoder.counts.frames - layout.spread }

// Up to 4,095 bytes may follow a disc. That's 63 more blocks, so its end mark is among the last 64.
const searched = 64

// Any of those might be the end mark, and the block before that might end in padding. A block is
// smoothed from those on each side of it, so one more has to wait, and one that's been played is
// kept.
const waiting = searched + 2
const kept = waiting + 1
const window = kept + batch.width

// The latest blocks as the decoders left them, and then room for a batch of new ones. What lies
// before the recording counts as bad.
type Window {
  samples: [i16; window * block_samples] = [0; window * block_samples],
  marks: [Marks; window] = [all_bad; window],
  samples_guessed: Size = 0,
}

// All that the window moves along, which only proofs have.
type Track = ProofOnly<List<i16?>>

// Decodes the first `count` frames of a batch, and appends the samples that are then ready.
inline fn Window.play(
  edit self,
  edit decoder: Decoder,
  bytes: [u8],
  count: Count,
  edit audio: Audio,
  disc: Disc,
) {
  require bytes.size == batch.size
  spec time = old decoder.counts.frames
  proved require decoder.is_reading(disc)
    and every i in 0..64 * count { bytes[i] == at(disc, 64 * time + i) }
  proved require time + count <= disc.size / 64 and @is_at(decoded(disc), time - 220)
  claim decoder.is_reading(disc) and decoder.counts.frames == time + count
  claim @is_at(decoded(disc), time + count - 220)
  claim audio.adds(old audio, decoded(disc), played(time - 220), played(time + count - 220))

  decoder.decode_batch(
    bytes,
    count,
    edit @samples[kept * block_samples..],
    edit @marks[kept..],
    disc,
  )
  proof window_is_filled(old self, self, disc, time, count)
  @advance(count, block_count(decoder), edit audio, proof_only(decoded(disc)))
}

// Takes in the new blocks after the kept ones, and plays those that have waited long enough.
simd fn Window.advance(
  edit self,
  count: Count,
  blocks: BlockCount,
  edit audio: Audio,
  track: Track,
) {
  spec oldest = blocks - count - kept
  proved require @holds(track, oldest, kept + count)
  proved require @samples_guessed == guess_count(track, 0, played(blocks - count))
  claim @is_at(track, blocks)
    and audio.adds(old audio, track, played(blocks - count), played(blocks))

  simd512.enable()
  first = max(1, kept + count - blocks)
  if first <= count {
    tally(edit @samples_guessed, @emit(first, count + 1, edit audio, track, proof_only(oldest)))
  }

  for i in 0..kept { @marks[i] = @marks[count + i] }
  @samples.copy_items(count * block_samples, 0, kept * block_samples)
  proof window_moves(old self, self, track, oldest, count)
  proof playback.stretches_join(track, 0, played(blocks - count), played(blocks))
}

// Appends the blocks that are still waiting, and returns whether the end mark was found.
fn Window.finish(edit self, blocks: BlockCount, edit audio: Audio, track: Track) -> Bool {
  proved require track.size == 24 * max(blocks, 0) and @is_at(track, blocks)
  spec whole = playback.ended(track)
  claim audio.adds(old audio, whole, played(blocks), whole.size)
  claim @samples_guessed == guess_count(whole, 0, whole.size)
  claim result == (playback.recorded_length(track) is not none)

  mark = @last_end_mark(blocks, track)
  first = max(1, kept - blocks)
  end = if mark is some(found) { found.block } else { kept - 1 }
  if first < end {
    // Padding isn't audio, so it mustn't be a neighbour in a guess, or be played as good.
    last = end - 1
    padding = mark?.padding else 0
    suspect_from = if mark is none { @padding_start(last) } else { block_samples - padding }
    @marks[last] |= all_bad >> suspect_from << suspect_from
    @marks[end] = all_bad
    proof window_is_ended(old self, self, track, blocks, end, suspect_from)

    // There may be one more block than a batch has.
    start = audio.samples.size
    if first < last {
      _ = @emit(first, last, edit audio, proof_only(whole), proof_only(blocks - kept))
    }

    _ = @emit(last, end, edit audio, proof_only(whole), proof_only(blocks - kept))
    audio.remove_last(padding)
    proof {
      playback.stretches_join(whole, 0, played(blocks), whole.size)
      playback.stretch_stands(track, whole, 0, played(blocks))
    }

    tally(edit @samples_guessed, audio.is_guessed[start..].count(it => it))
  }

  mark is not none
}

// Appends some of the window's blocks, and returns how many samples it guessed. All output passes
// through here.
inline fn Window.emit(
  self,
  from: Size,
  to: Size,
  edit audio: Audio,
  track: Track,
  oldest: ProofOnly<Int>,
) -> Size {
  require 0 < from < to <= from + batch.width, from + batch.width <= window, to < window
  proved require @holds(track, oldest, to + 1)
  claim audio.adds(old audio, track, 24 * (oldest + from), 24 * (oldest + to))
  claim result == guess_count(track, 24 * (oldest + from), 24 * (oldest + to))

  // The blocks go out as if they were all good, and then the flawed ones are gone over.
  start = audio.samples.size
  audio.add(@samples[from * block_samples..to * block_samples])
  var flawed =
    batch.columns_where(k => @marks[from + k] != all_good) & batch.columns_between(0, to - from)
  var guessed: Size = 0
  spec var next: Int = from
  prove every n in from..to {
    @marks[n] != all_good
      or is_played(
        audio.samples,
        audio.is_guessed,
        start + 24 * (n - from),
        track,
        24 * (oldest + n),
      )
  } by {
    unfold @holds(track, oldest, to + 1)
  }

  while flawed != 0 {
    invariant from <= next <= to and guessed <= 32 * next
    invariant guessed + @mark_count(next, to) == @mark_count(from, to)

    invariant every n in from..from + 64 {
      has_bit(flawed, n - from) == (next <= n < to and @marks[n] != all_good)
    }

    invariant every n in from..to {
      has_bit(flawed, n - from)
        or is_played(
          audio.samples,
          audio.is_guessed,
          start + 24 * (n - from),
          track,
          24 * (oldest + n),
        )
    }

    block = from + masks.first_set_bit(flawed)
    flawed = masks.clear_first_set_bit(flawed)
    @replay(block, edit audio, start + (block - from) * block_samples, track, oldest)
    guessed += @marks[block].count_ones()
    proof good_blocks_add_none(self, next, block, to)
    spec next = block + 1
  }

  proof good_blocks_add_none(self, next, to, to)
  proof guesses_are_marks(self, track, oldest, from, to)
  proof blocks_make_a_stretch(old audio, audio, track, oldest, from, to)
  guessed
}

// Writes a block over its place in the audio, with its bad samples smoothed and marked.
inline fn Window.replay(
  self,
  block: Size,
  edit audio: Audio,
  start: Size,
  track: Track,
  oldest: ProofOnly<Int>,
) {
  require 0 < block < window - 1, start + block_samples <= audio.samples.size
  spec place = 24 * (oldest + block)
  proved require @shows(block - 1, track, place - 24)
    and @shows(block, track, place)
    and @shows(block + 1, track, place + 24)

  // A block with no bad samples is never gone over.
  proved require @marks[block] != all_good
  claim audio.samples.size == old audio.samples.size
  claim is_played(audio.samples, audio.is_guessed, start, track, place)
  claim every i in 0..audio.samples.size {
    start <= i < start + block_samples
      or audio.samples[i] == old audio.samples[i] and audio.is_guessed[i] == old audio.is_guessed[i]
  }

  proof three_blocks_are_enough(self, block, track, place)
  around = @samples[(block - 1) * block_samples..(block + 2) * block_samples]
  conceal.smooth(
    around,
    @marks[block - 1..block + 2],
    edit audio.samples[start..start + block_samples],
  )
  is_bad = @marks[block]
  var row = [false; 32]
  for i in 0..32 { row[i] = (is_bad >> i) & 1 == 1 }
  for i in 0..block_samples { audio.is_guessed[start + i] = row[i] }
}

inline fn Audio.add(edit self, samples: [i16]) {
  @samples.extend(samples)
  @is_guessed.grow_by(samples.size, false)
}

fn Audio.reserve(edit self, more: Size) {
  @samples.reserve(more)
  @is_guessed.reserve(more)
}

fn Audio.remove_last(edit self, count: Size) {
  require count <= @samples.size

  size = @samples.size - count
  @samples.truncate(size)
  @is_guessed.truncate(size)
}

// Where a good end mark is in the window, and how many samples of padding come before it.
type EndMark { block: Size, padding: Size } where block < kept and padding < block_samples

// Returns the last block that has no bad samples, and is an end mark that fits the blocks before
// it.
fn Window.last_end_mark(self, blocks: BlockCount, track: Track) -> EndMark? {
  proved require track.size == 24 * max(blocks, 0) and @holds(track, blocks - kept, kept)

  for block in reverse kept - searched..kept {
    proof end_mark_is_shown(self, block, track, blocks - kept + block)
    if @marks[block] != all_good { continue }
    length = layout.read_end_mark(@samples.chunk(block, block_samples)) else continue
    padding = (blocks - kept + block) * block_samples - length
    if 0 <= padding < block_samples { return EndMark { block, padding } }
  }

  none
}

// Returns the earliest place where a block's padding could start. Padding is all zeros, and
// comes after at least one sample.
fn Window.padding_start(self, block: Size) -> Size {
  require block < window
  claim @is_padding_start(block, result)

  for i in reverse 1..block_samples {
    if not is_marked(@marks[block], i) and @samples[block * block_samples + i] != 0 { return i + 1 }
  }

  1
}
