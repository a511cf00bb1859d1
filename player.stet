// Turns the bytes of a disc back into a stream of samples.

import masks
import cpu/simd512
import ./batch { Count }
import ./conceal { Marks, all_bad, all_good, is_marked }
import ./decoder { Counts, Decoder, Disc, tally }
import ./layout { block_samples, frame_size }
import ./proofs/polynomials { at }

// Samples that have been played, alternately left and right, with a mark for each.
pub type Audio { pub readonly samples: List<i16>, pub readonly is_guessed: List<Bool> }
  claim @samples.size == @is_guessed.size

pub fn Audio.new() -> Audio { Audio { samples: [], is_guessed: [] } }

// Makes room for the next piece of a stream, in the same memory.
pub fn Audio.clear(edit self) {
  @samples.clear()
  @is_guessed.clear()
}

pub data Report {
  counts: Counts,
  samples_guessed: Size,

  // False if the disc was cut short or its end mark was ruined, so the length may be wrong.
  is_end_found: Bool,
}

// Whether the whole recording was played with no guesses, as far as the decoders can tell.
pub fn Report.is_intact(self) -> Bool { @is_end_found and @samples_guessed == 0 }

pub unique type Player {
  decoder: Decoder,

  // Between calls, this starts with the bytes of a frame that isn't whole yet.
  pending: [u8; batch.size] = [0; batch.size],
  held: Size = 0,
  window: Window = Window {},

  // All of the disc's bytes so far. Only proofs have this, so it takes no memory.
  pub readonly given: Disc = proof_only([]),
} where held < frame_size
  claim @given.size == frame_size * @decoder.counts.frames + @held
  claim every i in 0..@held { @pending[i] == at(@given, @given.size - @held + i) }
  claim @decoder.is_reading(@given)

pub fn Player.new() -> Player {
  claim result.given.size == 0

  Player { decoder: Decoder.new() }
}

// What the decoders have seen so far.
pub fn Player.counts(self) -> Counts {
  claim result.frames == @given.size / frame_size and result.are_for(@given)

  proof decoder.reading_goes_on(@decoder, @given, @given)
  @decoder.counts
}

// Takes any number of the disc's bytes, and appends the samples that are ready.
pub fn Player.play(edit self, bytes: [u8], edit audio: Audio) {
  claim @given == old @given + bytes

  @given = proof_only(@given + bytes)
  proof decoder.reading_goes_on(@decoder, old @given, @given)
  frames = (@held + bytes.size) / frame_size
  if frames == 0 {
    @pending[@held..@held + bytes.size].copy_from(bytes)
    @held += bytes.size
    return
  }

  // The first batch has the held bytes, and is as short as it takes for the others to be full.
  count = (frames - 1) % batch.width + 1
  added = count * frame_size - @held
  @pending[@held..@held + added].copy_from(bytes[..added])
  audio.reserve(frames * block_samples)
  @window.play(edit @decoder, @pending, count, edit audio, @given)

  rest = bytes[added..]
  for n in 0..rest.size / batch.size {
    invariant @decoder.is_reading(@given)
    invariant @decoder.counts.frames == old @decoder.counts.frames + count + 64 * n

    @window.play(edit @decoder, rest.chunk(n, batch.size), batch.width, edit audio, @given)
  }

  @held = rest.size % batch.size
  @pending[..@held].copy_from(rest[rest.size - @held..])
}

// Appends the last samples, and says how the whole disc went.
pub fn Player.finish(take self, edit audio: Audio) -> Report {
  claim result.counts.frames == @given.size / frame_size and result.counts.are_for(@given)

  counts = @counts()
  is_end_found = @window.finish(block_count(@decoder), edit audio)
  Report { counts, samples_guessed: @window.samples_guessed, is_end_found }
}

// How many blocks have been decoded. It's negative while the delay lines are filling.
type BlockCount = Int where -layout.spread <= it <= Size.largest()

fn block_count(decoder: Decoder) -> BlockCount { decoder.counts.frames - layout.spread }

// A block is smoothed from those on each side of it. And until two more have come, the one after
// it might be the end mark, or end in padding. So it waits for three.
const kept = 4
const window = kept + batch.width

// The latest four blocks as the decoders left them, and then room for a batch of new ones. What
// lies before the recording counts as bad.
type Window {
  samples: [i16; window * block_samples] = [0; window * block_samples],
  marks: [Marks; window] = [all_bad; window],
  samples_guessed: Size = 0,
}

// Decodes the first `count` frames of a batch, and appends the samples that are then ready.
inline fn Window.play(
  edit self,
  edit decoder: Decoder,
  bytes: [u8],
  count: Count,
  edit audio: Audio,
  disc: Disc,
) {
  require bytes.size == batch.size
  spec time = old decoder.counts.frames
  proved require decoder.is_reading(disc)
    and every i in 0..64 * count { bytes[i] == at(disc, 64 * time + i) }
  claim decoder.is_reading(disc) and decoder.counts.frames == time + count

  decoder.decode_batch(
    bytes,
    count,
    edit @samples[kept * block_samples..],
    edit @marks[kept..],
    disc,
  )
  @advance(count, block_count(decoder), edit audio)
}

// Takes in the new blocks after the kept ones, and plays those that have now waited for three.
simd fn Window.advance(edit self, count: Count, blocks: BlockCount, edit audio: Audio) {
  simd512.enable()
  first = max(kept - 3, kept + count - blocks)
  if first < kept - 3 + count {
    tally(edit @samples_guessed, @emit(first, kept - 3 + count, edit audio))
  }

  for i in 0..kept { @marks[i] = @marks[count + i] }
  @samples.copy_items(count * block_samples, 0, kept * block_samples)
}

// Appends the blocks that are still waiting, and returns whether the end mark was found.
fn Window.finish(edit self, blocks: BlockCount, edit audio: Audio) -> Bool {
  length = @recorded_length(blocks)
  if blocks >= 2 {
    // Padding isn't audio, so it mustn't be a neighbour in a guess, or be played as good.
    last = kept - 2
    padding = if length is some(samples) { (blocks - 1) * block_samples - samples } else { 0 }
    suspect_from = if length is none { @padding_start(last) } else { block_samples - padding }
    @marks[last] |= all_bad >> suspect_from << suspect_from
    @marks[last + 1] = all_bad

    start = audio.samples.size
    _ = @emit(if blocks > 2 { last - 1 } else { last }, last + 1, edit audio)
    audio.remove_last(padding)
    tally(edit @samples_guessed, audio.is_guessed[start..].count(it => it))
  }

  length is not none
}

// Appends some of the window's blocks, and returns how many samples it guessed. All output passes
// through here.
inline fn Window.emit(self, from: Size, to: Size, edit audio: Audio) -> Size {
  require 0 < from < to <= batch.width + 1

  // Each sample is as the decoders left it and trusted by them, or else it's marked.
  spec first = old audio.samples.size
  claim audio.samples.size == first + (to - from) * block_samples
  claim every block in from..to {
    @is_played(block, audio.samples, audio.is_guessed, first + (block - from) * block_samples)
  }

  // What was played before stays as it was.
  claim every i in 0..first {
    audio.samples[i] == old audio.samples[i] and audio.is_guessed[i] == old audio.is_guessed[i]
  }

  // The blocks go out as if they were all good, and then the flawed ones are gone over.
  start = audio.samples.size
  audio.add(@samples[from * block_samples..to * block_samples])
  var flawed =
    batch.columns_where(k => @marks[k + 1] != all_good) & batch.columns_between(from - 1, to - 1)
  var guessed: Size = 0
  while flawed != 0 {
    invariant guessed + 32 * flawed.count_ones() <= 32 * 64
    invariant audio.samples.size == start + (to - from) * block_samples
    invariant audio.is_guessed.size == audio.samples.size
    invariant every i in 0..start {
      audio.samples[i] == old audio.samples[i] and audio.is_guessed[i] == old audio.is_guessed[i]
    }

    invariant every k in 0..64 { not has_bit(flawed, k) or from <= k + 1 < to }
    invariant every n in from..to {
      has_bit(flawed, n - 1)
        or @is_played(n, audio.samples, audio.is_guessed, start + (n - from) * block_samples)
    }

    block = masks.first_set_bit(flawed) + 1
    flawed = masks.clear_first_set_bit(flawed)
    @replay(block, edit audio, start + (block - from) * block_samples)
    guessed += @marks[block].count_ones()
  }

  guessed
}

spec fn Window.is_played(self, block: Int, samples: [i16], is_guessed: [Bool], start: Int) -> Bool {
  require 0 <= block < window, 0 <= start <= min(samples.size, is_guessed.size) - block_samples

  every i in 0..block_samples {
    is_guessed[start + i] == is_marked(@marks[block], i)
      and (is_guessed[start + i] or samples[start + i] == @samples[block * block_samples + i])
  }
}

// Writes a block over its place in the audio, with its bad samples smoothed and marked.
inline fn Window.replay(self, block: Size, edit audio: Audio, start: Size) {
  require 0 < block < window - 1, start + block_samples <= audio.samples.size
  claim audio.samples.size == old audio.samples.size
  claim @is_played(block, audio.samples, audio.is_guessed, start)
  claim every i in 0..audio.samples.size {
    start <= i < start + block_samples
      or audio.samples[i] == old audio.samples[i] and audio.is_guessed[i] == old audio.is_guessed[i]
  }

  around = @samples[(block - 1) * block_samples..(block + 2) * block_samples]
  conceal.smooth(
    around,
    @marks[block - 1..block + 2],
    edit audio.samples[start..start + block_samples],
  )
  is_bad = @marks[block]
  var row = [false; 32]
  for i in 0..32 { row[i] = (is_bad >> i) & 1 == 1 }
  for i in 0..block_samples { audio.is_guessed[start + i] = row[i] }
}

inline fn Audio.add(edit self, samples: [i16]) {
  @samples.extend(samples)
  @is_guessed.grow_by(samples.size, false)
}

fn Audio.reserve(edit self, more: Size) {
  @samples.reserve(more)
  @is_guessed.reserve(more)
}

fn Audio.remove_last(edit self, count: Size) {
  require count <= @samples.size

  size = @samples.size - count
  @samples.truncate(size)
  @is_guessed.truncate(size)
}

// Returns the number of samples, if the latest block is an end mark that fits the blocks before it.
fn Window.recorded_length(self, blocks: BlockCount) -> Size? {
  if @marks[kept - 1] != all_good { return none }
  samples = try layout.read_end_mark(@samples.chunk(kept - 1, block_samples))
  if samples.ceil_div(block_samples) == blocks - 1 { samples } else { none }
}

// Returns the earliest place where a block's padding could start. Padding is all zeros.
fn Window.padding_start(self, block: Size) -> Size {
  require block < window

  for i in reverse 0..block_samples {
    if not is_marked(@marks[block], i) and @samples[block * block_samples + i] != 0 { return i + 1 }
  }

  0
}
