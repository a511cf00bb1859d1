// Turns the bytes of a disc back into a stream of samples.

import cpu/simd512
import ./batch { Batch }
import ./conceal { Marks, all_bad, all_good, is_marked }
import ./decoder { Counts, Decoder }
import ./layout { Frame, block_samples, frame_size }

// Samples that have been played, alternately left and right, with a mark for each.
pub type Audio { pub readonly samples: List<i16>, pub readonly is_guessed: List<Bool> }
  claim @samples.size == @is_guessed.size

pub fn Audio.new() -> Audio { Audio { samples: [], is_guessed: [] } }

// Makes room for the next piece of a stream, in the same memory.
pub fn Audio.clear(edit self) {
  @samples.clear()
  @is_guessed.clear()
}

pub data Report {
  counts: Counts,
  samples_guessed: Size,

  // False if the disc was cut short or its end mark was ruined, so the length may be wrong.
  is_end_found: Bool,
}

// Whether the whole recording was played with no guesses, as far as the decoders can tell.
pub fn Report.is_intact(self) -> Bool { @is_end_found and @samples_guessed == 0 }

// A block is smoothed from those on each side of it. And until two more have come, the one after
// it might be the end mark, or end in padding. So it waits for three.
const kept = 4
const window = kept + batch.width

pub unique type Player {
  decoder: Decoder,

  // The bytes of a frame that isn't whole yet.
  partial: Frame = [0; frame_size],
  partial_size: Size = 0,

  // The latest four blocks as the decoders left them, and then room for a batch of new ones. What
  // lies before the recording counts as bad.
  samples: [i16; window * block_samples] = [0; window * block_samples],
  marks: [Marks; window] = [all_bad; window],
  block_count: Size = 0,
  samples_guessed: Size = 0,
} where partial_size < frame_size

pub fn Player.new() -> Player { Player { decoder: Decoder.new() } }

// What the decoders have seen so far.
pub fn Player.counts(self) -> Counts { @decoder.counts }

// Takes any number of the disc's bytes, and appends the samples that are ready.
pub fn Player.play(edit self, bytes: [u8], edit audio: Audio) {
  var rest = bytes
  if @partial_size > 0 {
    added = min(frame_size - @partial_size, bytes.size)
    @partial[@partial_size..@partial_size + added].copy_from(bytes[..added])
    if @partial_size + added < frame_size {
      @partial_size += added
      return
    }

    @play_frames(@partial, edit audio)
    rest = bytes[added..]
  }

  left_over = rest.size % frame_size
  @play_frames(rest[..rest.size - left_over], edit audio)
  @partial[..left_over].copy_from(rest[rest.size - left_over..])
  @partial_size = left_over
}

// Appends the last samples, and says how the whole disc went.
pub fn Player.finish(take self, edit audio: Audio) -> Report {
  length = @recorded_length()
  if @block_count >= 2 {
    // Padding isn't audio, so it mustn't be a neighbour in a guess, or be played as good.
    last = kept - 2
    padding = if length is some(samples) { (@block_count - 1) * block_samples - samples } else { 0 }
    suspect_from = if length is none { @padding_start(last) } else { block_samples - padding }
    @marks[last] |= all_bad >> suspect_from << suspect_from
    @marks[last + 1] = all_bad

    @emit(if @block_count > 2 { last - 1 } else { last }, last + 1, edit audio)
    audio.remove_last(padding)
    @samples_guessed -= padding
  }

  Report { counts: @counts(), samples_guessed: @samples_guessed, is_end_found: length is not none }
}

fn Player.play_frames(edit self, bytes: [u8], edit audio: Audio) {
  require bytes.size % frame_size == 0

  if bytes.size >= batch.fewest * frame_size { return @play_batches(bytes, edit audio) }
  for frame in 0..bytes.size / frame_size {
    block = @decoder.decode(bytes.chunk(frame, frame_size)) else continue
    @samples.chunk(kept, block_samples).copy_from(block.samples)
    @marks[kept] = block.is_bad
    @advance(1, edit audio)
  }
}

simd fn Player.play_batches(edit self, bytes: [u8], edit audio: Audio) {
  require bytes.size % frame_size == 0

  simd512.enable()
  var rows: Batch = [batch.zeros; frame_size], padded = [u8(0); batch.width * frame_size]
  var first = 0
  while first < bytes.size / frame_size {
    count = min(bytes.size / frame_size - first, @decoder.batch_limit())
    given = bytes[frame_size * first..frame_size * (first + count)]
    first += count
    if count < batch.width { padded[..given.size].copy_from(given) }
    batch.load_frames(edit rows, if count < batch.width { padded[..] } else { given })
    if @decoder.decode_batch(edit rows, count, edit @marks[kept..]) {
      batch.store_blocks(rows, edit @samples[kept * block_samples..])
      @advance(count, edit audio)
    }
  }
}

// Takes in the new blocks after the kept ones, and plays those that have now waited for three.
inline fn Player.advance(edit self, count: batch.Count, edit audio: Audio) {
  first = max(kept - 3, kept - @block_count)
  if first < kept - 3 + count { @emit(first, kept - 3 + count, edit audio) }
  @block_count += count

  for i in 0..kept { @marks[i] = @marks[count + i] }
  @samples.copy_items(count * block_samples, 0, kept * block_samples)
}

// Appends some of the window's blocks. All output passes through here.
inline fn Player.emit(edit self, from: Size, to: Size, edit audio: Audio) {
  require 0 < from < to < window, to - from <= batch.width

  // Each sample is as the decoders left it and trusted by them, or else it's marked.
  tested claim audio.samples.size == old audio.samples.size + (to - from) * block_samples
  tested claim every block in from..to {
    every i in 0..block_samples {
      at = old audio.samples.size + (block - from) * block_samples + i
      audio.is_guessed[at] == is_marked(old @marks[block], i)
        and (audio.is_guessed[at] or audio.samples[at] == old @samples[block * block_samples + i])
    }
  }

  start = audio.samples.size
  audio.add(@samples[from * block_samples..to * block_samples])
  for block in from..to {
    is_bad = @marks[block]
    if is_bad == all_good { continue }
    at = start + (block - from) * block_samples
    around = @samples[(block - 1) * block_samples..(block + 2) * block_samples]
    audio.samples[at..at + block_samples].copy_from(
      conceal.smooth(around, @marks[block - 1..block + 2])
    )
    for i in 0..block_samples { audio.is_guessed[at + i] = is_marked(is_bad, i) }
    @samples_guessed += is_bad.count_ones()
  }
}

inline fn Audio.add(edit self, samples: [i16]) {
  @samples.extend(samples)
  @is_guessed.grow_by(samples.size, false)
}

fn Audio.remove_last(edit self, count: Size) {
  require count <= @samples.size

  size = @samples.size - count
  @samples.truncate(size)
  @is_guessed.truncate(size)
}

// Returns the number of samples, if the latest block is an end mark that fits the blocks before it.
fn Player.recorded_length(self) -> Size? {
  if @marks[kept - 1] != all_good { return none }
  samples = try layout.read_end_mark(@samples.chunk(kept - 1, block_samples))
  if samples.ceil_div(block_samples) == @block_count - 1 { samples } else { none }
}

// Returns the earliest place where a block's padding could start. Padding is all zeros.
fn Player.padding_start(self, block: Size) -> Size {
  require block < window

  for i in reverse 0..block_samples {
    if not is_marked(@marks[block], i) and @samples[block * block_samples + i] != 0 { return i + 1 }
  }

  0
}
