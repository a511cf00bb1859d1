// Turns the bytes of a disc back into a stream of samples.

import ./conceal { Decoded, all_good, nothing }
import ./decoder { Counts, Decoder }
import ./layout { Frame, block_samples, frame_size }

// Samples that have been played, alternately left and right, with a mark for each.
pub type Audio { pub readonly samples: List<i16>, pub readonly is_guessed: List<Bool> }
  claim @samples.size == @is_guessed.size

pub fn Audio.new() -> Audio { Audio { samples: [], is_guessed: [] } }

// Makes room for the next piece of a stream, in the same memory.
pub fn Audio.clear(edit self) {
  @samples.clear()
  @is_guessed.clear()
}

pub data Report {
  counts: Counts,
  samples_guessed: Size,

  // False if the disc was cut short or its end mark was ruined, so the length may be wrong.
  is_end_found: Bool,
}

// Whether the whole recording was played with no guesses, as far as the decoders can tell.
pub fn Report.is_intact(self) -> Bool { @is_end_found and @samples_guessed == 0 }

// A block is smoothed from those on each side of it. And until two more have come, the one after
// it might be the end mark, or end in padding. So it waits for three.
const window = 4

pub unique type Player {
  decoder: Decoder,

  // The bytes of a frame that isn't whole yet.
  partial: Frame = [0; frame_size],
  partial_size: Size = 0,

  // Block n is kept at n % window.
  recent: [Decoded; window] = [nothing; window],
  block_count: Size = 0,
  samples_guessed: Size = 0,
} where partial_size < frame_size

pub fn Player.new() -> Player { Player { decoder: Decoder.new() } }

// What the decoders have seen so far.
pub fn Player.counts(self) -> Counts { @decoder.counts }

// Takes any number of the disc's bytes, and appends the samples that are ready.
pub fn Player.play(edit self, bytes: [u8], edit audio: Audio) {
  var rest = bytes
  if @partial_size > 0 {
    added = min(frame_size - @partial_size, bytes.size)
    @partial[@partial_size..@partial_size + added].copy_from(bytes[..added])
    if @partial_size + added < frame_size {
      @partial_size += added
      return
    }

    @play_frames(@partial, edit audio)
    rest = bytes[added..]
  }

  left_over = rest.size % frame_size
  @play_frames(rest[..rest.size - left_over], edit audio)
  @partial[..left_over].copy_from(rest[rest.size - left_over..])
  @partial_size = left_over
}

// Appends the last samples, and says how the whole disc went.
pub fn Player.finish(take self, edit audio: Audio) -> Report {
  length = @recorded_length()
  if @block_count >= 2 {
    // Padding isn't audio, so it mustn't be a neighbour in a guess, or be played as good.
    last = @block_count - 2
    edit block = @recent[last % window]
    size = if length is some(samples) { samples - last * block_samples } else { block_samples }
    block.is_bad[if length is none { padding_start(block) } else { size }..].fill(true)

    @recent[(last + 1) % window] = nothing
    if last > 0 { @emit(last - 1, block_samples, edit audio) }
    @emit(last, size, edit audio)
  }

  Report { counts: @counts(), samples_guessed: @samples_guessed, is_end_found: length is not none }
}

simd fn Player.play_frames(edit self, bytes: [u8], edit audio: Audio) {
  require bytes.size % frame_size == 0

  for frame in 0..bytes.size / frame_size {
    block = @decoder.decode(bytes.chunk(frame, frame_size)) else continue
    if @block_count >= 3 { @emit(@block_count - 3, block_samples, edit audio) }
    @recent[@block_count % window] = block
    @block_count += 1
  }
}

// Appends the first `size` samples of a recent block. All output passes through here.
inline fn Player.emit(edit self, number: Size, size: Size, edit audio: Audio) {
  require size <= block_samples

  // Each sample is as the decoders left it and trusted by them, or else it's marked.
  spec decoded = old @recent[number % window]
  spec start = old audio.samples.size
  claim audio.is_guessed == old audio.is_guessed + decoded.is_bad[..size]
  claim every i in 0..size {
    decoded.is_bad[i] or audio.samples[start + i] == decoded.samples[i]
  }

  block = @recent[number % window]
  if block.is_bad == all_good {
    audio.add(block, size)
  } else {
    (before, after) = (@recent[(number + window - 1) % window], @recent[(number + 1) % window])
    audio.add(Decoded { ..block, samples: conceal.smooth(before, block, after) }, size)
    for is_bad in block.is_bad[..size] {
      if is_bad { @samples_guessed += 1 }
    }
  }
}

inline fn Audio.add(edit self, block: Decoded, size: Size) {
  require size <= block_samples

  @samples.extend(block.samples[..size])
  @is_guessed.extend(block.is_bad[..size])
}

// Returns the number of samples, if the latest block is an end mark that fits the blocks before it.
fn Player.recorded_length(self) -> Size? {
  if @block_count == 0 { return none }
  latest = @recent[(@block_count - 1) % window]
  if latest.is_bad != all_good { return none }
  samples = try layout.read_end_mark(latest.samples)
  if samples.ceil_div(block_samples) == @block_count - 1 { samples } else { none }
}

// Returns the earliest place where a block's padding could start. Padding is all zeros.
fn padding_start(block: Decoded) -> Size {
  for i in reverse 0..block_samples {
    if not block.is_bad[i] and block.samples[i] != 0 { return i + 1 }
  }

  0
}
