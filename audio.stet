// The buffer that a player appends to. A caller can only read it and empty it.

import ./conceal { Marks }
import ./layout { block_samples }
import ./playback { guesses, sound }

// Samples that have been played, alternately left and right, with a mark for each.
pub type Audio { pub readonly samples: List<i16>, pub readonly is_guessed: List<Bool> }
  claim @samples.size == @is_guessed.size

pub fn Audio.new() -> Audio { Audio { samples: [], is_guessed: [] } }

// Makes room for the next piece of a stream, in the same memory.
pub fn Audio.clear(edit self) {
  @samples.clear()
  @is_guessed.clear()
}

// The audio is what it was, and then this stretch of a signal, with just its bad samples marked.
pub spec fn Audio.adds(self, before: Audio, signal: [i16?], from: Int, to: Int) -> Bool {
  @samples == before.samples + sound(signal, from, to)
    and @is_guessed == before.is_guessed + guesses(signal, from, to)
}

internal inline fn Audio.add(edit self, samples: [i16]) {
  @samples.extend(samples)
  @is_guessed.grow_by(samples.size, false)
}

internal inline fn Audio.reserve(edit self, more: Size) {
  if more == 0 { return }
  @samples.reserve(more)
  @is_guessed.reserve(more)
}

internal fn Audio.remove(edit self, start: Size, count: Size) {
  require start + count <= @samples.size

  @samples.remove_range(start, start + count)
  @is_guessed.remove_range(start, start + count)
}

internal fn Audio.remove_last(edit self, count: Size) {
  require count <= @samples.size

  size = @samples.size - count
  @samples.truncate(size)
  @is_guessed.truncate(size)
}

// Takes three blocks in a row, and writes the middle one over the samples at `start`, with its bad
// samples smoothed and marked.
internal inline fn Audio.overwrite(edit self, start: Size, samples: [i16], marks: [Marks]) {
  require start + block_samples <= @samples.size
  require samples.size == 3 * block_samples, marks.size == 3

  conceal.smooth(samples, marks, edit @samples[start..start + block_samples])
  is_bad = marks[1]
  var row = [false; 32]
  for i in 0..32 { row[i] = (is_bad >> i) & 1 == 1 }
  for i in 0..block_samples { @is_guessed[start + i] = row[i] }
}
