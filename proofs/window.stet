// Ties a window of blocks to the signal that playback.stet describes.

part of window

// This block of the window is the signal's, from `start` on.
pub spec fn Window.shows(self, block: Int, signal: [i16?], start: Int) -> Bool {
  0 <= block < capacity and every i in 0..24 {
    known_at(signal, start + i)
      == if is_marked(@marks[block], i) { none } else { some(@samples[24 * block + i]) }
  }
}

// The window starts with `count` of the signal's blocks, from `first` on.
pub spec fn Window.holds(self, signal: [i16?], first: Int, count: Int) -> Bool {
  opaque

  every block in 0..count { @shows(block, signal, 24 * (first + block)) }
}

// The window's first few blocks are as they were, and the next `count` are the disc's from `first`
// on.
pub spec fn Window.is_filled(
  self,
  before: Window,
  start: Int,
  count: Int,
  disc: [u8],
  first: Int,
) -> Bool {
  0 <= start <= capacity
    and (every k in 0..start { @marks[k] == before.marks[k] })
    and (every i in 0..24 * start { @samples[i] == before.samples[i] })
    and every k in start..start + count { @shows(k, decoded(disc), 24 * (first + k - start)) }
}

pub spec fn Window.is_marked_from(self, before: Window, end: Int, blocks: Int) -> Bool {
  blocks <= capacity and every k in 0..blocks {
    every i in 0..24 {
      is_marked(@marks[k], i) == (is_marked(before.marks[k], i) or 24 * k + i >= end)
    }
  }
}

proof fn new_blocks_are_shown(latest: Window, start: Int, count: Count, disc: [u8], first: Int) {
  require 0 <= start <= most_waiting, first + count <= decoding.blocks_in(disc)
  require every k in 0..count {
    decoder.is_block(
      latest.samples[24 * start..][..1536],
      24 * k,
      latest.marks[start + k],
      disc,
      first + k,
    )
  }

  claim every k in start..start + count { latest.shows(k, decoded(disc), 24 * (first + k - start)) }
}

// The audio's 24 samples at `start` are the signal's at `place`.
spec fn is_played(
  samples: [i16],
  is_guessed: [Bool],
  start: Int,
  signal: [i16?],
  place: Int,
) -> Bool {
  0 <= start <= min(samples.size, is_guessed.size) - 24 and every i in 0..24 {
    samples[start + i] == playback.smoothed(signal, place + i)
      and is_guessed[start + i] == (known_at(signal, place + i) is none)
  }
}

proof fn three_blocks_are_enough(latest: Window, block: Int, signal: [i16?], place: Int) {
  require latest.shows(block - 1, signal, place - 24), latest.shows(block, signal, place)
  require latest.shows(block + 1, signal, place + 24)

  spec around = conceal.signal_of(
    latest.samples[24 * (block - 1)..24 * (block + 2)],
    latest.marks[block - 1..block + 2],
  )
  claim every i in 0..24 {
    playback.smoothed(around, 24 + i) == playback.smoothed(signal, place + i)
  }

  prove every i in 0..24 {
    playback.smoothed(around, 24 + i) == playback.smoothed(signal, place + i)
  } by {
    playback.smoothing_is_local(around, signal, place - 24, 24 + i)
  }
}

proof fn some_marks_are_counted(marks: Marks, signal: [i16?], place: Int, n: Int) {
  require 0 <= n <= 24,
    every i in 0..24 { is_marked(marks, i) == (known_at(signal, place + i) is none) }
  claim guess_count(signal, place, place + n) == bit_sets.count_in(u64(marks), 0, n)
  decreases n

  if n > 0 {
    some_marks_are_counted(marks, signal, place, n - 1)
    playback.stretches_join(signal, place, place + n - 1, place + n)
  }
}

proof fn marks_are_counted(marks: Marks, signal: [i16?], place: Int) {
  require every i in 0..24 { is_marked(marks, i) == (known_at(signal, place + i) is none) }
  claim guess_count(signal, place, place + 24) == marks.count_ones()

  some_marks_are_counted(marks, signal, place, 24)
}

// The marks in some of the window's blocks.
spec fn Window.mark_count(self, from: Int, to: Int) -> Int {
  opaque

  decreases to - from
  claim if to <= from { result == 0 }

  if 0 <= from < to <= capacity { @marks[from].count_ones() + @mark_count(from + 1, to) } else { 0 }
}

proof fn good_blocks_add_none(latest: Window, from: Int, next: Int, to: Int) {
  require 0 <= from <= next <= to <= capacity, every k in from..next { latest.marks[k] == all_good }
  claim latest.mark_count(from, to) == latest.mark_count(next, to)
  decreases next - from

  if from < next { good_blocks_add_none(latest, from + 1, next, to) }
}

proof fn guesses_are_marks(latest: Window, signal: [i16?], first: Int, from: Int, to: Int) {
  require 0 <= from <= to < capacity, latest.holds(signal, first, to + 1)
  claim guess_count(signal, 24 * (first + from), 24 * (first + to)) == latest.mark_count(from, to)
  decreases to - from

  if from < to {
    marks_are_counted(latest.marks[from], signal, 24 * (first + from))
    guesses_are_marks(latest, signal, first, from + 1, to)
    playback.stretches_join(signal, 24 * (first + from), 24 * (first + from + 1), 24 * (first + to))
  }
}

proof fn blocks_make_a_stretch(
  before: Audio,
  after: Audio,
  signal: [i16?],
  first: Int,
  from: Int,
  to: Int,
) {
  spec start = before.samples.size

  require from <= to, after.samples.size == start + 24 * (to - from)
  require every i in 0..start {
    after.samples[i] == before.samples[i] and after.is_guessed[i] == before.is_guessed[i]
  }

  require every n in from..to {
    is_played(after.samples, after.is_guessed, start + 24 * (n - from), signal, 24 * (first + n))
  }

  claim after.adds(before, signal, 24 * (first + from), 24 * (first + to))

  prove every i in start..after.samples.size {
    after.samples[i] == playback.smoothed(signal, 24 * (first + from) + i - start)
      and after.is_guessed[i] == (known_at(signal, 24 * (first + from) + i - start) is none)
  } by {
    (n, place) = (from + (i - start) / 24, (i - start) % 24)
    prove is_played(
      after.samples,
      after.is_guessed,
      start + 24 * (n - from),
      signal,
      24 * (first + n),
    )
  }
}
