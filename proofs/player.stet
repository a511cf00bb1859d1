// Ties the player's window of blocks to the signal that playback.stet describes.

part of player

// This block of the window is the signal's, from `start` on.
spec fn Window.shows(self, block: Int, signal: [i16?], start: Int) -> Bool {
  0 <= block < window and every i in 0..24 {
    known_at(signal, start + i)
      == if is_marked(@marks[block], i) { none } else { some(@samples[24 * block + i]) }
  }
}

// The window starts with `count` of the signal's blocks, from `first` on.
spec fn Window.holds(self, signal: [i16?], first: Int, count: Int) -> Bool {
  opaque

  every block in 0..count { @shows(block, signal, 24 * (first + block)) }
}

// How many samples have been played when there are this many blocks up to the end.
spec fn played(blocks: Int) -> Int { 24 * max(blocks - 3, 0) }

spec fn Window.is_at(self, signal: [i16?], blocks: Int) -> Bool {
  @holds(signal, blocks - @extra - kept, kept + @extra)
    and @log.given == guesses(signal, 0, played(blocks - @extra))
}

// The fourth block is where the signal would end if it stopped now.
spec fn Window.has_end(self, signal: [i16?], blocks: Int) -> Bool {
  end_of(signal, blocks) == blocks - 1 - @extra
}

proof fn window_stays_right(latest: Window, disc: [u8], longer: [u8]) {
  spec blocks = blocks_in(disc)

  require decoding.starts(disc, longer), latest.is_at(decoded(disc), blocks)

  require latest.has_end(decoded(disc), blocks)

  claim latest.is_at(decoded(longer), blocks) and latest.has_end(decoded(longer), blocks)

  playback.end_stands(disc, longer)
  playback.decoded_stands(disc, longer)
  playback.stretch_stands(decoded(disc), decoded(longer), 0, played(blocks - latest.extra))
}

proof fn window_is_filled(before: Window, after: Window, disc: [u8], time: Int, count: Count) {
  spec start = kept + before.extra
  spec oldest = time - spread - start

  require 0 <= time, time + count <= disc.size / 64, before.holds(decoded(disc), oldest, start)
  require every k in 0..start { after.marks[k] == before.marks[k] }
  require every i in 0..24 * start { after.samples[i] == before.samples[i] }
  require every k in 0..count {
    is_block(
      after.samples[24 * start..][..1536],
      24 * k,
      after.marks[start + k],
      disc,
      time + k - spread,
    )
  }

  claim after.holds(decoded(disc), oldest, start + count)

  decoder.early_blocks_are_bad(disc)
  prove every k in start..start + count { after.shows(k, decoded(disc), 24 * (oldest + k)) }
}

proof fn window_moves(
  before: Window,
  after: Window,
  signal: [i16?],
  first: Int,
  count: Count,
  left: Int,
) {
  require count + left <= window, before.holds(signal, first, count + left)
  require every k in 0..left { after.marks[k] == before.marks[count + k] }
  require every i in 0..24 * left { after.samples[i] == before.samples[24 * count + i] }
  claim after.holds(signal, first + count, left)
}

// The audio's 24 samples at `start` are the signal's at `place`.
spec fn is_played(
  samples: [i16],
  is_guessed: [Bool],
  start: Int,
  signal: [i16?],
  place: Int,
) -> Bool {
  0 <= start <= min(samples.size, is_guessed.size) - 24 and every i in 0..24 {
    samples[start + i] == playback.smoothed(signal, place + i)
      and is_guessed[start + i] == (known_at(signal, place + i) is none)
  }
}

proof fn three_blocks_are_enough(latest: Window, block: Int, signal: [i16?], place: Int) {
  require latest.shows(block - 1, signal, place - 24), latest.shows(block, signal, place)
  require latest.shows(block + 1, signal, place + 24)

  spec around = conceal.signal_of(
    latest.samples[24 * (block - 1)..24 * (block + 2)],
    latest.marks[block - 1..block + 2],
  )
  claim every i in 0..24 {
    playback.smoothed(around, 24 + i) == playback.smoothed(signal, place + i)
  }

  prove every i in 0..24 {
    playback.smoothed(around, 24 + i) == playback.smoothed(signal, place + i)
  } by {
    playback.smoothing_is_local(around, signal, place - 24, 24 + i)
  }
}

proof fn some_marks_are_counted(marks: Marks, signal: [i16?], place: Int, n: Int) {
  require 0 <= n <= 24,
    every i in 0..24 { is_marked(marks, i) == (known_at(signal, place + i) is none) }
  claim guess_count(signal, place, place + n) == bit_sets.count_in(u64(marks), 0, n)
  decreases n

  if n > 0 {
    some_marks_are_counted(marks, signal, place, n - 1)
    playback.stretches_join(signal, place, place + n - 1, place + n)
    unfold guess_count(signal, place + n - 1, place + n)
  }
}

proof fn marks_are_counted(marks: Marks, signal: [i16?], place: Int) {
  require every i in 0..24 { is_marked(marks, i) == (known_at(signal, place + i) is none) }
  claim guess_count(signal, place, place + 24) == marks.count_ones()

  some_marks_are_counted(marks, signal, place, 24)
}

// The marks in some of the window's blocks.
spec fn Window.mark_count(self, from: Int, to: Int) -> Int {
  opaque

  decreases to - from
  claim if to <= from { result == 0 }

  if 0 <= from < to <= window { @marks[from].count_ones() + @mark_count(from + 1, to) } else { 0 }
}

proof fn good_blocks_add_none(latest: Window, from: Int, next: Int, to: Int) {
  require 0 <= from <= next <= to <= window, every k in from..next { latest.marks[k] == all_good }
  claim latest.mark_count(from, to) == latest.mark_count(next, to)
  decreases next - from

  if from < next { good_blocks_add_none(latest, from + 1, next, to) }
}

proof fn guesses_are_marks(latest: Window, signal: [i16?], first: Int, from: Int, to: Int) {
  require 0 <= from <= to < window, latest.holds(signal, first, to + 1)
  claim guess_count(signal, 24 * (first + from), 24 * (first + to)) == latest.mark_count(from, to)
  decreases to - from

  if from < to {
    marks_are_counted(latest.marks[from], signal, 24 * (first + from))
    guesses_are_marks(latest, signal, first, from + 1, to)
    playback.stretches_join(signal, 24 * (first + from), 24 * (first + from + 1), 24 * (first + to))
  }
}

proof fn blocks_make_a_stretch(
  before: Audio,
  after: Audio,
  signal: [i16?],
  first: Int,
  from: Int,
  to: Int,
) {
  spec start = before.samples.size

  require from <= to, after.samples.size == start + 24 * (to - from)
  require every i in 0..start {
    after.samples[i] == before.samples[i] and after.is_guessed[i] == before.is_guessed[i]
  }

  require every n in from..to {
    is_played(after.samples, after.is_guessed, start + 24 * (n - from), signal, 24 * (first + n))
  }

  claim after.adds(before, signal, 24 * (first + from), 24 * (first + to))

  prove every i in start..after.samples.size {
    after.samples[i] == playback.smoothed(signal, 24 * (first + from) + i - start)
      and after.is_guessed[i] == (known_at(signal, 24 * (first + from) + i - start) is none)
  } by {
    (n, place) = (from + (i - start) / 24, (i - start) % 24)
    prove is_played(
      after.samples,
      after.is_guessed,
      start + 24 * (n - from),
      signal,
      24 * (first + n),
    )
  }
}

proof fn end_mark_is_shown(latest: Window, block: Int, signal: [i16?], number: Int) {
  require latest.shows(block, signal, 24 * number)
  claim (latest.marks[block] != all_good)
    == any i in 0..24 { known_at(signal, 24 * number + i) is none }
  claim if latest.marks[block] == all_good {
    latest.samples[24 * block..24 * block + 24] == playback.block_at(signal, number)
  }
}

proof fn no_block_is_an_end_mark(latest: Window, signal: [i16?], blocks: Int, count: Count) {
  spec start = kept + latest.extra

  require latest.holds(signal, blocks - count - start, start + count)
  require every k in 0..count {
    latest.samples[24 * start..][..1536][24 * k] != layout.end_mark_start
  }

  claim every number in blocks - count..blocks { end_mark_at(signal, number) is none } by {
    k = number - (blocks - count)
    prove latest.samples[24 * start..][..1536][24 * k] != layout.end_mark_start
    end_mark_is_shown(latest, start + k, signal, number)
    unfold end_mark_at(signal, number)
  }
}

spec fn Window.is_silent(self, block: Int, i: Int) -> Bool {
  require 0 <= block < window, 0 <= i < 24

  is_marked(@marks[block], i) or @samples[24 * block + i] == 0
}

spec fn Window.is_padding_start(self, block: Int, start: Int) -> Bool {
  require 0 <= block < window

  1 <= start <= 24
    and (every i in start..24 { @is_silent(block, i) })
    and (start == 1 or not @is_silent(block, start - 1))
}

proof fn window_is_ended(before: Window, after: Window, signal: [i16?], blocks: Int, start: Int) {
  require blocks >= 2,
    signal.size == 24 * (blocks + before.extra),
    before.has_end(signal, blocks + before.extra),
    before.holds(signal, blocks - kept, kept),
    0 <= start <= 24
  require if playback.recorded_length(signal) is some(length) {
    length == 24 * (blocks - 2) + start
  } else {
    before.is_padding_start(2, start)
  }

  require after.samples == before.samples,
    after.marks[0] == before.marks[0],
    after.marks[1] == before.marks[1]
  require every i in 0..24 {
    is_marked(after.marks[2], i) == (is_marked(before.marks[2], i) or i >= start)
  }

  require after.marks[3] == all_bad

  spec whole = playback.ended(signal)
  claim after.holds(whole, blocks - kept, kept)

  last = 24 * (blocks - 2)
  prove before.shows(0, signal, last - 48)
    and before.shows(1, signal, last - 24)
    and before.shows(2, signal, last)
  if playback.recorded_length(signal) is none {
    prove every n in last + start..last + 24 { (known_at(signal, n) else 0) == 0 }
  }
}
