// Ties a plain disc's window to where playback.stet says that the disc ends.

part of disc_window

// How many samples have been played when there are this many blocks up to the end.
pub spec fn played(blocks: Int) -> Int { 24 * max(blocks - 3, 0) }

pub spec fn DiscWindow.is_at(self, signal: [i16?], blocks: Int) -> Bool {
  @latest.holds(signal, blocks - @extra - kept, kept + @extra)
    and @log.given == guesses(signal, 0, played(blocks - @extra))
}

// The fourth block is where the signal would end if it stopped now.
pub spec fn DiscWindow.has_end(self, signal: [i16?], blocks: Int) -> Bool {
  end_of(signal, blocks) == blocks - 1 - @extra
}

pub proof fn window_stays_right(latest: DiscWindow, disc: [u8], longer: [u8]) {
  spec blocks = blocks_in(disc)

  require decoding.starts(disc, longer), latest.is_at(decoded(disc), blocks)

  require latest.has_end(decoded(disc), blocks)

  claim latest.is_at(decoded(longer), blocks) and latest.has_end(decoded(longer), blocks)

  playback.end_stands(disc, longer)
  playback.decoded_stands(disc, longer)
}

proof fn end_mark_is_shown(latest: Window, block: Int, signal: [i16?], number: Int) {
  require latest.shows(block, signal, 24 * number)
  claim (latest.marks[block] != all_good)
    == any i in 0..24 { known_at(signal, 24 * number + i) is none }
  claim if latest.marks[block] == all_good {
    latest.samples[24 * block..24 * block + 24] == playback.block_at(signal, number)
  }
}

proof fn no_block_is_an_end_mark(
  latest: Window,
  start: Int,
  signal: [i16?],
  blocks: Int,
  count: Count,
) {
  require 0 <= start <= capacity - 64, latest.holds(signal, blocks - count - start, start + count)
  require every k in 0..count {
    latest.samples[24 * start..][..1536][24 * k] != layout.end_mark_start
  }

  claim every number in blocks - count..blocks { end_mark_at(signal, number) is none } by {
    k = number - (blocks - count)
    end_mark_is_shown(latest, start + k, signal, number)
  }
}

spec fn DiscWindow.is_silent(self, block: Int, i: Int) -> Bool {
  require 0 <= block < capacity, 0 <= i < 24

  is_marked(@latest.marks[block], i) or @latest.samples[24 * block + i] == 0
}

spec fn DiscWindow.is_padding_start(self, block: Int, start: Int) -> Bool {
  require 0 <= block < capacity

  1 <= start <= 24
    and (every i in start..24 { @is_silent(block, i) })
    and (start == 1 or not @is_silent(block, start - 1))
}

proof fn window_is_ended(
  before: DiscWindow,
  after: Window,
  signal: [i16?],
  blocks: Int,
  start: Int,
) {
  require blocks >= 2,
    signal.size == 24 * (blocks + before.extra),
    before.has_end(signal, blocks + before.extra),
    before.latest.holds(signal, blocks - kept, kept),
    0 <= start <= 24
  require if playback.recorded_length(signal) is some(length) {
    length == 24 * (blocks - 2) + start
  } else {
    before.is_padding_start(2, start)
  }

  require after.samples == before.latest.samples,
    after.is_marked_from(before.latest, 48 + start, kept)

  spec whole = playback.ended(signal)
  claim after.holds(whole, blocks - kept, kept)

  last = 24 * (blocks - 2)
  prove before.latest.shows(0, signal, last - 48)
    and before.latest.shows(1, signal, last - 24)
    and before.latest.shows(2, signal, last)
  if playback.recorded_length(signal) is none {
    prove every n in last + start..last + 24 { (known_at(signal, n) else 0) == 0 }
  }
}
