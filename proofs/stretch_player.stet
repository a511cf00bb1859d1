// Ties a stretch's window of blocks to the signal that playback.stet describes.

part of player

// The window has the last two of this many blocks, and has played what's wanted of all but the
// last.
spec fn Window.is_playing(self, span: Span, signal: [i16?], blocks: Int) -> Bool {
  @holds(signal, blocks - waiting, waiting)
    and @log.given == guesses(signal, span.from, span.place_after(blocks - 1))
}

spec fn Window.is_marked_from(self, before: Window, end: Int, blocks: Int) -> Bool {
  blocks <= window and every k in 0..blocks {
    every i in 0..24 {
      is_marked(@marks[k], i) == (is_marked(before.marks[k], i) or 24 * k + i >= end)
    }
  }
}

proof fn playing_goes_on(latest: Window, span: Span, disc: [u8], longer: [u8]) {
  spec blocks = blocks_in(disc)
  spec signal = up_to(disc, span.album_length)
  spec later = up_to(longer, span.album_length)

  require decoding.starts(disc, longer), latest.is_playing(span, signal, blocks)

  claim latest.is_playing(span, later, blocks)

  playback.decoded_stands(disc, longer)
  playback.stretch_stands(signal, later, span.from, span.place_after(blocks - 1))
}

proof fn part_is_filled(
  before: Window,
  unmarked: Window,
  after: Window,
  disc: [u8],
  length: Size,
  time: Int,
  count: Count,
) {
  spec oldest = time - spread - waiting
  spec signal = up_to(disc, length)

  require 0 <= time, time + count <= disc.size / 64, before.holds(signal, oldest, waiting)
  require every k in 0..waiting { unmarked.marks[k] == before.marks[k] }
  require every i in 0..24 * waiting { unmarked.samples[i] == before.samples[i] }
  require every k in 0..count {
    is_block(
      unmarked.samples[24 * waiting..][..1536],
      24 * k,
      unmarked.marks[waiting + k],
      disc,
      time + k - spread,
    )
  }

  require after.samples == unmarked.samples
  require after.is_marked_from(unmarked, length - 24 * oldest, waiting + count)

  claim after.holds(signal, oldest, waiting + count)

  // The new blocks are the decoder's, and marking cuts them off at the album's length.
  prove every k in waiting..waiting + count { after.shows(k, signal, 24 * (oldest + k)) } by {
    prove unmarked.shows(k, decoded(disc), 24 * (oldest + k))
  }
}
