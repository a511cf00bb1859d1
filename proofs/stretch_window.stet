// Ties a stretch's window of blocks to the signal that playback.stet describes.

part of stretch_window

// The window has the last two of this many blocks, and has played what's wanted of all but the
// last.
pub spec fn StretchWindow.is_playing(self, span: Span, signal: [i16?], blocks: Int) -> Bool {
  @latest.holds(signal, blocks - waiting, waiting)
    and @log.given == guesses(signal, span.from, span.place_after(blocks - 1))
}

pub proof fn playing_goes_on(latest: StretchWindow, span: Span, disc: [u8], longer: [u8]) {
  spec blocks = blocks_in(disc)
  spec signal = up_to(disc, span.album_length)
  spec later = up_to(longer, span.album_length)

  require decoding.starts(disc, longer), latest.is_playing(span, signal, blocks)

  claim latest.is_playing(span, later, blocks)

  playback.decoded_stands(disc, longer)
  playback.stretch_stands(signal, later, span.from, span.place_after(blocks - 1))
}

// The new blocks are the decoder's, and marking cuts them off at the album's length.
proof fn window_is_filled(
  before: Window,
  unmarked: Window,
  after: Window,
  count: Count,
  disc: [u8],
  length: Size,
  first: Int,
) {
  spec oldest = first - waiting
  spec signal = up_to(disc, length)

  require before.holds(signal, oldest, waiting),
    unmarked.is_filled(before, waiting, count, disc, first)
  require after.samples == unmarked.samples
  require after.is_marked_from(unmarked, length - 24 * oldest, waiting + count)

  claim after.holds(signal, oldest, waiting + count)

  prove every k in waiting..waiting + count { after.shows(k, signal, 24 * (oldest + k)) } by {
    prove unmarked.shows(k, decoded(disc), 24 * (oldest + k))
  }
}
