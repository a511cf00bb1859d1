// Why a stretch's range, decoded as a disc of its own, sounds as the whole album does there.

part of stretch

pub proof fn range_is_enough(album: [u8], chosen: Stretch, bytes: [u8]) {
  require bytes == chosen.bytes_in(album)

  spec span = chosen.within_range()
  spec piece = up_to(bytes, span.album_length)
  spec end = span.place_after(blocks_in(bytes))
  claim chosen.is_played_as(album, sound(piece, span.from, end), guesses(piece, span.from, end))
  claim guess_count(piece, span.from, end)
    == guess_count(chosen.recording_in(album), chosen.from, chosen.end_in(album))
  claim span.to - end == chosen.to - chosen.end_in(album)

  (disc, first) = (album[min(65_536, album.size)..], chosen.first_block())

  // The range ends where the album does, or has a block to spare.
  prove end + 24 * first == chosen.end_in(album)
  if span.from < end {
    playback.decoded_shifts(bytes, disc, first)
    prove playback.agree(piece, chosen.recording_in(album), 24 * first, span.from - 24, end + 24)
  }

  playback.stretch_shifts(piece, chosen.recording_in(album), 24 * first, span.from, end)
}
