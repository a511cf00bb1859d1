// The part of an album that's to be played, and the bytes that it takes to play it.

part proofs/stretch

import ./contents { Contents, total_length }
import ./decoding { blocks_in }
import ./layout { block_samples, frame_size }
import ./lead_in
import ./playback { guess_count, guesses, sound, up_to }

pub type StretchError = no_such_track | bad_start | ends_before_start

StretchError is Shown {
  fn text(self) -> Text {
    match self {
      :no_such_track => "the album has no such track"
      :bad_start => "a stretch starts an even number of samples into a track, up to its length"
      :ends_before_start => "a stretch can't end with an earlier track than it starts in"
    }
  }
}

// The samples in from..to, counting through the whole album.
pub type Stretch { pub readonly from: Size, pub readonly to: Size, pub readonly album_length: Size }
  where from <= to <= album_length

// The album's one recording, as the decoders leave it if they start from its first frame.
pub spec fn Stretch.recording_in(self, album: [u8]) -> [i16?] {
  up_to(album[min(65_536, album.size)..], @album_length)
}

// Where the stretch ends in that, which is early if the album is cut short.
pub spec fn Stretch.end_in(self, album: [u8]) -> Int {
  min(max(@recording_in(album).size, @from), @to)
}

// These are that recording's samples and marks, at the stretch's place.
pub spec fn Stretch.is_played_as(self, album: [u8], samples: [i16], is_guessed: [Bool]) -> Bool {
  samples == sound(@recording_in(album), @from, @end_in(album))
    and is_guessed == guesses(@recording_in(album), @from, @end_in(album))
}

// As much of the stretch's range as the album has.
pub spec fn Stretch.bytes_in(self, album: [u8]) -> [u8] {
  album[min(@range().start, album.size)..min(@range().end, album.size)]
}

// Starts `skip` samples into a track, and runs to the end of that track or of `last_track`. Tracks
// are counted from 0.
pub fn Stretch.of(listed: Contents, track: Int, skip: Int = 0, last_track: Int? = none) -> Stretch
    fails StretchError {
  spec tracks = listed.tracks
  spec through = last_track else track
  claim succeeds
    == (0 <= track <= through < tracks.size and 0 <= skip <= tracks[track].length and skip % 2 == 0)
  claim if succeeds {
    result.from == total_length(tracks[..track]) + skip
      and result.to == total_length(tracks[..through + 1])
      and result.album_length == total_length(tracks)
  }

  last = last_track else track
  if not (0 <= track < listed.tracks.size and 0 <= last < listed.tracks.size) {
    fail :no_such_track
  }

  if last < track { fail :ends_before_start }
  if skip < 0 or skip > listed.tracks[track].length or skip % 2 != 0 { fail :bad_start }
  Stretch {
    from: listed.start_of(track) + skip,
    to: listed.start_of(last + 1),
    album_length: listed.length(),
  }
}

// The bytes in start..end, counting from the album's first.
pub data ByteRange { start: Int, end: Int } where 0 <= start <= end

pub fn ByteRange.size(self) -> Int { @end - @start }

// The frames of the stretch's own blocks, and of one on each side, which a guess may rest on. The
// album always has one more after them, since it has an end mark.
internal fn Stretch.range(self) -> ByteRange {
  claim 65_536 <= result.start and result.end <= 65_536 + layout.disc_size(@album_length)
  claim 24 * (result.end - result.start - 20_000) <= 64 * (@to - @from)

  start = lead_in.size + frame_size * @first_block()
  if @from == @to { return ByteRange { start, end: start } }
  ByteRange { start, end: lead_in.size + layout.disc_size(@to) }
}

// The block that the range starts with.
fn Stretch.first_block(self) -> Size { max(@from / block_samples - 1, 0) }

// A stretch's samples, counting from the first block of its range. It's a type of its own so that
// it can't be played or shown as a Stretch, which always counts through the whole album.
internal data Span { from: Size, to: Size, album_length: Size } where from <= to <= album_length

internal fn Stretch.within_range(self) -> Span {
  skipped = block_samples * @first_block()
  Span { from: @from - skipped, to: @to - skipped, album_length: @album_length - skipped }
}

// How far the stretch has got by the end of this many blocks.
internal fn Span.reached(self, blocks: Int) -> Size {
  require -Size.largest() <= blocks <= Size.largest()
  claim result == @place_after(blocks)

  (block_samples * blocks).clamp(@from, @to)
}

internal spec fn Span.place_after(self, blocks: Int) -> Int { min(max(24 * blocks, @from), @to) }
