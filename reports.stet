// What a player says about a disc or a stretch, once it has finished.

import ./decoder { Counts }
import ./layout { frame_size }
import ./playback { decoded, guess_count, guesses }
import ./spots { Spot }
import ./stretch { Stretch }

pub data Report {
  counts: Counts,
  samples_guessed: Size,

  // False if the disc was cut short, its end mark was ruined, or more than 4,095 bytes came after
  // it. Then the length may be wrong.
  is_end_found: Bool,

  // Where the guesses are, in order.
  spots: List<Spot>,
}

// A program that adds this package can't print a record that holds a list, unless it has such a
// line.
Report is Shown {
  fn text(self) -> Text {
    Report { counts, samples_guessed, is_end_found, spots: listed } = self
    "Report \{ counts: {counts}, samples_guessed: {samples_guessed}, "
      + "is_end_found: {is_end_found}, spots: {listed} }"
  }
}

// The report counts every repair, failure and guess on this disc.
pub spec fn Report.is_for(self, disc: [u8]) -> Bool {
  signal = playback.whole(disc)
  @counts.frames == disc.size / frame_size
    and @counts.are_for(disc)
    and @samples_guessed == guess_count(signal, 0, signal.size)
    and spots.are_for(@spots, guesses(signal, 0, signal.size), 0)
    and @is_end_found == (playback.recorded_length(decoded(disc)) is not none)
}

// Whether the whole recording was played with no guesses, as far as the decoders can tell.
pub fn Report.is_intact(self) -> Bool { @is_end_found and @samples_guessed == 0 }

// The counts cover all that was read, which includes a block on each side of the stretch.
pub data StretchReport {
  counts: Counts,
  samples_guessed: Size,
  samples_missing: Size,

  // Where the stretch's own guesses are, in order, counting through the whole album.
  spots: List<Spot>,
}

StretchReport is Shown {
  fn text(self) -> Text {
    StretchReport { counts, samples_guessed, samples_missing, spots: listed } = self
    "StretchReport \{ counts: {counts}, samples_guessed: {samples_guessed}, "
      + "samples_missing: {samples_missing}, spots: {listed} }"
  }
}

// The report counts every guess and missing sample of the stretch, and every repair and failure in
// its range.
pub spec fn StretchReport.is_for(self, album: [u8], chosen: Stretch) -> Bool {
  (signal, end) = (chosen.recording_in(album), chosen.end_in(album))
  @counts.frames == chosen.bytes_in(album).size / frame_size
    and @counts.are_for(chosen.bytes_in(album))
    and @samples_guessed == guess_count(signal, chosen.from, end)
    and @samples_missing == chosen.to - end
    and spots.are_for(@spots, guesses(signal, chosen.from, end), chosen.from)
}

// Whether the whole stretch was played with no guesses, as far as the decoders can tell.
pub fn StretchReport.is_intact(self) -> Bool { @samples_guessed == 0 and @samples_missing == 0 }
