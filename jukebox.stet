// Carries 16-bit stereo audio through the scratches, dust and thumbprints of a simulated optical
// disc, by cross-interleaved Reed-Solomon coding. layout.stet describes the disc.

pub module

// Every index, shift and sum in the codec has to be proved safe, whatever is on the disc.
must only panic explicitly

import ./album_recorder
import ./audio
import ./contents
import ./decoder
import ./disc_kind
import ./layout
import ./lead_in
import ./playback
import ./player
import ./recorder
import ./recording
import ./reports
import ./spots
import ./stretch
import ./stretch_player

pub type Recorder = recorder.Recorder
pub type Player = player.Player
pub type Audio = audio.Audio
pub type Report = reports.Report
pub type Counts = decoder.Counts
pub type Spot = spots.Spot

pub type Track = contents.Track
pub type Contents = contents.Contents
pub type AlbumRecorder = album_recorder.AlbumRecorder
pub type RecordError = contents.RecordError
pub type Stretch = stretch.Stretch
pub type StretchError = stretch.StretchError
pub type StretchPlayer = stretch_player.StretchPlayer
pub type StretchReport = reports.StretchReport
pub type ByteRange = stretch.ByteRange

// An album is this many bytes of lead-in, and then a plain disc of all its samples.
pub const lead_in_size = lead_in.size

// A report lists at most this many rough spots. Then the last takes in every later guess.
pub const max_spots = spots.max_spots

// Records a whole disc at once. A Recorder does the same a piece at a time.
pub fn record(samples: [i16]) -> List<u8> {
  claim result.size == layout.disc_size(samples.size)
  claim result == recording.disc_of(samples)

  var disc = List<u8>(), writer = Recorder.new()
  disc.reserve(layout.disc_size(samples.size))
  writer.record(samples, edit disc)
  writer.finish(edit disc)
  disc
}

// Plays a whole disc at once. A Player does the same a piece at a time.
pub fn play(disc: [u8]) -> (Audio, Report) {
  spec signal = playback.whole(disc)
  claim result.0.samples == playback.sound(signal, 0, signal.size)
  claim result.0.is_guessed == playback.guesses(signal, 0, signal.size)
  claim result.1.is_for(disc)

  // The report counts every mark, and says where they are.
  claim result.1.samples_guessed == result.0.is_guessed.count(it => it)
  claim spots.are_for(result.1.spots, result.0.is_guessed, 0)

  proof playback.later_bytes_change_nothing(disc, disc, 0)
  var audio = Audio.new(), reader = Player.new()
  reader.play(disc, edit audio)
  report = reader.finish(edit audio)
  (audio, report)
}

// Records a whole album at once. An AlbumRecorder does the same a piece at a time.
pub fn record_album(tracks: [Track], samples: [i16]) -> List<u8> fails RecordError {
  claim succeeds == (contents.is_allowed(tracks) and samples.size == contents.total_length(tracks))
  claim if succeeds { result == album_recorder.album_of(tracks, samples) }

  var album = List<u8>()
  var writer = AlbumRecorder.new(tracks, edit album)
  album.reserve(layout.disc_size(samples.size))
  writer.record(samples, edit album)
  writer.finish(edit album)
  album
}

// Returns an album's tracks, or none if it has no lead-in that can be read. This only looks at the
// first `lead_in_size` bytes.
pub fn read_contents(album: [u8]) -> Contents? { contents.read(album) }

// Says whether a disc starts with a lead-in, which has to be skipped even if its contents are lost.
// This only looks at the first `lead_in_size` bytes. A wholly ruined lead-in isn't recognised.
pub fn is_album(disc: [u8]) -> Bool {
  claim result == (read_contents(disc) is not none or disc_kind.has_more_lead_in_frames(disc))

  disc_kind.looks_like_album(disc) or read_contents(disc) is not none
}

// Plays a stretch of an album that's all in memory, and may be cut short. A StretchPlayer does the
// same a piece at a time, from just the bytes that it needs.
pub fn play_stretch(album: [u8], chosen: Stretch) -> (Audio, StretchReport) {
  claim chosen.is_played_as(album, result.0.samples, result.0.is_guessed)
  claim result.1.is_for(album, chosen)

  var audio = Audio.new(), reader = StretchPlayer.new(chosen)
  reader.play(album[min(reader.range.start, album.size)..], edit audio)
  proof stretch.range_is_enough(album, chosen, reader.given)
  report = reader.finish(edit audio)
  (audio, report)
}
