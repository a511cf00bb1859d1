// An album's list of tracks, and the rules for what it may hold.

pub const most_tracks = 99
pub const most_title_bytes = 64

// `length` counts the samples of both channels.
pub data Track { title: Text, length: Int }

// A case that holds a number says which track is at fault, counting from 0.
pub type RecordError =
  | no_tracks
  | too_many_tracks
  | title_too_long(Size)
  | bad_length(Size)
  | album_too_long

RecordError is Shown {
  fn text(self) -> Text {
    match self {
      :no_tracks => "an album needs at least one track"
      :too_many_tracks => "an album can't have more than {most_tracks} tracks"
      :title_too_long(track) => "track {track} has a title of more than {most_title_bytes} bytes"
      :bad_length(track) => "track {track} has an odd or negative number of samples"
      :album_too_long => "the tracks have more samples than an end mark can count"
    }
  }
}

// A list of tracks that an album can hold.
pub type Contents { pub readonly tracks: List<Track> }

pub fn Contents.of(tracks: [Track]) -> Contents fails RecordError {
  if tracks.is_empty() { fail :no_tracks }
  if tracks.size > most_tracks { fail :too_many_tracks }
  var total: Size = 0
  for i, track in tracks {
    if track.title.size > most_title_bytes { fail :title_too_long(i) }
    if track.length < 0 or track.length % 2 != 0 { fail :bad_length(i) }
    if track.length > Size.largest() - total { fail :album_too_long }
    total += track.length
  }

  Contents { tracks: tracks.list() }
}

// How many samples come before this track.
pub fn Contents.start_of(self, track: Size) -> Size {
  require track <= @tracks.size

  @tracks[..track].sum(earlier => earlier.length)
}

// How many samples the whole album has.
pub fn Contents.length(self) -> Size { @start_of(@tracks.size) }
