// An album's list of tracks, the rules for what it may hold, and how the lead-in's table has it.
//
// The table starts with a byte for the number of tracks. Then each track has a slot of 73 bytes:
// 8 for its length, low byte first, one for the size of its title, and 64 for the title. All that
// isn't used is zero.

part proofs/contents

import ./lead_in

pub const most_tracks = 99
pub const most_title_bytes = 64

// `length` counts the samples of both channels.
pub data Track { title: Text, length: Int }

// A case that holds a number says which track is at fault, counting from 0.
pub type RecordError =
  | no_tracks
  | too_many_tracks
  | title_too_long(Size)
  | bad_length(Size)
  | album_too_long
  | too_many_samples
  | too_few_samples

RecordError is Shown {
  fn text(self) -> Text {
    match self {
      :no_tracks => "an album needs at least one track"
      :too_many_tracks => "an album can't have more than {most_tracks} tracks"
      :title_too_long(track) => "track {track} has a title of more than {most_title_bytes} bytes"
      :bad_length(track) => "track {track} has an odd or negative number of samples"
      :album_too_long => "the tracks have more samples than an end mark can count"
      :too_many_samples => "there are more samples than the tracks have"
      :too_few_samples => "there are fewer samples than the tracks have"
    }
  }
}

pub spec fn total_length(tracks: [Track]) -> Int { tracks.sum(track => track.length) }

pub spec fn is_allowed(tracks: [Track]) -> Bool {
  1 <= tracks.size <= 99
    and (every track in tracks {
      track.title.size <= 64 and track.length >= 0 and track.length % 2 == 0
    })
    and total_length(tracks) <= 1 << 56
}

// A list of tracks that an album can hold.
pub type Contents { pub readonly tracks: List<Track> }
  claim is_allowed(@tracks)

pub fn Contents.of(tracks: [Track]) -> Contents fails RecordError {
  claim succeeds == is_allowed(tracks)
  claim if succeeds { result.tracks == tracks }

  if tracks.is_empty() { fail :no_tracks }
  if tracks.size > most_tracks { fail :too_many_tracks }
  var total: Size = 0
  for i, track in tracks {
    invariant total == total_length(tracks[..i])

    proof lengths_add_up(tracks, i, tracks.size)
    if track.title.size > most_title_bytes { fail :title_too_long(i) }
    if track.length < 0 or track.length % 2 != 0 { fail :bad_length(i) }
    if track.length > Size.largest() - total { fail :album_too_long }
    total += track.length
  }

  Contents { tracks: tracks.list() }
}

// How many samples come before this track.
pub fn Contents.start_of(self, track: Size) -> Size {
  require track <= @tracks.size
  claim result == total_length(@tracks[..track])

  var start: Size = 0
  for earlier in 0..track {
    invariant start == total_length(@tracks[..earlier])

    proof lengths_add_up(@tracks, earlier, track)
    start += @tracks[earlier].length
  }

  start
}

// How many samples the whole album has.
pub fn Contents.length(self) -> Size {
  claim result == total_length(@tracks)

  @start_of(@tracks.size)
}

const slot_size = 9 + most_title_bytes

// Appends the lead-in of an album with these contents.
internal fn Contents.write(self, edit album: List<u8>) { lead_in.write(@table(), edit album) }

// Returns the contents in an album's lead-in, if it has any.
pub fn read(album: [u8]) -> Contents? { from_table(try lead_in.read(album)) }

fn Contents.table(self) -> List<u8> {
  var table = List.filled(lead_in.table_size, u8(0))
  table[0] = u8(@tracks.size)
  for i, track in @tracks {
    start = 1 + slot_size * i
    table.store_le64(start, u64(track.length))
    table[start + 8] = u8(track.title.size)
    table[start + 9..][..track.title.size].copy_from(track.title)
  }

  table
}

// A table may be forged, so its tracks have to pass the same checks as those that are recorded.
fn from_table(table: [u8]) -> Contents? {
  require table.size == lead_in.table_size

  count = Int(table[0])
  if count > most_tracks { return none }
  var tracks = List<Track>()
  for i in 0..count { tracks.push(try track_in(table[1..].chunk(i, slot_size))) }
  Contents.of(tracks) catch _ { return none }
}

fn track_in(slot: [u8]) -> Track? {
  require slot.size == slot_size

  title = try slot.slice(9, 9 + Int(slot[8]))
  Track { title: try title.utf8(), length: try Int.of(slot.load_le64(0)) }
}
