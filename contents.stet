// An album's list of tracks, the rules for what it may hold, and how the lead-in's table has it.
//
// The table starts with a byte for the number of tracks. Then each track has a slot of 73 bytes:
// 8 for its length, low byte first, one for the size of its title, and 64 for the title. All that
// isn't used is zero.

import ./lead_in
import ./lead_in_reader
import ./lead_in_reading
import ./proofs/polynomials { at, bytes_by }

pub const most_tracks = 99
pub const most_title_bytes = 64

// `length` counts the samples of both channels.
pub data Track { title: Text, length: Int }

// A case that holds a number says which track is at fault, counting from 0.
pub type RecordError =
  | no_tracks
  | too_many_tracks
  | title_too_long(Size)
  | bad_length(Size)
  | album_too_long
  | too_many_samples
  | too_few_samples

RecordError is Shown {
  fn text(self) -> Text {
    match self {
      :no_tracks => "an album needs at least one track"
      :too_many_tracks => "an album can't have more than {most_tracks} tracks"
      :title_too_long(track) => "track {track} has a title of more than {most_title_bytes} bytes"
      :bad_length(track) => "track {track} has an odd or negative number of samples"
      :album_too_long => "the tracks have more samples than an end mark can count"
      :too_many_samples => "there are more samples than the tracks have"
      :too_few_samples => "there are fewer samples than the tracks have"
    }
  }
}

pub spec fn total_length(tracks: [Track]) -> Int { tracks.sum(track => track.length) }

pub spec fn is_allowed(tracks: [Track]) -> Bool {
  1 <= tracks.size <= 99
    and (every track in tracks {
      track.title.size <= 64 and track.length >= 0 and track.length % 2 == 0
    })
    and total_length(tracks) <= 1 << 56
}

// A list of tracks that an album can hold.
pub type Contents { pub readonly tracks: List<Track> }
  claim is_allowed(@tracks)

pub fn Contents.of(tracks: [Track]) -> Contents fails RecordError {
  claim succeeds == is_allowed(tracks)
  claim if succeeds { result.tracks == tracks }

  if tracks.is_empty() { fail :no_tracks }
  if tracks.size > most_tracks { fail :too_many_tracks }
  var total: Size = 0
  for i, track in tracks {
    if track.title.size > most_title_bytes { fail :title_too_long(i) }
    if track.length < 0 or track.length % 2 != 0 { fail :bad_length(i) }
    if track.length > Size.largest() - total { fail :album_too_long }
    total += track.length
  }

  Contents { tracks: tracks.list() }
}

// How many samples come before this track.
internal fn Contents.start_of(self, track: Size) -> Size {
  require track <= @tracks.size
  claim result == total_length(@tracks[..track])

  var start: Size = 0
  for earlier in 0..track { start += @tracks[earlier].length }

  start
}

// How many samples the whole album has.
pub fn Contents.length(self) -> Size {
  claim result == total_length(@tracks)

  @start_of(@tracks.size)
}

const slot_size = 9 + most_title_bytes

spec fn slot_for(track: Track) -> [u8] {
  opaque

  claim result.size == 73
  claim every p in 0..73 { result[p] == slot_byte(track, p) }

  bytes_by(73, p => slot_byte(track, p))
}

spec fn slot_byte(track: Track, p: Int) -> u8 {
  if p < 8 { return at(u64.wrap(track.length).le_bytes(), p) }
  if p == 8 { u8.wrap(track.title.size) } else { at(track.title.bytes, p - 9) }
}

pub spec fn table_for(tracks: [Track]) -> [u8] {
  opaque

  claim result.size == lead_in.table_size
  claim every i in 0..lead_in.table_size { result[i] == table_byte(tracks, i) }

  bytes_by(lead_in.table_size, i => table_byte(tracks, i))
}

spec fn table_byte(tracks: [Track], i: Int) -> u8 {
  if i <= 0 { return u8.wrap(tracks.size) }
  if i <= 73 * tracks.size { slot_for(tracks[(i - 1) / 73])[(i - 1) % 73] } else { 0 }
}

// Appends the lead-in of an album with these contents.
internal fn Contents.write(self, edit album: List<u8>) {
  claim album == old album + lead_in.bytes_for(table_for(@tracks))

  lead_in.write(@table(), edit album)
}

// Returns the contents in an album's lead-in, if it has any.
pub fn read(album: [u8]) -> Contents? {
  claim result is none or any table: List<u8> { lead_in_reading.fits(album, table) }
  claim every tracks: List<Track> {
    if is_allowed(tracks) and lead_in_reading.is_legible(album, table_for(tracks)) {
      result is some(listed) and listed.tracks == tracks
    }
  }

  claim terminates

  from_table(try lead_in_reader.read(album))
}

spec fn is_table_of(table: [u8], tracks: [Track]) -> Bool {
  is_allowed(tracks) and table == table_for(tracks)
}

fn Contents.table(self) -> List<u8> {
  claim result == table_for(@tracks)

  var table: List<u8> = [u8(@tracks.size)]
  for i, track in @tracks {
    invariant table == table_for(@tracks)[..1 + 73 * i]

    table.extend(to_slot(track))
  }

  table.grow_to(lead_in.table_size, 0)
  table
}

// A table may be forged, so its tracks have to pass the same checks as those that are recorded.
fn from_table(table: [u8]) -> Contents? {
  require table.size == lead_in.table_size
  claim every written: List<Track> {
    if is_table_of(table, written) { result is some(listed) and listed.tracks == written }
  }

  count = Int(table[0])
  if count > most_tracks { return none }
  var tracks = List<Track>()
  for i in 0..count {
    invariant every written: List<Track> {
      if is_table_of(table, written) { written.size == count and tracks == written[..i] }
    }

    slot = table[1..].chunk(i, slot_size)
    prove every written: List<Track> {
      if is_table_of(table, written) { is_slot_of(slot, written[i]) }
    }

    tracks.push(try from_slot(slot))
  }

  Contents.of(tracks) catch _ { return none }
}

fn to_slot(track: Track) -> [u8; slot_size] {
  proved require track.title.size <= most_title_bytes and track.length >= 0
  claim result == slot_for(track)

  var slot = [u8(0); slot_size]
  slot.store_le64(0, u64(track.length))
  slot[8] = u8(track.title.size)
  slot[9..][..track.title.size].copy_from(track.title)
  slot
}

fn from_slot(slot: [u8]) -> Track? {
  require slot.size == slot_size
  claim every track: Track {
    if is_slot_of(slot, track) { result == track }
  }

  title = try slot.slice(9, 9 + Int(slot[8]))
  Track { title: try title.utf8(), length: try Int.of(slot.load_le64(0)) }
}

spec fn is_slot_of(slot: [u8], track: Track) -> Bool {
  track.title.size <= 64 and track.length >= 0 and slot == slot_for(track)
}
