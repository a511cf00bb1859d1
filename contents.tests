import ./helpers { four_tracks, untitled }
import ./jukebox

test "tracks follow one another with no gaps" {
  contents = Contents.of(four_tracks())
  expect contents.tracks == four_tracks() and contents.length() == 88_190
  expect List.filled_by(4, track => contents.start_of(track)) == [0, 30_010, 30_010, 35_000]
}

test "an album has 1 to 99 tracks" {
  expect Contents.of([]) fails :no_tracks
  expect Contents.of(untitled(List.filled(each(1, 99), 0))) succeeds
  expect Contents.of(untitled(List.filled(100, 0))) fails :too_many_tracks
}

test "a title has up to 64 bytes, however many characters that is" {
  title = each("a".repeat(64), "é".repeat(32))
  expect Contents.of([Track { title, length: 2 }]) succeeds
  expect Contents.of([Track { title: title + "a", length: 2 }]) fails :title_too_long(0)
}

test "a length that's odd or negative is an error" {
  expect Contents.of(untitled([2, each(3, -1, -2, Int.min_value())])) fails :bad_length(1)
}

test "lengths that no end mark could count are an error, and don't overflow" {
  expect Contents.of(untitled([Size.largest() - 2, 2])).length() == Size.largest()
  expect Contents.of(untitled([Size.largest(), 2])) fails :album_too_long
  expect Contents.of(untitled([2, Int.max_value() - 1])) fails :album_too_long
}

type Title = Text where it.size <= 64
type Entries = List<(Title, u32)> where 1 <= it.size <= 99

test "any titles and lengths are read back from a table" (entries: Entries) {
  tracks = entries.map(((title, pairs)) => Track { title, length: 2 * Int(pairs) })
  expect from_table(Contents.of(tracks).table())?.tracks == tracks
}

test "the longest list is read back from a lead-in" {
  var tracks = List.filled(99, Track { title: "\0".repeat(62) + "é", length: 0 })
  tracks[98].length = Size.largest()
  var album = List<u8>()
  Contents.of(tracks).write(edit album)
  expect read(album)?.tracks == tracks
}

test "a forged lead-in whose tracks couldn't be recorded has no contents" {
  (place, byte) = each(
    (0, 0),     // No tracks
    (0, 100),   // Too many
    (0, 255),   // More than the table has room for
    (1, 3),     // An odd length
    (8, 1),     // Too long in all
    (8, 255),   // Too long for an Int
    (9, 65),    // A title that overruns its slot
    (10, 255),  // A title that isn't UTF-8
  )

  var table = Contents.of(four_tracks()).table(), album = List<u8>()
  table[place] = u8(byte)
  lead_in.write(table, edit album)
  expect read(album) is none
}

test "a sound lead-in whose table is all zeros has no contents, but is still an album" {
  var album = List<u8>()
  lead_in.write(List.filled(lead_in.table_size, u8(0)), edit album)
  expect read(album) is none and jukebox.is_album(album)
}
