import ./helpers { four_tracks, untitled }

test "tracks follow one another with no gaps" {
  contents = Contents.of(four_tracks())
  expect contents.tracks == four_tracks() and contents.length() == 88_190
  expect List.filled_by(4, track => contents.start_of(track)) == [0, 30_010, 30_010, 35_000]
}

test "an album has 1 to 99 tracks" {
  expect Contents.of([]) fails :no_tracks
  expect Contents.of(untitled(List.filled(each(1, 99), 0))) succeeds
  expect Contents.of(untitled(List.filled(100, 0))) fails :too_many_tracks
}

test "a title has up to 64 bytes, however many characters that is" {
  title = each("a".repeat(64), "é".repeat(32))
  expect Contents.of([Track { title, length: 2 }]) succeeds
  expect Contents.of([Track { title: title + "a", length: 2 }]) fails :title_too_long(0)
}

test "a length that's odd or negative is an error" {
  expect Contents.of(untitled([2, each(3, -1, -2, Int.min_value())])) fails :bad_length(1)
}

test "lengths that no end mark could count are an error, and don't overflow" {
  expect Contents.of(untitled([Size.largest() - 2, 2])).length() == Size.largest()
  expect Contents.of(untitled([Size.largest(), 2])) fails :album_too_long
  expect Contents.of(untitled([2, Int.max_value() - 1])) fails :album_too_long
}
