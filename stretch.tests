import ./helpers { four_tracks, three_tracks, untitled }

fn four() -> Contents { Contents.of(four_tracks()) }

fn samples_of(chosen: Stretch) -> (Int, Int) { (chosen.from, chosen.to) }

test "a stretch runs to the end of its track, or of a later one" {
  expect samples_of(Stretch.of(four(), 0)) == (0, 30_010)
  expect samples_of(Stretch.of(four(), 1)) == (30_010, 30_010)
  expect samples_of(Stretch.of(four(), 2, skip: 1000)) == (31_010, 35_000)
  expect samples_of(Stretch.of(four(), 2, skip: 4990, last_track: 2)) == (35_000, 35_000)
  expect samples_of(Stretch.of(four(), 0, skip: 30_010, last_track: 3)) == (30_010, 88_190)
}

test "any other choice is an error" {
  track = each(4, -1, Int.max_value(), Int.min_value())
  expect Stretch.of(four(), track) fails :no_such_track
  expect Stretch.of(four(), 0, last_track: track) fails :no_such_track
  expect Stretch.of(four(), 2, skip: each(1, 4992, -2, Int.max_value())) fails :bad_start
  expect Stretch.of(four(), 2, skip: 4992, last_track: 3) fails :bad_start
  expect Stretch.of(four(), 2, last_track: each(0, 1)) fails :ends_before_start
}

test "an error says what's wrong with the choice" {
  var printed = ""
  _ = Stretch.of(Contents.of(three_tracks()), 2, last_track: 1) catch e { printed = "{e}" }
  expect printed == "a stretch can't end with an earlier track than it starts in"
}

test "a range has the stretch's blocks, and one on each side" {
  expect Stretch.of(four(), 0, last_track: 3).range() == ByteRange { start: 65_536, end: 314_880 }

  // These samples lie in blocks 1,292 to 1,458.
  range = Stretch.of(four(), 2, skip: 1000).range()
  expect range == ByteRange { start: 65_536 + 64 * 1291, end: 65_536 + 64 * (1460 + 220) }
  expect range.end - range.start <= 30_640
}

test "an empty stretch needs no bytes" {
  range = each(Stretch.of(four(), 1), Stretch.of(four(), 3, skip: 53_190)).range()
  expect range.start == range.end and range.end <= 314_880
}

test "the end of the longest album has a range" {
  range = Stretch.of(Contents.of(untitled([Size.largest() - 2, 2])), 1).range()
  expect range.end - range.start == 64 * 223
}
