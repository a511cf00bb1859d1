// A program that adds the package can only print a report that has its own `is Shown` line. That
// rule doesn't apply here, so these tests call `text`, which a type only has if it has such a line.

import jukebox { Report, Spot, StretchReport }

fn expect_all(printed: Str, fields: [Text], spots: [Spot]) {
  expect fields.all(field => printed.contains(field))
  expect printed.contains(spots.map(spot => "{spot}").join(", "))
  expect printed.count("Spot") == spots.size
}

test "any report prints every field and spot" (report: Report) {
  Report { counts, samples_guessed, is_end_found, spots } = report
  fields = ["{counts}", "samples_guessed: {samples_guessed},", "is_end_found: {is_end_found},"]
  expect_all(report.text(), fields, spots)
}

test "so does any stretch's report" (report: StretchReport) {
  StretchReport { counts, samples_guessed, samples_missing, spots } = report
  fields = [
    "{counts}",
    "samples_guessed: {samples_guessed},",
    "samples_missing: {samples_missing},",
  ]
  expect_all(report.text(), fields, spots)
}

test "a full list of spots is printed to its end" {
  spots = List.filled_by(jukebox.max_spots, i => Spot {
    first: 100_000 * i,
    last: 100_000 * i,
    guessed: 1,
  })

  counts = jukebox.Counts {}
  expect_all(Report { counts, samples_guessed: 0, is_end_found: true, spots }.text(), [], spots)
  expect_all(
    StretchReport { counts, samples_guessed: 0, samples_missing: 0, spots }.text(),
    [],
    spots,
  )
}
