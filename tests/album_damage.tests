// Compares stretches of damaged albums with a slow, plain version that plays the whole album.

import jukebox { Contents, Counts, Stretch, StretchPlayer, record_album }
import random
import jukebox/blemishes { Blemish, Kind }
import ../helpers { noise, untitled }
import ../piecemeal { Piecemeal, play_in_pieces }
import ../plain

// Gives the player pieces of all sizes, up to the album's end.
fn expect_stretch(album: [u8], chosen: Stretch, whole: plain.Playback, edit rng: random.Rng) {
  range = StretchPlayer.new(chosen).range
  Piecemeal { audio, report, progress, .. } = play_in_pieces(
    () => StretchPlayer.new(chosen),
    album[min(range.start, album.size)..],
    _ => rng.below(1 << (4 + rng.below(11))),
  )

  // Only the last whole block ever waits for `finish`, and only if the bytes stopped early.
  waited = audio.samples.size - (progress.last()?.samples else 0)
  expect waited <= if range.end <= album.size { 0 } else { 24 }

  (from, to) = (min(chosen.from, whole.samples.size), min(chosen.to, whole.samples.size))
  expect audio.samples == whole.samples[from..to] and audio.is_guessed == whole.is_guessed[from..to]
  expect report.samples_guessed == whole.is_guessed[from..to].count(it => it)
  expect report.spots == plain.spots_in(whole.is_guessed[from..to], from)
  expect report.samples_missing == (chosen.to - chosen.from) - (to - from)
  expect report.counts == counts_in(album[min(range.start, album.size)..min(range.end, album.size)])
}

fn counts_in(bytes: [u8]) -> Counts { jukebox.play(bytes).1.counts }

test "under any damage, a stretch is what the whole album has at that place" (seed: u32) {
  var rng = random.new(seed)
  lengths = List.filled_by(1 + rng.below(5), _ => 2 * rng.below(1 << rng.below(11)))
  listed = Contents.of(untitled(lengths))
  var album = record_album(listed.tracks, noise(listed.length(), edit rng))
  kinds: [Kind; 4] = [:scratch, :dropout(0), :dust(12), :thumbprint(2)]
  for _ in 0..rng.below(3) {
    start = 65_536 + rng.below(album.size - 65_536)
    Blemish { kind: kinds[rng.below(4)], start, size: rng.below(9000), seed: rng.next() }.apply(
      edit album
    )
  }

  match rng.below(3) {
    0 => album.truncate(album.size - rng.below(3 * listed.length() + 200))
    1 => album.append(rng.bytes(rng.below(6000)))
    else => {}
  }

  whole = plain.play_album(album[65_536..], listed.length())
  for track, length in lengths {
    last = track + rng.below(lengths.size - track)
    expect_stretch(
      album,
      Stretch.of(listed, track, 2 * rng.below(length / 2 + 1), last),
      whole,
      edit rng,
    )
  }
}

// The end mark is good here, and the padding is silent, so a guess that rested on either would
// show.
test "a guess rests on samples outside its stretch, but not on padding or the end mark" {
  var rng = random.new(1)
  listed = Contents.of(untitled([46, 26, each(0, 2, 22, 24)]))
  var album = record_album(listed.tracks, noise(listed.length(), edit rng))

  // This takes the first or the last nine lanes of each block of audio, and at most eight of the
  // end mark.
  blocks = listed.length().ceil_div(24)
  first_step = each(0, 47)
  for step in first_step..first_step + 9 { album[65_536 + 64 * 4 * step..][..64 * blocks].fill(0) }

  whole = plain.play_album(album[65_536..], listed.length())
  expect whole.is_guessed.last_items(24).has(true)
  for track, listing in listed.tracks {
    for skip in 0..=listing.length by 2 {
      expect_stretch(album, Stretch.of(listed, track, skip), whole, edit rng)
    }
  }
}
