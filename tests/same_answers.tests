// Compares everything that the player gives with the plain version, even where both are fooled.

import jukebox { Player, record }
import random
import jukebox/blemishes { Blemish, Kind }
import ../helpers { imitation, noise }
import ../piecemeal { Piecemeal, play_in_pieces }
import ../plain { Playback }

// Plays a disc in pieces of up to `longest` bytes.
fn expect_plain_playback(disc: [u8], longest: Size, edit rng: random.Rng) {
  expected = plain.play(disc)
  Piecemeal { audio, report, progress, .. } =
    play_in_pieces(() => Player.new(), disc, _ => 1 + rng.below(longest))
  for so_far in progress {
    expect so_far.frames == so_far.bytes / 64 and so_far.samples == expected.ready(so_far.frames)
  }

  counts = report.counts
  expect report.samples_guessed == audio.is_guessed.count(it => it)
  expect report.spots == plain.spots_in(expected.is_guessed)
  expect expected == Playback {
    ..expected,
    samples: audio.samples,
    is_guessed: audio.is_guessed,
    frames_repaired: counts.frames_repaired,
    frames_distrusted: counts.frames_distrusted,
    blocks_repaired: counts.blocks_repaired,
    blocks_failed: counts.blocks_failed,
    is_end_found: report.is_end_found,
  }
}

test "each kind of wear is played as the plain version plays it" {
  (kind, size) = each<(Kind, Int)>(
    (:dust(1000), 60_000),
    (:dust(25), 60_000),
    (:dust(12), 60_000),
    (:scratch, 1900),
    (:scratch, 6000),
    (:scratch, 16_000),
    (:thumbprint(4), 20_000),
  )

  var rng = random.new(size)
  var disc = record(noise(20_001, edit rng))
  Blemish { kind, start: 18_000, size }.apply(edit disc)
  expect_plain_playback(disc, each(300, 30_000), edit rng)
}

test "any mix of damage is played as the plain version plays it" (seed: u32) {
  var rng = random.new(seed)
  var disc = record(noise(rng.below(5000), edit rng))
  for _ in 0..rng.below(5) {
    size = rng.below(disc.size >> rng.below(6))
    start = rng.below(disc.size - size)
    kind: Kind = match rng.below(5) {
      0 => :scratch
      1 => :dropout(u8.wrap(rng.next()))
      2 => :dust(1 + rng.below(60))
      3 => :thumbprint(1 + rng.below(10))
      else => {
        // Frames in the wrong place fool the inner decoder, and leave errors for the outer one.
        disc.copy_items(rng.below(disc.size - size).round_down(64), start.round_down(64), size / 4)
        continue
      }
    }

    Blemish { kind, start, size, seed: rng.next() }.apply(edit disc)
  }

  if rng.chance(0.2) { disc.truncate(disc.size - rng.below(3000)) }
  expect_plain_playback(disc, 1 << (6 + rng.below(10)), edit rng)
}

test "any mix of imitations, damage and extra bytes ends where the plain version ends" (seed: u32) {
  var rng = random.new(seed)
  var samples = noise(rng.below(3000), edit rng)
  for block in 0..samples.size / 24 {
    // About half of these have a count that fits.
    count = max(24 * block + 12 - rng.below(48), 0)
    if rng.chance(0.03) { samples.chunk(block, 24).copy_from(imitation(count)) }
  }

  var disc = record(samples)
  start = max(disc.size - rng.below(16_000), 0)
  Blemish { kind: :scratch, start, size: rng.below(4000), seed: rng.next() }.apply(edit disc)
  if rng.chance(0.2) { disc.truncate(disc.size - rng.below(3000)) }
  disc.append(rng.bytes(rng.below(4500)))
  expect_plain_playback(disc, 1 << (6 + rng.below(10)), edit rng)
}
