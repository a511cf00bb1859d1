import random
import ./helpers { noise }
import ./plain

fn smoothed(samples: [i16], marks: [Marks]) -> List<i16> {
  var block = List.filled(24, i16(1))
  smooth(samples, marks, edit block)
  block
}

// Cuts 72 samples into three blocks, and smooths the middle one.
fn smooth_middle(samples: [i16], is_bad: [Bool]) -> List<i16> {
  var marks: [Marks; 3] = [all_good; 3]
  for i in 0..72 { marks[i / 24] |= u32(is_bad[i]) << (i % 24) }
  smoothed(samples, marks)
}

test "a ramp is restored across any short gap, whatever the other channel has" {
  ramp = List.filled_by(72, i => if i % 2 == 0 { i16(100 * i) } else { -32768 })
  for gap in 1..=11 {
    for start in 1..36 - gap {
      is_bad = List.filled_by(72, i => i % 2 == 0 and start <= i / 2 < start + gap)
      damaged = List.filled_by(72, i => if is_bad[i] { 32767 } else { ramp[i] })
      expect smooth_middle(damaged, is_bad) == ramp[24..48]
    }
  }
}

test "a long gap fades out, and fades in again" {
  loud = [i16(1200); 72]
  fade = List.filled_by(24, i => i16(1100 - 100 * (i / 2)))
  expect smoothed(loud, [all_good, all_bad, all_bad]) == fade
  expect smoothed(loud, [all_bad, all_bad, all_bad]) == List.filled(24, i16(0))
  expect smoothed(loud, [all_bad, all_bad, all_good]) == fade.reversed()
}

test "smoothing matches the plain version" (seed: u32) {
  var rng = random.new(seed)
  for share in [0.1, 0.5, 0.9, 0.97] {
    samples = noise(72, edit rng)
    is_bad = samples.map(_ => rng.chance(share))
    expect smooth_middle(samples, is_bad) == plain.smooth(samples, is_bad)[24..48]
  }
}

test "a mean rounds toward zero" (a: i16, b: i16) { expect mean(a, b) == (Int(a) + b) / 2 }
