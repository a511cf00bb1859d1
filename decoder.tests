import random
import ./helpers { noise }
import ./plain

fn sealed(size: Size, edit rng: random.Rng) -> Frame {
  var word: Frame = [0; 64]
  word[..size].copy_from(rng.bytes(size))
  reed_solomon.seal(edit word[..size])
  word
}

test "the inner decoder trusts three repairs, and makes a fourth but distrusts it" (seed: u32) {
  var rng = random.new(seed), counts = Counts {}
  for errors in 0..=5 {
    original = sealed(64, edit rng)
    var frame = copy original
    for i in 0..errors { frame[13 * i] ^= u8(1 + rng.below(255)) }
    expect repair_frame(edit frame, edit counts) == (errors <= 3)
    if errors <= 4 { expect frame == original }
  }

  expect counts == Counts { frames_repaired: 3, frames_distrusted: 2 }
}

test "a frame of one repeated byte is never trusted" {
  for byte in 0..256 {
    var frame: Frame = [u8(byte); 64], counts = Counts {}
    expect not repair_frame(edit frame, edit counts)
  }
}

test "the outer decoder repairs every mix within its limit" (seed: u32) {
  var rng = random.new(seed)
  for errors in 0..=4 {
    for erased in 0..=8 - 2 * errors {
      original = sealed(56, edit rng)
      var word = copy original, counts = Counts {}, erasures = u64(0)
      for i, lane in rng.sample(List.filled_by(56, i => i), errors + erased) {
        word[lane] ^= u8(1 + rng.below(255))
        erasures |= u64(i < erased) << lane
      }

      expect repair_block(edit word, erasures, edit counts) == all_good and word == original
      expect counts == Counts { blocks_repaired: Int(errors + erased > 0) }
    }
  }
}

test "with too many erasures, three errors are repaired, and four mark the erased samples" {
  var rng = random.new(1), counts = Counts {}
  original = sealed(56, edit rng)
  erasures = u64(0b1_1111_1111) << 3
  var word = copy original
  for lane in 3..6 { word[lane] ^= 1 }
  expect repair_block(edit word, erasures, edit counts) == all_good and word == original

  for lane in 3..7 { word[lane] ^= 1 }
  is_bad = repair_block(edit word, erasures, edit counts)
  expect is_bad == 0b11_1110
  expect counts == Counts { blocks_repaired: 1, blocks_failed: 1 }
}

test "a failure that the erasures don't explain marks the whole block" {
  var rng = random.new(1), counts = Counts {}
  var word = sealed(56, edit rng)
  for lane in 0..8 { word[lane] ^= 1 }
  expect repair_block(edit word, 0b111_1111, edit counts) == all_bad
  expect counts == Counts { blocks_failed: 1 }
}

test "blocks come out in order, once the delay lines have filled" {
  var rng = random.new(1), decoder = Decoder.new()
  samples = noise(48, edit rng)
  bytes = plain.record(samples)
  disc: Disc = proof_only(bytes)
  blocks = bytes.chunks(64).filter_map(frame => decoder.decode(frame, disc))
  expect blocks.size == 3 and blocks.all(block => block.is_bad == all_good)
  expect blocks[..2].flat_map(block => block.samples.list()) == samples
  expect decoder.counts == Counts { frames: 223 }
}
