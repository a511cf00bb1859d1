// Simulated damage to a disc. What a blemish does to a byte depends only on that byte's position,
// so a disc can be damaged a piece at a time, and looks the same each time that it's played.

pub module

must only panic explicitly

import masks
import cpu/simd512

// On average, one byte in this many is damaged.
pub type OneIn = Int where it >= 1

// A scratch turns every byte to noise, and a dropout turns every byte to the given one. Dust
// covers scattered bytes with specks, and a thumbprint does that along its ridges.
pub type Kind = scratch | dropout(u8) | dust(OneIn) | thumbprint(OneIn)

// `start` and `size` are in bytes. Any part that's past the end of the disc does nothing. Blemishes
// with the same seed put their specks in the same places, so give each layer of dust its own.
pub data Blemish { kind: Kind, start: Size, size: Size, seed: u64 = 0 }

const ridge_spacing = 1200
const ridge_width = 160

// Damages a piece of a disc, whose first byte is at `offset`.
pub fn Blemish.apply(self, edit piece: [u8], offset: Size = 0) {
  // Nothing outside the blemish changes.
  claim every i in 0..piece.size {
    @start <= offset + i < @start + @size or piece[i] == old piece[i]
  }

  (from, to) = (max(@start - offset, 0), min(@start + @size - offset, piece.size))
  if from >= to { return }
  key = scramble(@seed)
  match @kind {
    :scratch => scratch(edit piece[from..to], offset + from, key)
    :dropout(level) => piece[from..to].fill(level)
    :dust(one_in) if one_in < group_size =>
      add_specks(edit piece[from..to], offset + from, key, noise_limit(one_in))
    :dust(one_in) => thin_dust(edit piece[from..to], offset + from, key, noise_limit(one_in))
    :thumbprint(one_in) => {
      limit = noise_limit(one_in)
      for ridge in from - (offset + from - @start) % ridge_spacing..to by ridge_spacing {
        (left, right) = (max(ridge, from), min(ridge + ridge_width, to))
        if left < right {
          add_specks(edit piece[left..right], offset + left, key, limit)
        }
      }
    }
  }
}

// A place on the disc. A piece's offset and an index in the piece are each a Size.
const max_position = 1 << 57
type Position = Int where 0 <= it <= max_position

// A byte gets a speck if its noise is no more than this.
fn noise_limit(one_in: OneIn) -> u64 { u64.max_value() / u64(one_in) }

// XOR with the key only shuffles the positions in an aligned group of this many. So within a group,
// the generator's first product is one number plus an entry of `steps`.
const group_size = 64
const steps = make_steps()

fn make_steps() -> [u64; group_size] {
  var table = [u64(0); group_size]
  for k in 0..group_size { table[k] = u64(k) *% golden_ratio }
  table
}

inline fn first_product(group_start: Position, key: u64) -> u64 {
  spread((key ^ u64(group_start)) & ~u64(group_size - 1))
}

simd fn scratch(edit bytes: [u8], start: Position, key: u64) {
  require start + bytes.size <= max_position

  simd512.enable()

  // Lane k works out bytes 8 * k to 8 * k + 7 of a group, and packs them together.
  var offsets = [[u64(0); 8]; 8]
  for i in 0..8 {
    for k in 0..8 {
      offsets[i][k] = (u64(8 * k + i) ^ (key % group_size)) *% golden_ratio
    }
  }

  for at in -(start % group_size)..bytes.size by group_size {
    first = first_product(start + at, key)
    var packed = [u64(0); 8], noise = [u8(0); group_size]
    for i in 0..8 {
      for k in 0..8 {
        packed[k] |= (finish(mix(first +% offsets[i][k])) & 255) << (8 * i)
      }
    }

    for k in 0..group_size { noise[k] = u8.wrap(packed[k / 8] >> (8 * (k % 8))) }
    if 0 <= at <= bytes.size - group_size {
      for k in 0..group_size { bytes[at + k] = noise[k] }
    } else {
      (from, to) = (max(at, 0), min(at + group_size, bytes.size))
      bytes[from..to].copy_from(noise[from - at..to - at])
    }
  }
}

simd fn add_specks(edit bytes: [u8], start: Position, key: u64, limit: u64) {
  simd512.enable()
  for i, edit byte in bytes { byte = specked(byte, scramble(key ^ u64(start + i)), limit) }
}

// The high bits of the noise decide whether a byte gets a speck, and the low bits decide how that
// reads. It hides what's under it, so it can't cancel an earlier one, and it shows on silence.
inline fn specked(byte: u8, noise: u64, limit: u64) -> u8 {
  if noise <= limit { u8(1 + u16.wrap(noise) % 255) } else { byte }
}

const groups_at_once = 64

// Thin dust misses nearly every byte, and it's cheaper to rule a byte out than to find its noise.
simd fn thin_dust(edit bytes: [u8], start: Position, key: u64, limit: u64) {
  require start + bytes.size <= max_position

  simd512.enable()
  var at = -(start % group_size), found = [u64(0); groups_at_once]
  while at < bytes.size {
    // The search comes first, so that no branch waits for its multiplications.
    groups = min((bytes.size - at).ceil_div(group_size), groups_at_once)
    for group in 0..groups {
      found[group] = candidates(start + at + group_size * group, key, limit)
    }

    var hit = masks.bitmask_x64(group => found[group] != 0) & (u64.max_value() >> (64 - groups))
    while hit != 0 {
      group = hit.trailing_zeros()
      hit &= hit - 1
      var rest = found[group]
      while rest != 0 {
        i = at + group_size * group + Int((u64(rest.trailing_zeros()) ^ key) % group_size)
        rest &= rest - 1

        // The first and last groups may stick out of the piece.
        if 0 <= i < bytes.size {
          bytes[i] = specked(bytes[i], scramble(key ^ u64(start + i)), limit)
        }
      }
    }

    at += group_size * groups
  }
}

// Returns a bit for each byte of a group that might get a speck. Bit k is for byte k ^ (key % 64).
inline fn candidates(start: Position, key: u64, limit: u64) -> u64 {
  first = first_product(start, key)

  // The generator's last step leaves the top 31 bits alone.
  rough_limit = limit | (u64.max_value() >> 31)
  var found = u64(0)
  for row in 0..8 {
    var bits = u8(0)
    for k in 0..8 {
      bits |= if mix(first +% steps[8 * row + k]) <= rough_limit { u8(1) << k } else { 0 }
    }

    found |= u64(bits) << (8 * row)
  }

  found
}

// One step of the SplitMix64 generator.
inline fn scramble(n: u64) -> u64 { finish(mix(spread(n))) }

const golden_ratio: u64 = 0x9e37_79b9_7f4a_7c15

inline fn spread(n: u64) -> u64 { (n +% 1) *% golden_ratio }

inline fn mix(n: u64) -> u64 {
  mixed = (n ^ (n >> 30)) *% 0xbf58_476d_1ce4_e5b9
  (mixed ^ (mixed >> 27)) *% 0x94d0_49bb_1331_11eb
}

inline fn finish(n: u64) -> u64 { n ^ (n >> 31) }
