// Simulated damage to a disc. What a blemish does to a byte depends only on that byte's position,
// so a disc can be damaged a piece at a time, and looks the same each time that it's played.

pub module

must only panic explicitly

// On average, one byte in this many is damaged.
pub type OneIn = Int where it >= 1

// A scratch turns every byte to noise, and a dropout turns every byte to the given one. Dust
// changes scattered bytes, and a thumbprint does that along its ridges.
pub type Kind = scratch | dropout(u8) | dust(OneIn) | thumbprint(OneIn)

// `start` and `size` are in bytes. Any part that's past the end of the disc does nothing.
pub data Blemish { kind: Kind, start: Size, size: Size, seed: u64 = 0 }

const ridge_spacing = 1200
const ridge_width = 160

// Damages a piece of a disc, whose first byte is at `offset`.
pub fn Blemish.apply(self, edit piece: [u8], offset: Size = 0) {
  // Nothing outside the blemish changes.
  claim every i in 0..piece.size {
    @start <= offset + i < @start + @size or piece[i] == old piece[i]
  }

  key = scramble(@seed)
  for i in max(@start - offset, 0)..min(@start + @size - offset, piece.size) {
    depth = offset + i - @start
    noise = scramble(key ^ u64(offset + i))
    piece[i] = match @kind {
      :scratch => u8.wrap(noise)
      :dropout(level) => level
      :dust(one_in) => speck(piece[i], noise, one_in)
      :thumbprint(one_in) if depth % ridge_spacing < ridge_width => speck(piece[i], noise, one_in)
      :thumbprint(_) => piece[i]
    }
  }
}

// The high bits of the noise decide whether the byte changes, and the low bits decide how.
fn speck(byte: u8, noise: u64, one_in: OneIn) -> u8 {
  if noise.mul_high(u64(one_in)) == 0 { byte ^ u8(1 + u16.wrap(noise) % 255) } else { byte }
}

// One step of the SplitMix64 generator.
fn scramble(n: u64) -> u64 {
  var mixed = (n +% 1) *% 0x9e37_79b9_7f4a_7c15
  mixed = (mixed ^ (mixed >> 30)) *% 0xbf58_476d_1ce4_e5b9
  mixed = (mixed ^ (mixed >> 27)) *% 0x94d0_49bb_1331_11eb
  mixed ^ (mixed >> 31)
}
