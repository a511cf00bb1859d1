import random
import ./helpers { pieces }

fn on_blank_disc(blemish: Blemish, size: Size) -> List<u8> {
  var disc = List.filled(size, u8(0))
  blemish.apply(edit disc)
  disc
}

test "a dropout covers just its own bytes, and stops at the end of the disc" {
  expect on_blank_disc(Blemish { kind: :dropout(7), start: 1, size: 2 }, 4) == [0, 7, 7, 0]
  expect on_blank_disc(Blemish { kind: :dropout(7), start: 3, size: 1 << 56 }, 4) == [0, 0, 0, 7]
  expect on_blank_disc(Blemish { kind: :dropout(7), start: 1 << 56, size: 9 }, 4) == [0, 0, 0, 0]
}

test "a scratch is noise, which depends on its seed" {
  scratch = Blemish { kind: :scratch, start: 0, size: 5000 }
  disc = on_blank_disc(scratch, 5000)
  expect Set.of(disc).size == 256
  expect disc != on_blank_disc(Blemish { ..scratch, seed: 1 }, 5000)
}

test "dust is as thick as it was asked to be" {
  disc = on_blank_disc(Blemish { kind: :dust(100), start: 0, size: 100_000 }, 100_000)
  expect 900 <= disc.count(byte => byte != 0) <= 1100
}

test "a thumbprint only touches its ridges" {
  disc = on_blank_disc(Blemish { kind: :thumbprint(1), start: 50, size: 3000 }, 5000)
  for i, byte in disc {
    expect (byte != 0) == (i is 50..=209 | 1250..=1409 | 2450..=2609)
  }
}

test "a second patch of dust doesn't wipe off the first" {
  var disc = on_blank_disc(Blemish { kind: :dust(100), start: 0, size: 20_000 }, 20_000)
  specks = disc.count(byte => byte != 0)
  Blemish { kind: :dust(100), start: 5000, size: 10_000 }.apply(edit disc)
  expect disc.count(byte => byte != 0) >= specks
}

// A blemish can't know what was recorded, so it's right for at most one of a byte's 256 values.
test "later blemishes only undo damage by chance" (seed: u32) {
  var rng = random.new(seed)
  damage = List.filled_by(2 + rng.below(3), _ => Blemish {
    kind: match rng.below(5) {
      0 => :scratch
      1 => :dropout(u8.wrap(rng.next()))
      2 => :dust(1 + rng.below(4))
      3 => :dust(60 + rng.below(10))
      else => :thumbprint(1 + rng.below(4))
    },
    start: rng.below(16),
    size: 32 + rng.below(32),
    seed: u64(rng.chance(0.2)),
  })

  var times_undone = [0; 64]
  for recorded in 0..256 {
    var disc = [u8(recorded); 64], was_wrong = [false; 64]
    for blemish in damage {
      blemish.apply(edit disc)
      for i, byte in disc {
        if byte != recorded { was_wrong[i] = true }
      }
    }

    for i, byte in disc { times_undone[i] += Int(was_wrong[i] and byte == recorded) }
  }

  expect times_undone.all(times => times <= 1)
}

test "damage doesn't depend on the pieces" (kind: Kind, start: u8, seed: u64, sizes: List<u8>) {
  blemish = Blemish { kind, start, size: 1300, seed }
  var disc = List.filled(2000, u8(0))
  for (from, to) in pieces(2000, sizes) { blemish.apply(edit disc[from..to], from) }
  expect disc == on_blank_disc(blemish, 2000)
}

// The plain version works out each byte by itself.
fn plain_damage(blemish: Blemish, byte: u8, position: Int) -> u8 {
  depth = position - blemish.start
  if not (0 <= depth < blemish.size) { return byte }
  noise = plain_splitmix(plain_splitmix(blemish.seed) ^ u64(position))
  one_in = match blemish.kind {
    :scratch => return u8.wrap(noise)
    :dropout(level) => return level
    :dust(n) => n
    :thumbprint(n) => if depth % 1200 < 160 { n } else { return byte }
  }

  if noise.mul_high(u64(one_in)) == 0 { u8(1 + u16.wrap(noise) % 255) } else { byte }
}

fn plain_splitmix(n: u64) -> u64 {
  a = (n +% 1) *% 0x9e37_79b9_7f4a_7c15
  b = (a ^ (a >> 30)) *% 0xbf58_476d_1ce4_e5b9
  c = (b ^ (b >> 27)) *% 0x94d0_49bb_1331_11eb
  c ^ (c >> 31)
}

fn expect_plain_damage(blemish: Blemish, offset: Size, size: Size) {
  original = List.filled_by(size, i => u8.wrap(i))
  var piece = copy original
  blemish.apply(edit piece, offset)
  expect piece == List.filled_by(size, i => plain_damage(blemish, original[i], offset + i))
}

test "any blemish matches the plain version" (blemish: Blemish, skipped: i16, size: u8) {
  expect_plain_damage(blemish, (blemish.start + skipped % 2000).clamp(0, 1 << 56), 8 * Int(size))
}

test "dust and thumbprints of each thickness match the plain version" (seed: u64, start: u16) {
  for one_in in [1, 2, 4, 100, 300, 1000] {
    for kind in [Kind.dust(one_in), Kind.thumbprint(one_in)] {
      expect_plain_damage(Blemish { kind, start, size: 4000, seed }, Int(start) + 77, 3000)
    }
  }
}

test "a scratch matches the plain version wherever it starts and ends" (
  seed: u64,
  start: u8,
  size: u8,
) {
  expect_plain_damage(Blemish { kind: :scratch, start, size, seed }, 3, 520)
}
