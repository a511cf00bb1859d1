import ./helpers { pieces }

fn on_blank_disc(blemish: Blemish, size: Size) -> List<u8> {
  var disc = List.filled(size, u8(0))
  blemish.apply(edit disc)
  disc
}

test "a dropout covers just its own bytes, and stops at the end of the disc" {
  expect on_blank_disc(Blemish { kind: :dropout(7), start: 1, size: 2 }, 4) == [0, 7, 7, 0]
  expect on_blank_disc(Blemish { kind: :dropout(7), start: 3, size: 1 << 56 }, 4) == [0, 0, 0, 7]
  expect on_blank_disc(Blemish { kind: :dropout(7), start: 1 << 56, size: 9 }, 4) == [0, 0, 0, 0]
}

test "a scratch is noise, which depends on its seed" {
  scratch = Blemish { kind: :scratch, start: 0, size: 5000 }
  disc = on_blank_disc(scratch, 5000)
  expect Set.of(disc).size == 256
  expect disc != on_blank_disc(Blemish { ..scratch, seed: 1 }, 5000)
}

test "dust is as thick as it was asked to be" {
  disc = on_blank_disc(Blemish { kind: :dust(100), start: 0, size: 100_000 }, 100_000)
  expect 900 <= disc.count(byte => byte != 0) <= 1100
}

test "a thumbprint only touches its ridges" {
  disc = on_blank_disc(Blemish { kind: :thumbprint(1), start: 50, size: 3000 }, 5000)
  for i, byte in disc {
    expect (byte != 0) == (i is 50..=209 | 1250..=1409 | 2450..=2609)
  }
}

test "damage doesn't depend on the pieces" (kind: Kind, start: u8, seed: u64, sizes: List<u8>) {
  blemish = Blemish { kind, start, size: 1300, seed }
  var disc = List.filled(2000, u8(0))
  for (from, to) in pieces(2000, sizes) { blemish.apply(edit disc[from..to], from) }
  expect disc == on_blank_disc(blemish, 2000)
}
