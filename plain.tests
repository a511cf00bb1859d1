// A slow and obvious version of the disc's format, which shares no code with the package.

// The outer word's bytes, from the least delayed to the most.
fn lanes_in_order() -> List<Int> {
  even = [0, 4, 8, 12, 16, 20, 1, 5, 9, 13, 17, 21]
  parity = [24, 25, 26, 27]
  odd = [2, 6, 10, 14, 18, 22, 3, 7, 11, 15, 19, 23]
  (even.list() + parity.list() + odd.list()).flat_map(pair => [2 * pair, 2 * pair + 1])
}

fn times(a: u8, b: u8) -> u8 {
  var product = 0, doubled = Int(a)
  for bit in 0..8 {
    if (b >> bit) & 1 == 1 { product ^= doubled }
    doubled = if doubled >= 128 { (2 * doubled) ^ 0x11d } else { 2 * doubled }
  }

  u8(product)
}

// Long division by the generator polynomial, whose coefficients are also those of a QR code with
// eight check bytes.
fn with_parity(bytes: [u8]) -> List<u8> {
  generator: [u8; 9] = [1, 255, 11, 81, 54, 239, 173, 200, 24]
  var rest = concat([bytes, [u8(0); 8]])
  for i in 0..bytes.size {
    factor = rest[i]
    for j, coefficient in generator { rest[i + j] ^= times(coefficient, factor) }
  }

  concat([bytes, rest[bytes.size..].map(byte => ~byte)])
}

pub fn record(samples: [i16]) -> List<u8> {
  var bytes = List<u8>()
  for sample in samples { bytes.put_le16(u16.wrap(sample)) }
  while bytes.size % 48 != 0 { bytes.push(0) }
  bytes.extend("Scratchproof Jukebox: end of recording. ")
  bytes.put_le64(u64(samples.size))
  bytes.grow_by(220 * 48, 0)
  words = bytes.chunks(48).map(block => with_parity(block))

  order = lanes_in_order()
  var disc = List<u8>()
  for time in 0..words.size {
    var frame = [u8(0); 56]
    for steps, lane in order {
      if time >= 4 * steps { frame[lane] = words[time - 4 * steps][lane] }
    }

    disc.append(with_parity(frame))
  }

  disc
}
