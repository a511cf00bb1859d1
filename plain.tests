// A slow and obvious version of the disc's format, which shares no code with the package.

// The outer word's bytes, from the least delayed to the most.
fn lanes_in_order() -> List<Int> {
  even = [0, 4, 8, 12, 16, 20, 1, 5, 9, 13, 17, 21]
  parity = [24, 25, 26, 27]
  odd = [2, 6, 10, 14, 18, 22, 3, 7, 11, 15, 19, 23]
  (even.list() + parity.list() + odd.list()).flat_map(pair => [2 * pair, 2 * pair + 1])
}

fn times(a: u8, b: u8) -> u8 {
  var product = 0, doubled = Int(a)
  for bit in 0..8 {
    if (b >> bit) & 1 == 1 { product ^= doubled }
    doubled = if doubled >= 128 { (2 * doubled) ^ 0x11d } else { 2 * doubled }
  }

  u8(product)
}

// Long division by the generator polynomial, whose coefficients are also those of a QR code with
// eight check bytes.
fn with_parity(bytes: [u8]) -> List<u8> {
  generator: [u8; 9] = [1, 255, 11, 81, 54, 239, 173, 200, 24]
  var rest = concat([bytes, [u8(0); 8]])
  for i in 0..bytes.size {
    factor = rest[i]
    for j, coefficient in generator { rest[i + j] ^= times(coefficient, factor) }
  }

  mask: [u8; 8] = [0x15, 0x7c, 0x4a, 0x7f, 0xb9, 0x79, 0x37, 0x9e]
  concat([bytes, List.filled_by(8, i => rest[bytes.size + i] ^ mask[i])])
}

pub fn record(samples: [i16]) -> List<u8> {
  var bytes = List<u8>()
  for sample in samples { bytes.put_le16(u16.wrap(sample)) }
  while bytes.size % 48 != 0 { bytes.push(0) }
  bytes.extend("Scratchproof Jukebox: end of recording. ")
  bytes.put_le64(u64(samples.size))
  bytes.grow_by(220 * 48, 0)
  words = bytes.chunks(48).map(block => with_parity(block))

  order = lanes_in_order()
  var disc = List<u8>()
  for time in 0..words.size {
    var frame = [u8(0); 56]
    for steps, lane in order {
      if time >= 4 * steps { frame[lane] = words[time - 4 * steps][lane] }
    }

    disc.append(with_parity(frame))
  }

  disc
}

// Smooths a whole recording at once, one gap at a time.
pub fn smooth(samples: [i16], is_bad: [Bool]) -> List<i16> {
  List.filled_by(samples.size, at => {
    if not is_bad[at] { return samples[at] }
    var left = at, right = at
    while left >= 0 and is_bad[left] { left -= 2 }
    while right < samples.size and is_bad[right] { right += 2 }
    (back, on) = ((at - left) / 2, (right - at) / 2)
    if left >= 0 and right < samples.size and back + on <= 12 {
      return i16((Int(samples[left]) * on + Int(samples[right]) * back) / (back + on))
    }

    fading_out = if left >= 0 and back < 12 { Int(samples[left]) * (12 - back) } else { 0 }
    fading_in = if right < samples.size and on < 12 { Int(samples[right]) * (12 - on) } else { 0 }
    i16((fading_out + fading_in) / 12)
  })
}
