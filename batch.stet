// The codec works on 64 words at a time, side by side. A row holds the same byte of each word, so
// one vector instruction does a step for all of them.

import masks
import ./layout { Lane, block_samples, frame_size }
import ./proofs/polynomials { bytes_by }

pub const width = 64

// How many bytes a batch of frames has, and how many samples a batch of blocks has.
pub const size = width * frame_size
pub const sample_count = width * block_samples

pub type Row = [u8; width]

// Row p holds byte p of each word. An outer word leaves the last 8 rows unused.
pub type Batch = [Row; frame_size]

pub type Place = Int where 0 <= it < frame_size
pub type Column = Int where 0 <= it < width

// How many of a batch's columns are in use.
pub type Count = Int where 1 <= it <= width

// A batch takes the same time however few words it has, so fewer than this go one at a time.
pub const fewest = 9

pub const zeros: Row = [0; width]

pub inline fn row_of(item: fn(Column) -> u8) -> Row {
  claim every k in 0..width { result[k] == item(k) }

  var row = zeros
  for k in 0..width { row[k] = item(k) }
  row
}

// Word k's bytes in these rows.
pub spec fn stretch(rows: Batch, k: Int, from: Int, to: Int) -> [u8] {
  opaque

  claim result.size == max(to - from, 0)
  claim if 0 <= k < 64 and 0 <= from and to <= 64 {
    every i in 0..to - from { result[i] == rows[from + i][k] }
  }

  bytes_by(to - from, i => if 0 <= from + i < 64 { polynomials.at(rows[from + i], k) } else { 0 })
}

// A set of columns, with bit k for column k.
pub type Columns = u64

pub inline fn columns_where(test: fn(Column) -> Bool) -> Columns { masks.bitmask_x64(test) }

pub inline fn columns_between(from: Size, to: Size) -> Columns {
  require from < to <= width
  claim every k in 0..64 { has_bit(result, k) == (from <= k < to) }

  (u64.max_value() >> (width - to)) & (u64.max_value() <<% from)
}

pub inline fn has(columns: Columns, k: Column) -> Bool { (columns >> k) & 1 == 1 }

// Returns a's bytes in the given columns, and b's in the rest.
pub inline fn choose(columns: Columns, a: Row, b: Row) -> Row {
  row_of(k => if has(columns, k) { a[k] } else { b[k] })
}

pub inline fn add(a: Row, b: Row) -> Row {
  claim every k in 0..width { result[k] == a[k] ^ b[k] }

  row_of(k => a[k] ^ b[k])
}

// Gives each row to `put`, as soon as it's ready.
pub inline fn load_frames(bytes: [u8], put: fn(Place, Row)) {
  require bytes.size == size

  for group in 0..4 {
    var tile: Tile = [zeros; 16]
    for r in 0..16 {
      tile[r] = row_of(k => bytes[frame_size * (k / 16 * 16 + r) + 16 * group + k % 16])
    }

    turned = transposed(tile)
    for r in 0..16 { put(16 * group + r, turned[r]) }
  }
}

pub inline fn store_frames(rows: Batch, edit bytes: [u8]) {
  require bytes.size == size

  for group in 0..4 {
    var tile: Tile = [zeros; 16]
    for r in 0..16 { tile[r] = rows[16 * group + r] }
    turned = transposed(tile)
    for r in 0..16 {
      for square in 0..4 {
        for k in 0..16 {
          bytes[frame_size * (16 * square + r) + 16 * group + k] = turned[r][16 * square + k]
        }
      }
    }
  }
}

// Does the same for the 48 rows of a batch of blocks.
pub inline fn load_blocks(samples: [i16], put: fn(Lane, Row)) {
  require samples.size == sample_count

  for group in 0..3 {
    var tile: Tile = [zeros; 16]
    for r in 0..16 {
      var pairs = [u16(0); 32]
      for k in 0..32 {
        pairs[k] = u16.wrap(samples[block_samples * (k / 8 * 16 + r) + 8 * group + k % 8])
      }

      tile[r] = row_of(k => u8.wrap(pairs[k / 2] >> (8 * (k % 2))))
    }

    turned = transposed(tile)
    for r in 0..16 { put(16 * group + r, turned[r]) }
  }
}

pub inline fn store_blocks(edit samples: [i16], get: fn(Lane) -> Row) {
  require samples.size == sample_count

  for group in 0..3 {
    var tile: Tile = [zeros; 16]
    for r in 0..16 { tile[r] = get(16 * group + r) }
    turned = transposed(tile)
    for r in 0..16 {
      var pairs = [i16(0); 32]
      for k in 0..32 {
        pairs[k] = i16.wrap(u16(turned[r][2 * k]) | (u16(turned[r][2 * k + 1]) << 8))
      }

      for square in 0..4 {
        for k in 0..8 {
          samples[block_samples * (16 * square + r) + 8 * group + k] = pairs[8 * square + k]
        }
      }
    }
  }
}

// Four squares of 16 by 16 bytes, side by side. Shuffles are cheapest within 16 bytes.
type Tile = [Row; 16]

// Transposes each square.
inline fn transposed(tile: Tile) -> Tile { riffled(riffled(riffled(riffled(tile)))) }

// Shuffles the top half of each square into its bottom half, like a pack of cards.
inline fn riffled(tile: Tile) -> Tile {
  var mixed: Tile = [zeros; 16]
  for r in 0..8 {
    for half in 0..2 {
      mixed[2 * r + half] = row_of(k => {
        at = k / 16 * 16 + 8 * half + k % 16 / 2
        if k % 2 == 0 { tile[r][at] } else { tile[r + 8][at] }
      })
    }
  }

  mixed
}
