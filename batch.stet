// The codec works on 64 words at a time, side by side. A row holds the same byte of each word, so
// one vector instruction does a step for all of them.

import masks
import ./layout { Lane, block_samples, frame_size }
import ./proofs/polynomials { bytes_by }

pub const width = 64

// How many bytes a batch of frames has, and how many samples a batch of blocks has.
pub const size = width * frame_size
pub const sample_count = width * block_samples

pub type Row = [u8; width]

// Row p holds byte p of each word. An outer word leaves the last 8 rows unused.
pub type Batch = [Row; frame_size]

pub type Place = Int where 0 <= it < frame_size
pub type Column = Int where 0 <= it < width

// How many of a batch's columns are in use.
pub type Count = Int where 1 <= it <= width

// A batch takes the same time however few words it has, so fewer than this go one at a time.
pub const fewest = 9

pub const zeros: Row = [0; width]

pub inline fn row_of(item: fn(Column) -> u8) -> Row {
  var row = zeros
  for k in 0..width { row[k] = item(k) }
  row
}

// Word k's bytes in these rows.
pub spec fn word_bytes(rows: Batch, k: Int, from: Int, to: Int) -> [u8] {
  opaque

  claim result.size == max(to - from, 0)
  claim if 0 <= k < 64 and 0 <= from and to <= 64 {
    every i in 0..to - from { result[i] == rows[from + i][k] }
  }

  bytes_by(to - from, i => if 0 <= from + i < 64 { polynomials.at(rows[from + i], k) } else { 0 })
}

// Word k's bytes in all of these rows.
pub spec fn column(rows: [Row], k: Int) -> [u8] {
  opaque

  claim result.size == rows.size
  claim if 0 <= k < 64 {
    every n in 0..rows.size { result[n] == rows[n][k] }
  }

  rows.map(row => polynomials.at(row, k))
}

// A set of columns, with bit k for column k.
pub type Columns = u64

pub inline fn columns_where(test: fn(Column) -> Bool) -> Columns { masks.bitmask_x64(test) }

pub inline fn columns_between(from: Size, to: Size) -> Columns {
  require from < to <= width
  claim every k in 0..64 { has_bit(result, k) == (from <= k < to) }

  (u64.max_value() >> (width - to)) & (u64.max_value() <<% from)
}

pub inline fn has(columns: Columns, k: Column) -> Bool { (columns >> k) & 1 == 1 }

// Returns a's bytes in the given columns, and b's in the rest.
pub inline fn choose(columns: Columns, a: Row, b: Row) -> Row {
  claim every k in 0..width {
    result[k] == if has_bit(columns, k) { a[k] } else { b[k] }
  }

  row_of(k => if has(columns, k) { a[k] } else { b[k] })
}

pub inline fn add(a: Row, b: Row) -> Row {
  claim every k in 0..width { result[k] == a[k] ^ b[k] }

  row_of(k => a[k] ^ b[k])
}

// Turns 64 frames into the columns of a batch.
pub inline fn load_frames(bytes: [u8]) -> Batch {
  require bytes.size == size
  claim every place in 0..64 {
    every k in 0..width { result[place][k] == bytes[64 * k + place] }
  }

  var rows: Batch = [zeros; frame_size]
  for group in 0..4 {
    turned = load_frame_parts(bytes, group)
    for r in 0..16 { rows[16 * group + r] = turned[r] }
  }

  rows
}

// Returns the rows for one group of 16 places.
inline fn load_frame_parts(bytes: [u8], group: Size) -> Tile {
  require bytes.size == size, group < 4
  claim every r in 0..16 {
    every k in 0..64 { result[r][k] == bytes[64 * k + 16 * group + r] }
  }

  transposed(tile_of(r => {
    row_of(k => bytes[frame_size * (k / 16 * 16 + r) + 16 * group + k % 16])
  }))
}

pub inline fn store_frames(rows: Batch, edit bytes: [u8]) {
  require bytes.size == size
  claim every i in 0..size { bytes[i] == rows[i % 64][i / 64] }

  for group in 0..4 {
    turned = transposed(tile_of(r => rows[16 * group + r]))
    for r in 0..16 {
      for square in 0..4 {
        invariant every i in 0..size {
          (i % 64 / 16, i / 64 % 16, i / 1024) >= (group, r, square)
            or bytes[i] == rows[i % 64][i / 64]
        }

        at = frame_size * (16 * square + r) + 16 * group

        store_part(edit bytes, at, turned[r], 16 * square, 16)
      }
    }
  }
}

// Copies some of a row's items into a longer list.
inline fn store_part<T: Plain + Equal>(
  edit items: [T],
  at: Size,
  row: [T],
  from: Size,
  count: Size,
) {
  require at + count <= items.size, from + count <= row.size
  claim every i in 0..items.size {
    items[i] == if at <= i < at + count { row[from + i - at] } else { (old items)[i] }
  }

  for k in 0..count { items[at + k] = row[from + k] }
}

// Does the same for the 48 rows of a batch of blocks.
pub inline fn load_blocks(samples: [i16]) -> Batch {
  require samples.size == sample_count
  claim every lane in 0..48 { is_lane(result[lane], samples, lane) }

  var rows: Batch = [zeros; frame_size]
  for group in 0..3 {
    turned = load_block_parts(samples, group)
    for r in 0..16 { rows[16 * group + r] = turned[r] }
  }

  rows
}

pub spec fn is_lane(row: Row, samples: [i16], lane: Int) -> Bool {
  require samples.size == sample_count, 0 <= lane < 48

  every k in 0..64 {
    row[k] == layout.byte_of(samples[24 * k + lane / 2], lane % 2)
  }
}

inline fn load_block_parts(samples: [i16], group: Size) -> Tile {
  require samples.size == sample_count, group < 3
  claim every r in 0..16 { is_lane(result[r], samples, 16 * group + r) }

  transposed(tile_of(r => load_pairs(samples, group, r)))
}

// Returns a group of eight samples from blocks r, r + 16, r + 32 and r + 48, as bytes.
inline fn load_pairs(samples: [i16], group: Size, r: Size) -> Row {
  require samples.size == sample_count, group < 3, r < 16
  claim every k in 0..64 {
    result[k] == layout.byte_of(samples[24 * (k / 16 * 16 + r) + 8 * group + k % 16 / 2], k % 2)
  }

  var pairs = [u16(0); 32]
  for k in 0..32 {
    pairs[k] = u16.wrap(samples[block_samples * (k / 8 * 16 + r) + 8 * group + k % 8])
  }

  row_of(k => u8.wrap(pairs[k / 2] >> (8 * (k % 2))))
}

pub inline fn store_blocks(edit samples: [i16], get: fn(Lane) -> Row) {
  require samples.size == sample_count
  claim every i in 0..sample_count { samples[i] == stored_sample(get, i) }

  for group in 0..3 {
    turned = transposed(tile_of(r => get(16 * group + r)))
    for r in 0..16 {
      var pairs = [i16(0); 32]
      for k in 0..32 {
        pairs[k] = i16.wrap(u16(turned[r][2 * k]) | (u16(turned[r][2 * k + 1]) << 8))
      }

      for square in 0..4 {
        invariant every i in 0..sample_count {
          (i % 24 / 8, i / 24 % 16, i / 384) >= (group, r, square)
            or samples[i] == stored_sample(get, i)
        }

        at = block_samples * (16 * square + r) + 8 * group
        prove every k in 0..8 { pairs[8 * square + k] == stored_sample(get, at + k) }
        store_part(edit samples, at, pairs, 8 * square, 8)
      }
    }
  }
}

pub spec fn stored_sample(get: fn(Lane) -> Row, i: Int) -> i16 {
  require 0 <= i < sample_count

  layout.sample_of(get(2 * (i % 24))[i / 24], get(2 * (i % 24) + 1)[i / 24])
}

// Four squares of 16 by 16 bytes, side by side. Shuffles are cheapest within 16 bytes.
type Tile = [Row; 16]

type TileRow = Int where 0 <= it < 16

inline fn tile_of(row: fn(TileRow) -> Row) -> Tile {
  claim every r in 0..16 { result[r] == row(r) }

  var tile: Tile = [zeros; 16]
  for r in 0..16 { tile[r] = row(r) }
  tile
}

// Transposes each square.
inline fn transposed(tile: Tile) -> Tile {
  claim every r in 0..16 {
    every k in 0..64 { result[r][k] == tile[k % 16][k / 16 * 16 + r] }
  }

  riffled(riffled(riffled(riffled(tile))))
}

// Shuffles the top half of each square into its bottom half, like a pack of cards.
inline fn riffled(tile: Tile) -> Tile {
  claim every r in 0..16 { is_riffled(result[r], tile, r) }

  var mixed: Tile = [zeros; 16]
  for r in 0..8 {
    for half in 0..2 {
      mixed[2 * r + half] = row_of(k => {
        at = k / 16 * 16 + 8 * half + k % 16 / 2
        if k % 2 == 0 { tile[r][at] } else { tile[r + 8][at] }
      })
    }
  }

  mixed
}

spec fn is_riffled(row: Row, tile: Tile, r: Int) -> Bool {
  require 0 <= r < 16

  every k in 0..64 {
    row[k] == tile[r / 2 + 8 * (k % 2)][k / 16 * 16 + 8 * (r % 2) + k % 16 / 2]
  }
}
