// How audio is laid out on a disc.
//
// Samples alternate between left and right, and are cut into blocks of 24. A block becomes an outer
// word of 56 bytes: the samples, low byte first, and then 8 bytes of parity. Each place in that
// word is a lane with its own delay. The 56 bytes that leave the lanes together get 8 more bytes of
// parity, which makes an inner word, or frame. A disc is a series of frames.
//
// The last block of audio is padded with zeros. Then comes an end mark, which is a block that holds
// the number of samples, and then a run-out of 220 frames that empties the delay lines.

pub const channels = 2
pub const block_samples = 24
pub const block_size = 2 * block_samples
pub const lanes = 56
pub const frame_size = 64

pub type Block = [i16; block_samples]

// A word of either code. An outer word leaves the last 8 bytes unused.
pub type Frame = [u8; frame_size]

// The bytes of an outer word lie this many frames apart.
pub const frames_per_step = 4

// The longest delay, which is 220 frames.
pub const spread = frames_per_step * (lanes - 1)

pub type Lane = Int where 0 <= it < lanes

// Returns how many steps a lane is delayed by. Each lane has a different number, in this order:
//
//   even left samples, even right samples, parity, odd left samples, odd right samples
//
// That puts a sample far from both of its neighbours. So when a scratch is too long to repair, it
// takes every other sample at worst, until it's almost four times that long.
pub fn steps_of(lane: Lane) -> Lane {
  if lane >= block_size { return 24 + (lane - block_size) }
  (instant, channel, byte) = (lane / 4, lane / 2 % 2, lane % 2)
  32 * (instant % 2) + 12 * channel + 2 * (instant / 2) + byte
}

// How many frames a lane is delayed by on the way to the disc.
pub spec fn delay(lane: Int) -> Int {
  opaque

  claim 0 <= result <= spread

  if 0 <= lane < lanes { frames_per_step * steps_of(lane) } else { 0 }
}

// The lane that's delayed by this many steps.
pub spec fn lane_with(steps: Lane) -> Lane {
  if 24 <= steps < 32 { return block_size + steps - 24 }
  (half, rest) = (steps / 32, steps % 32)
  4 * (2 * (rest % 12 / 2) + half) + 2 * (rest / 12) + rest % 2
}

pub proof fn each_lane_has_its_own_delay() {
  claim every lane in 0..lanes { delay(lane) % 4 == 0 and lane_with(delay(lane) / 4) == lane }
}

// Returns how many bytes a recording of this many samples takes on a disc.
pub fn disc_size(samples: Size) -> Int {
  frame_size * (samples.ceil_div(block_samples) + 1 + spread)
}

// A sample's low byte is its byte 0.
pub spec fn byte_of(sample: i16, which: Int) -> u8 {
  if which == 0 { u8.wrap(u16.wrap(sample)) } else { u8.wrap(u16.wrap(sample) >> 8) }
}

pub spec fn sample_of(low: u8, high: u8) -> i16 { i16.wrap(u16(low) | (u16(high) << 8)) }

pub inline fn to_word(samples: [i16]) -> Frame {
  require samples.size == block_samples
  claim every p in 0..block_size { result[p] == byte_of(samples[p / 2], p % 2) }
  claim every p in block_size..frame_size { result[p] == 0 }

  var word: Frame = [0; frame_size]
  for i in 0..block_samples { word.store_le16(2 * i, u16.wrap(samples[i])) }
  word
}

pub inline fn to_block(word: Frame) -> Block {
  claim every i in 0..block_samples { result[i] == sample_of(word[2 * i], word[2 * i + 1]) }

  var block: Block = [0; block_samples]
  for i in 0..block_samples { block[i] = i16.wrap(word.load_le16(2 * i)) }
  block
}

// Audio may look like an end mark, but the real one comes after it, and the player takes the last.
const end_tag = "Scratchproof Jukebox: end of recording. "

pub fn end_mark(samples: Size) -> Block {
  var word: Frame = [0; frame_size]
  word[..end_tag.size].copy_from(end_tag)
  word.store_le64(end_tag.size, u64(samples))
  to_block(word)
}

// Every end mark starts with this sample, so one comparison rules out nearly any other block.
pub const end_mark_start = end_mark(0)[0]

// Returns the number of samples that an end mark gives, or none if the block isn't one.
pub fn read_end_mark(block: [i16]) -> Size? {
  require block.size == block_samples
  claim result is none or block[0] == end_mark_start

  word = to_word(block)
  if word.starts_with(end_tag) { Size.of(word.load_le64(end_tag.size)) } else { none }
}

pub proof fn end_mark_is_read(samples: Size) { claim read_end_mark(end_mark(samples)) == samples }
