// How audio is laid out on a disc.
//
// Samples alternate between left and right, and are cut into blocks of 24. A block becomes an outer
// word of 56 bytes: the samples, low byte first, and then 8 bytes of parity. Each place in that
// word is a lane with its own delay. The 56 bytes that leave the lanes together get 8 more bytes of
// parity, which makes an inner word, or frame. A disc is a series of frames.

pub const channels = 2
pub const block_samples = 24
pub const block_size = 2 * block_samples
pub const lanes = 56
pub const frame_size = 64

// A word of either code. An outer word leaves the last 8 bytes unused.
pub type Frame = [u8; frame_size]

// The bytes of an outer word lie this many frames apart.
pub const frames_per_step = 4

// The longest delay, in frames.
pub const spread = frames_per_step * (lanes - 1)

pub type Lane = Int where 0 <= it < lanes

// Returns how many steps a lane is delayed by. Each lane has a different number, in this order:
//
//   even left samples, even right samples, parity, odd left samples, odd right samples
//
// That puts a sample far from both of its neighbours. So when a scratch is too long to repair, it
// takes every other sample at worst, until it's almost four times that long.
pub fn steps_of(lane: Lane) -> Lane {
  if lane >= block_size { return 24 + (lane - block_size) }
  (instant, channel, byte) = (lane / 4, lane / 2 % 2, lane % 2)
  32 * (instant % 2) + 12 * channel + 2 * (instant / 2) + byte
}
