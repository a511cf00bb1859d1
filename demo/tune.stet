// A plucked arpeggio on the left, with its echo on the right. Each sample depends only on its
// position, so the tune can be compared with what's played without being stored.

import math { tau }

const rate = 44_100
pub const samples_per_second = 2 * rate

const note_length = rate / 5
const pitches = [220, 277, 330, 440, 554, 440, 330, 277]  // In hertz.

const sine: List<i16> = List.filled_by(4096, i => {
  i16((24_000.0 * (tau * F64(i) / 4096.0).sin()).to_int() else panic("a sine is finite"))
})

pub fn sample(position: Size) -> i16 {
  instant = position / 2
  if position % 2 == 0 { pluck(instant) } else { pluck(instant + 13 * note_length / 2) / 2 }
}

fn pluck(instant: Size) -> i16 {
  age = instant % note_length
  pitch = pitches[instant / note_length % pitches.size]
  i16(Int(sine[age * pitch * 4096 / rate % 4096]) * (note_length - age) / note_length)
}
