// Carries 16-bit stereo audio through the scratches, dust and thumbprints of a simulated optical
// disc, by cross-interleaved Reed-Solomon coding. layout.stet describes the disc.

pub module

import ./layout
import ./recorder

pub type Recorder = recorder.Recorder

// Records a whole disc at once. A Recorder does the same a piece at a time.
pub fn record(samples: [i16]) -> List<u8> {
  var disc = List<u8>(), writer = Recorder.new()
  disc.reserve(layout.disc_size(samples.size))
  writer.record(samples, edit disc)
  writer.finish(edit disc)
  disc
}
