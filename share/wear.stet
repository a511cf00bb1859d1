// The kinds of wear that the demo and the benchmark put on their discs.

import jukebox/blemishes { Blemish, Kind }

// A mark on a disc passes under the laser once in each turn.
const turn_size = 60_000

// Each has a blemish of `size` bytes at the end of every `period`. A spotted disc has a new rough
// spot about as often as a disc can.
pub table Wear | kind: Kind     | size: Size | period: Size {
  clean        | :scratch       | 0          | turn_size
  dusty        | :dust(1000)    | turn_size  | turn_size
  scratched    | :scratch       | 1900       | turn_size
  smudged      | :thumbprint(4) | 20_000     | turn_size
  gouged       | :scratch       | 6000       | turn_size
  filthy       | :dust(25)      | turn_size  | turn_size
  ruined       | :scratch       | turn_size  | turn_size
  spotted      | :scratch       | 3000       | 250_000
}

// Damages a piece of a disc, whose first byte is at `offset`.
pub fn Wear.damage(self, edit piece: [u8], offset: Size) {
  for n in offset / @period..=(offset + piece.size) / @period {
    start = (n + 1) * @period - @size
    Blemish { kind: @kind, start, size: @size }.apply(edit piece, offset)
  }
}
