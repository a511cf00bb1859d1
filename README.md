# Scratchproof Jukebox Codec
A Stet package that carries 16-bit stereo audio through scratches, dust and thumbprints on a simulated optical disc, by cross-interleaved Reed-Solomon coding. What it can't repair, it smooths over and marks.

Add it to a project with `stet add PATH/TO/THIS/FOLDER discs/jukebox`.

```stet
import discs/jukebox
import discs/jukebox/blemishes { Blemish }

fn main() {
  samples = List.filled_by(88_200, i => i16(i % 2000))  // Left, right, left, right…
  var disc = jukebox.record(samples)
  Blemish { kind: :scratch, start: 50_000, size: 1900 }.apply(edit disc)
  Blemish { kind: :scratch, start: 90_000, size: 5000 }.apply(edit disc)

  (audio, report) = jukebox.play(disc)
  Console.print("{audio.samples.size} samples")
  if not report.is_intact() {
    // audio.is_guessed[i] says whether audio.samples[i] is a guess.
    Console.print("{report.samples_guessed} guessed, and end found: {report.is_end_found}")
  }
}
```

The first scratch is repaired, and the second is smoothed over.

## Streaming
`record` and `play` hold a whole disc. A `Recorder` and a `Player` take pieces of any size, and each keeps about 16 KB. They append to your buffers, so clear those as you go.

| Call | What it does |
|-|-|
| `Recorder.new()`, `Player.new()` | Start at the beginning of a disc. |
| `recorder.record(samples, edit disc)` | Appends the bytes that are ready to a `List<u8>`. |
| `recorder.finish(edit disc)` | Appends the rest. A disc isn't complete without it. |
| `player.play(bytes, edit audio)` | Appends the samples that are ready, and their marks, to an `Audio`. Make one with `Audio.new()`, and empty it with `clear()`. |
| `player.counts()` | Says how many frames and blocks have been repaired or given up on so far. |
| `player.finish(edit audio)` | Appends the last samples, and returns the `Report`. |
| `blemish.apply(edit piece, offset)` | Puts a scratch, a dropout, dust or a thumbprint on a piece of a disc. |

demo/main.stet uses them to stream a tune through six discs, and prints how each one fared:

    stet build demo/main.stet -o tmp/demo
    tmp/demo --seconds 300

On one core of a recent Xeon, five minutes take 0.08 s to record. They take 0.06 s to play from a clean disc, 0.2 s from a gouged one, and 1.3 s from pure noise. The demo needs under 1 MB, even for 74 minutes.

## What it survives
A block of 24 samples gets an outer (56, 48) code. Delay lines put its bytes four frames apart, and each frame gets an inner (64, 56) code. layout.stet has the details.

Each code repairs any mix in which **2 × errors + erasures ≤ 8**, and you can use them by themselves, from `discs/jukebox/reed_solomon`. The inner decoder trusts a frame with up to three errors, and marks the others as erasures for the outer one. A clean word costs only a parity check.

| One scratch, on a disc that's otherwise clean | Result |
|-|-|
| Up to 1,985 bytes | Repaired |
| Up to 7,361 bytes | A lost sample is guessed from the two good ones beside it |
| Longer | Short gaps are bridged by a line, and long ones fade to silence |

Heavy damage can fool a decoder, and then a wrong sample may go unmarked. About one frame of noise in 27 million is trusted, and the outer code usually catches that, unless it has already spent its parity on erasures.

## What's proved, and what's tested
Proved:
- No disc can make the codec index out of range or overflow, apart from its counters, which would take thousands of years of audio to fill. One fact about the repair's algebra is checked at run time instead: that it never divides by zero.
- When a block is played, each sample that the decoders left as bad is marked, and the others are unchanged. That the decoders pick the right ones is only tested.
- A guess is no louder than the loudest good sample in the three blocks that it's made from. That those are the right blocks, and that it's a good guess, are only tested.
- A word that isn't repaired is left as it was.
- Decoding a frame always ends, and doesn't allocate.

Only tested:
- An undamaged disc gives back exactly what was recorded, however either stream is divided.
- Each code repairs every mix within its limit: every count of errors and erasures, in random places. The field arithmetic is tested on every pair of bytes.
- The sizes of scratch above, and that under mixed damage each sample is right or marked, and failures are reported.
- The disc's format and the smoothing match slow, plain versions (plain.tests).
- Five minutes stream through each of the demo's discs in seconds (test/long_play.py). Memory was measured by hand.
