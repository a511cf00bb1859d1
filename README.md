# Scratchproof Jukebox Codec
A Stet package that carries 16-bit stereo audio through scratches, dust and thumbprints on a simulated optical disc, by cross-interleaved Reed-Solomon coding. What it can't repair, it smooths over and marks.

Add it to a project with `stet add PATH/TO/THIS/FOLDER discs/jukebox`.

```stet
import discs/jukebox
import discs/jukebox/blemishes { Blemish }

fn main() {
  samples = List.filled_by(88_200, i => i16(i % 2000))  // Left, right, left, right…
  var disc = jukebox.record(samples)
  Blemish { kind: :scratch, start: 50_000, size: 1900 }.apply(edit disc)
  Blemish { kind: :scratch, start: 90_000, size: 5000 }.apply(edit disc)

  (audio, report) = jukebox.play(disc)
  Console.print("{audio.samples.size} samples")
  if not report.is_intact() {
    // audio.is_guessed[i] says whether audio.samples[i] is a guess.
    Console.print("{report.samples_guessed} guessed, and end found: {report.is_end_found}")
  }
}
```

The first scratch is repaired, and the second is smoothed over.

## Streaming
`record` and `play` hold a whole disc. A `Recorder` and a `Player` take pieces of any size, and keep about 14 KB and 18 KB. They append to your buffers, so clear those as you go.

| Call | What it does |
|-|-|
| `Recorder.new()`, `Player.new()` | Start at the beginning of a disc. |
| `recorder.record(samples, edit disc)` | Appends the bytes that are ready to a `List<u8>`. |
| `recorder.finish(edit disc)` | Appends the rest. A disc isn't complete without it. |
| `player.play(bytes, edit audio)` | Appends the samples that are ready, and their marks, to an `Audio`. Make one with `Audio.new()`, and empty it with `clear()`. |
| `player.counts()` | Says how many frames and blocks have been repaired or given up on so far. |
| `player.finish(edit audio)` | Appends the last samples, and returns the `Report`. |
| `blemish.apply(edit piece, offset)` | Puts a scratch, a dropout, dust or a thumbprint on a piece of a disc. |

demo/main.stet uses them to stream a tune through six discs, and prints how each one fared:

    stet build demo/main.stet -o tmp/demo
    tmp/demo --seconds 300

## Speed
The codec works on 64 frames at a time, side by side in vector registers (batch.stet). bench/main.stet times five 74-minute discs, in pieces of a tenth of a second:

    stet build bench/main.stet -o tmp/bench
    tmp/bench

| Seconds, on one core of a recent Xeon | Record | Damage | Play |
|-|-|-|-|
| Clean | 0.17 | | 0.17 |
| Dust on one byte in 1,000 | 0.17 | 0.34 | 0.20 |
| A scratch of 1,900 bytes in every 60,000 | 0.17 | 0.02 | 0.23 |
| A thumbprint of 20,000 bytes in every 60,000 | 0.17 | 0.05 | 0.36 |
| A scratch of 6,000 bytes in every 60,000 | 0.17 | 0.04 | 0.27 |

That's 2.5 s in all, in under 1 MB. With AVX2 in place of AVX-512 it's 7 s. If your project adds this package, a plain `stet build` is about 7% slower than a release, which is allowed the code that asks for AVX-512.

Give each call at least a few thousand samples. One with fewer than nine frames goes a frame at a time, and takes about ten times as long for each.

## What it survives
A block of 24 samples gets an outer (56, 48) code. Delay lines put its bytes four frames apart, and each frame gets an inner (64, 56) code. layout.stet has the details.

Each code repairs any mix in which **2 × errors + erasures ≤ 8**, and you can use them by themselves, from `discs/jukebox/reed_solomon`. The inner decoder trusts a frame with up to three errors, and marks the others as erasures for the outer one. A clean word costs only a parity check.

| One scratch, on a disc that's otherwise clean | Result |
|-|-|
| Up to 1,985 bytes | Repaired |
| Up to 7,361 bytes | A lost sample is guessed from the two good ones beside it |
| Longer | Short gaps are bridged by a line, and long ones fade to silence |

Heavy damage can fool a decoder, and then a wrong sample may go unmarked. About one frame of noise in 27 million is trusted, and the outer code usually catches that, unless it has already spent its parity on erasures.

## What's proved, and what's tested
Proved:
- No disc can make the codec index out of range or overflow, apart from its counters, which would take thousands of years of audio to fill. One fact about the algebra of a single word's repair is checked at run time instead: that it never divides by zero.
- When a block is played, each sample that the decoders left as bad is marked, and the others are unchanged. That the decoders pick the right ones, and that each block is played once and in order, are only tested.
- A guess is no louder than the loudest good sample in the three blocks that it's made from. That those are the right blocks, and that it's a good guess, are only tested.
- A word that `reed_solomon.repair` doesn't repair is left as it was. The player mostly repairs a batch at a time, and for that it's only tested.
- Decoding a frame or a batch always ends, and doesn't allocate.

Only tested:
- An undamaged disc gives back exactly what was recorded, however either stream is divided.
- Each code repairs every mix within its limit: every count of errors and erasures, in random places. The field arithmetic is tested on every pair of bytes.
- The sizes of scratch above, and that under mixed damage each sample is right or marked, and failures are reported.
- The disc's format, the blemishes and all that the player gives match slow, plain versions (plain.tests and blemishes.tests). A batch's parity and repairs match those of each word by itself.
- The benchmark's five discs give the answers that they did before the codec was tuned, with and without AVX-512 (test/five_discs.py).
- Five minutes stream through each of the demo's discs in seconds (test/long_play.py). Memory was measured by hand.
