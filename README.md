# Scratchproof Jukebox Codec
A Stet package that carries 16-bit stereo audio through scratches, dust and thumbprints on a simulated optical disc, by cross-interleaved Reed-Solomon coding. What it can't repair, it smooths over and marks. A disc holds one plain recording, or an [album](#albums) of tracks that you can list and jump to.

Add it to a project with `stet add PATH/TO/THIS/FOLDER discs/jukebox`.

```stet
import discs/jukebox
import discs/jukebox/blemishes { Blemish }

fn main() {
  samples = List.filled_by(88_200, i => i16(i % 2000))  // Left, right, left, right…
  var disc = jukebox.record(samples)
  Blemish { kind: :scratch, start: 50_000, size: 1900 }.apply(edit disc)
  Blemish { kind: :scratch, start: 90_000, size: 5000 }.apply(edit disc)

  (audio, report) = jukebox.play(disc)
  Console.print("{audio.samples.size} samples")
  if not report.is_intact() {
    // audio.is_guessed[i] says whether audio.samples[i] is a guess.
    Console.print("{report.samples_guessed} guessed, and end found: {report.is_end_found}")
  }

  for spot in report.spots {
    Console.print("rough from {spot.first} to {spot.last}, with {spot.guessed} guessed")
  }
}
```

The first scratch is repaired, and the second is smoothed over. `"{report}"` prints a whole report, of a disc or a stretch, with every field and every spot.

## Rough spots
The report on a disc, or on a stretch of an album, lists its `spots` in order. A `Spot` has the places of its `first` and `last` guessed samples, and how many of its samples were `guessed`. Places count the samples of both channels from 0, so divide by 88,200 for seconds.

- Guesses with fewer than 88,200 good samples between them are in the same spot, and a lone guess is a spot too. Damage that was repaired makes none.
- On an album, places count through the whole album, and a spot may run across a join. A stretch's spots cover only its own guesses, and missing samples are in none.
- To keep memory fixed, a report has at most `jukebox.max_spots`, which is 8,192. The last spot of a full list takes in every later guess. It takes over 2 hours and 16 minutes of sound to have that many.

## Streaming
`record` and `play` hold a whole disc. A `Recorder` and a `Player` take pieces of any size, and keep about 14 KB and 21 KB. A player also keeps 24 bytes for each rough spot, up to 192 KB. They append to your buffers, so clear those as you go.

| Call | What it does |
|-|-|
| `Recorder.new()`, `Player.new()` | Start at the beginning of a disc. |
| `recorder.record(samples, edit disc)` | Appends the bytes that are ready to a `List<u8>`. |
| `recorder.finish(edit disc)` | Appends the rest. A disc isn't complete without it. |
| `player.play(bytes, edit audio)` | Appends the samples that are ready, and their marks, to an `Audio`. Make one with `Audio.new()`, and empty it with `clear()`. |
| `player.counts()` | Says how many frames and blocks have been repaired or given up on so far. |
| `player.finish(edit audio)` | Appends the last samples, and returns the `Report`. |
| `blemish.apply(edit piece, offset)` | Puts a scratch, a dropout, dust or a thumbprint on a piece of a disc. |

demo/main.stet uses them to stream a tune through six discs, and prints how each one fared:

    stet build demo/main.stet -o tmp/demo
    tmp/demo --seconds 300

## Albums
An album is a lead-in of 65,536 bytes that lists its tracks, and then the plain disc of all their samples. So there's no gap between tracks, and `jukebox.play` [can play what follows the lead-in](#when-there-are-no-contents).

```stet
import discs/jukebox { Stretch, Track }

fn main() -> u8 {
  tracks = [Track { title: "One", length: 30_010 }, Track { title: "Café", length: 4990 }]
  samples = List.filled_by(35_000, i => i16(i % 2000))
  album = jukebox.record_album(tracks, samples)

  contents = jukebox.read_contents(album) else {
    Log.line("this disc has no contents")
    return 1
  }

  for i, track in contents.tracks { Console.print("{i}: {track.title}, {track.length} samples") }

  // Tracks count from 0, so this is "Café".
  chosen = Stretch.of(contents, 1) catch _ {
    Log.line("this album has only one track")
    return 1
  }

  (audio, report) = jukebox.play_stretch(album, chosen)
  missing = report.samples_missing
  Console.print("{audio.samples.size} samples, {missing} missing, intact: {report.is_intact()}")
  0
}
```

An album has 1 to 99 tracks. Each has a title of up to 64 bytes and an even number of samples, and either may be empty. Any other list fails with a `RecordError`, and so do more or fewer samples than it says, or more than the 2^56 that an end mark can count.

| Call | What it does |
|-|-|
| `AlbumRecorder.new(tracks, edit album)` | Checks the tracks, and appends the lead-in. |
| `recorder.record(samples, edit album)` | Takes a piece of any size, across the joins. If it has too many samples, this fails and takes none. |
| `recorder.finish(edit album)` | Appends the rest, or fails if samples are still to come. |
| `jukebox.read_contents(bytes)` | Returns the `Contents` in the first 65,536 bytes, or none. Like `is_album`, it takes any number of bytes. |
| `jukebox.is_album(bytes)` | Says whether the first 65,536 bytes are a lead-in, even if its contents are lost. |
| `Stretch.of(contents, track, skip: 1000, last_track: 3)` | Chooses what to play: from an even number of samples into a track, to the end of a later one. Without those two, it's the whole track. Any other choice fails with a `StretchError`. |
| `StretchPlayer.new(stretch)` | Its `wanted` is that stretch, and its `range` is the album's bytes that it needs: at most 64 for every 24 samples, plus 20,000. An album that's cut short may end before the range starts. |
| `player.play(bytes, edit audio)` | Takes pieces of any size from `range.start` on, ignores what's beyond `range.end`, and appends the samples that are ready. |
| `player.counts()` | Says how many frames and blocks have been repaired or given up on so far. |
| `player.finish(edit audio)` | Appends any last samples, and returns a `StretchReport`. |
| `jukebox.play_stretch(album, stretch)` | Does all that for an album that's in memory. |

A stretch has the samples and marks that the whole album has at that place, so a guess may rest on a sample in the next track. Lengths come from the contents alone, and the end mark isn't used. If the bytes stop early, each block whose frames all arrived is played, and `samples_missing` counts the rest. `is_intact()` says that none is missing or guessed. The report's `counts` cover the range, which has a block on each side of the stretch, so an intact stretch may show a failed block.

### What the contents survive
They survive any one scratch of up to 20,000 bytes, whatever it holds, together with three wrong bytes in each frame that it doesn't touch. The lead-in has three copies of the list, and each of its 1,024 frames has the list's SHA-256 (lead_in.stet).

They nearly always survive dust on up to one byte in 25, by which point the music has guesses. These are measured on an album of five seconds, with 100,000 seeds for the contents and 1,000 for the samples. No seed gave wrong contents.

| Dust on one byte in | Seeds that lose the contents | Samples that are guessed | Seeds with no guess |
|-|-|-|-|
| 50 | None | 1 in 55 million | 99.9% |
| 40 | None | 1 in 2 million | 97% |
| 30 | 0.001% | 1 in 12,000 | 3% |
| 25 | 0.013% | 1 in 900 | None |
| 24 | 1.2% | 1 in 540 | None |
| 23 | 35% | 1 in 320 | None |
| 20 | All | 1 in 66 | None |

A list is only accepted if at least 710 frames are within three bytes of what they'd be for that list. So much heavier damage gives no contents, and not wrong ones. The odds that noise, dropouts or misplaced frames fool it are about one in 2^256, since a wrong list would need the right one's hash, or 710 frames with its own. But a lead-in that has 710 frames or more overwritten by another album's is that album's lead-in with a scratch, and is read as that.

### When there are no contents
The disc may be a plain one, or an album that has lost them. Ask which, since a lead-in that's played starts the music late, with a loud click that isn't marked.

```stet
import discs/jukebox { Track }
import discs/jukebox/blemishes { Blemish }

fn main() {
  samples = List.filled_by(35_000, i => i16(i % 2000))
  var disc = jukebox.record_album([Track { title: "One", length: 35_000 }], samples)
  Blemish { kind: :scratch, start: 0, size: 30_000 }.apply(edit disc)
  play_without_contents(disc)
}

fn play_without_contents(disc: [u8]) {
  is_album = jukebox.is_album(disc)

  // An album may be cut short, even within its lead-in.
  start = if is_album { min(jukebox.lead_in_size, disc.size) } else { 0 }
  (audio, report) = jukebox.play(disc[start..])
  Console.print("album: {is_album}, {audio.samples.size} samples, intact: {report.is_intact()}")
}
```

A disc is an album if its contents can be read. It also is if more of the frames in its first 65,536 bytes pass as a lead-in's than as a plain disc's, allowing three wrong bytes in each. Otherwise it isn't, as in a tie. A shorter disc is judged by the whole frames that it has.

So one good frame can be enough. But **a wholly ruined lead-in can't be recognised, and clicks if it's played.**

## Speed
The codec works on 64 frames at a time, side by side in vector registers (batch.stet). bench/main.stet times five 74-minute discs, in pieces of a tenth of a second:

    stet build bench/main.stet -o tmp/bench
    tmp/bench

| Seconds, on one core of a recent Xeon | Record | Damage | Play |
|-|-|-|-|
| Clean | 0.17 | | 0.17 |
| Dust on one byte in 1,000 | 0.17 | 0.34 | 0.20 |
| A scratch of 1,900 bytes in every 60,000 | 0.17 | 0.02 | 0.23 |
| A thumbprint of 20,000 bytes in every 60,000 | 0.17 | 0.05 | 0.36 |
| A scratch of 6,000 bytes in every 60,000 | 0.17 | 0.04 | 0.27 |

That's 2.5 s in all, in under 1 MB. With AVX2 in place of AVX-512 it's 7 s. If your project adds this package, a plain `stet build` is about 7% slower than a release, which is allowed the code that asks for AVX-512.

Albums record and play as fast, which `tmp/bench --album` shows. Reading the contents takes about half a millisecond, or three times that under heavy dust, and up to 80 KB while it lasts.

Give each call at least a few thousand samples. One with fewer than nine frames goes a frame at a time, and takes about ten times as long for each.

## What it survives
A block of 24 samples gets an outer (56, 48) code. Delay lines put its bytes four frames apart, and each frame gets an inner (64, 56) code. layout.stet has the details.

Each code repairs any mix in which **2 × errors + erasures ≤ 8**, and you can use them by themselves, from `discs/jukebox/reed_solomon`, on words of 16, 24, … or 64 bytes. The inner decoder trusts a frame with up to three errors, and marks the others as erasures for the outer one. A clean word costs only a parity check.

| One scratch, on a disc that's otherwise clean | Result |
|-|-|
| Up to 1,985 bytes | Repaired, except that about one in a million fools the inner decoder |
| Up to 7,361 bytes | A lost sample is guessed from the two good ones beside it |
| Longer | Short gaps are bridged by a line, and long ones fade to silence |

A channel's first and last samples have only one neighbour, and fade from that. In a disc's last 14 KB, a scratch that's too long to repair can take the end mark. Then `is_end_found` is false, and up to 23 marked samples are added.

Damage can fool a decoder, and then a wrong sample may go unmarked. There are two ways:
- The inner decoder trusts about one frame of noise in 27 million, and any sound frame that's in the wrong place. The outer code usually catches that, unless the block has eight erasures or more. It only catches the ends of a long run of misplaced frames.
- A block with more than eight erasures is searched for three errors, and about one in 40 million is "repaired" to noise. That happens on about one in three 74-minute discs that are noise from end to end, and one in ten with a scratch of 6,000 bytes in every 60,000.

## Where a recording ends
This is about plain discs. A disc may be followed by up to 4,095 bytes that aren't part of it, as when it's stored in sectors. They may hold anything.

An end mark is good if none of its samples is bad and its count fits the blocks before it. The recording ends at the last good end mark among the last 64 blocks, and nothing from there on is played. So if a disc's end mark is good, the extra bytes change neither the samples, the marks, `samples_guessed` nor `is_end_found`. The counts of frames and blocks do cover them, so an intact disc may show distrusted frames and failed blocks.

If none of those 64 blocks is a good end mark, `is_end_found` is false, and every block but the last is played. That happens if:
- The end mark is ruined. Then any extra frames add to the length, and what's left of the mark is played as audio.
- The disc is cut short.
- There are 4,096 extra bytes or more. Then the end mark is played as audio, which is an unmarked click.

Audio may imitate an end mark, and an undamaged disc still gives all of it back. But the bytes can't settle two cases, and in both the player reports that it found the end:
- If the real mark is ruined or cut off, and an imitation is among the last 64 blocks, the recording ends at the imitation. The audio from there on is lost, and `is_intact` may still be true.
- If the extra bytes decode to a later good end mark, the recording ends there, and the real mark is played as audio. That takes a damaged disc.

## What's proved, and what's tested
Four files say plainly what the codec has to do: code.stet (the codes and their limit), recording.stet (the disc), decoding.stet (the two decoders) and playback.stet (guesses, marks and the end of a disc). They aren't compiled. The real code is proved to match them, whether it takes one frame at a time or a batch of up to 64, and promises.stet draws the conclusions. The lemmas are in proofs/.

Proved, for every recording, every disc and every size of piece:
- **The round trip.** An undamaged disc gives back exactly what was recorded, with nothing marked, and its report finds nothing wrong.
- **Extra bytes.** An undamaged disc plays exactly with any 4,095 bytes or fewer after it. However damaged a disc is, if its end mark is good then those bytes change no sample and no mark, and the end is still found, unless they decode to a later good end mark.
- **Division.** How the samples are divided between calls makes no difference to the disc. How a disc is divided, however damaged it is and whatever follows it, makes none to the samples, the marks or the report. Playback lags by 223 to 286 frames.
- **A word's repair.** `reed_solomon.repair` repairs every mix of errors and erasures within its limit, to the one sound word that's that close. If there's no such word, it says so, and leaves the word as it was.
- **A batch's repair.** Each frame and block of a batch ends up just as it would have if it were repaired by itself.
- **Dust and scratches.** A disc plays exactly if no frame has more than four wrong bytes, or if its only damage is one scratch of up to 961 bytes, whatever those hold. So does one with a scratch of up to 1,985 bytes, unless the inner decoder trusts a wrong frame.
- **Marks.** Each block up to the end is played once and in order. A sample is marked just if the decoders suspect it and couldn't repair its block, or if the end mark is lost and it might be padding. Every other sample is played as the decoders left it.
- **Audio isn't taken for padding** if the disc is too long for the recording to have ended before it. Where the last good end mark is followed by more blocks, the disc's last 63 frames don't count, since they may be extra bytes.
- **Right or marked.** However heavy the damage, each sample is the one that was recorded or is marked, provided that neither decoder is fooled, and the disc isn't cut short or followed by extra bytes. Any sample that's added is marked. None is lost, unless the end mark is lost and one of the last 63 blocks of audio imitates one.
- **The report.** It counts every mark, and every frame and block that was repaired or given up on, and says whether the end mark was found. `is_intact` is true just if it was, and nothing is marked.
- **Rough spots** (spots.stet). Every guess lies in exactly one spot, and every spot starts and ends on a guess. Each spot's count is the number of guesses in it, and the counts add up to the report's. There are at most 8,192 spots, in order, with a second or more of good sound between them. Only the 8,192nd can have an unbroken second of good sound within it.
- **Guesses.** Each is the line or the fade between the nearest good samples of its channel. It's no louder than the loudest good one within 11 samples of it in that channel.
- **The cheap path.** A sound word gets a parity check and no repair, a batch of sound words never reaches the batch's repair, and a block with no bad samples is never smoothed. A batch of nine frames or more is never decoded a frame at a time.
- **No crashes.** No disc can make the codec index out of range, divide by zero or overflow, apart from its counters, which would take thousands of years of audio to fill. Recording and playing always end, and decoding a frame or a batch doesn't allocate.

Proved for albums (album_promises.stet), for every list of tracks, every stretch and every size of piece:
- **Recording.** It fails just if the list isn't allowed or the number of samples is wrong. Otherwise the album is a lead-in of 65,536 bytes and then the plain disc, however the samples are divided.
- **The round trip.** An undamaged album gives back exactly its titles and lengths, and each stretch's samples, intact. Every stretch also plays exactly through any damage that a plain disc would, provided that the contents can still be read.
- **The contents.** They survive any one scratch of up to 20,000 bytes, with three wrong bytes in each other frame. Fewer than 65,536 bytes have none, and nor does an undamaged plain disc. Any that are read are a list that could be recorded. Every call checks that at least 710 of the lead-in's 1,024 frames agree with what it read.
- **Dusty contents.** They also survive 13 wrong bytes among the three frames that hold each piece of the list, if at most 314 frames have four or more. That's unless the damage makes a second list with the same SHA-256, and no such pair is known. Heavier dust is only measured.
- **Telling an album from a plain disc.** `is_album` follows [its rule](#when-there-are-no-contents) for any bytes. An undamaged plain disc is never taken for an album, whatever its audio, and nor is any first part of one. An album always is if its contents can be read, or if its lead-in's only damage is one scratch of up to 32,000 bytes.
- **Stretches.** Choosing one fails just if it isn't allowed. Its range lies within the album, and is at most 64 bytes for every 24 samples, plus 20,000. A player's `wanted` is the stretch that it was given.
- **Part of the whole.** However an album is damaged, cut short or added to, a stretch has the samples and marks that playing all its tracks gives at that place. Those are the decoders' samples up to the length in the contents, smoothed as one recording that ends there, or at the last whole block.
- **The report.** It counts each guessed and each missing sample, and each frame and block in the range that was repaired or given up on. Its spots keep the same rules as a plain disc's, for just the stretch's guesses, at their places in the whole album.
- **No crashes.** No album, even a forged one, can make this package's code index out of range, divide by zero or overflow, apart from those same counters. Reading the contents and playing always end.

No disc can make an index or a slice in this page's examples fail. test/readme_examples.py has that proved.

Where the proofs stop:
- Beyond a code's limit, they say what the decoders do, and not that it's right. A fooled decoder can leave a wrong sample unmarked. The odds of that are worked out by hand, and so are those of wrong contents.
- They don't say that the bytes came from the right place, and nothing checks it. If a drive skips whole frames, or a `StretchPlayer` is given bytes that start whole frames away from its range, the wrong samples are played unmarked, and a stretch may be reported intact.
- The code and the proofs share the order of the lanes and the bytes of the end mark (layout.stet). A change to those could keep every claim, and still make old discs unplayable. Only the tests of the format would notice. The same goes for the lead-in's format.
- They say which functions are called, and not how long those take.
- They're about the source. That the vector instructions do the same is only tested.
- They cover calls that return. So they leave out running out of memory, and giving `reed_solomon` a word of another size or an erasure past a word's end, which panics.

Checked as the package is built: that its tables hold what the proofs take them to. The counters are checked at run time.

Only tested:
- The formats of discs and albums, the blemishes and all that the players give match slow, plain versions (plain.tests and blemishes.tests).
- That the contents survive dust on one byte in 30 with each of 200 seeds, and on one in 25 with at least 190.
- That all of a stretch is played by the end of its range, without waiting for `finish`.
- That a stretch's `is_intact` is false when a sample is guessed or missing. The two counts that it goes by are proved.
- That both kinds of report print whole, even in a project that adds the package (slow/printing.py, which the gate doesn't run).
- That one blemish undoes another only by chance.
- That a scratch of up to 7,361 bytes never takes two samples in a row from a channel, that guesses are close to the real sound, and that under mixed damage each sample is right or marked.
- The benchmark's five discs give the answers that the untuned codec gives, with and without AVX-512, and give the same as albums (test/five_discs.py).
- The last track of a 74-minute album plays exactly from just its range (test/last_track.py).
- Five minutes stream through each of the demo's discs in seconds (test/long_play.py).
- A 74-minute disc takes no more memory than one of ten seconds, to within half a megabyte, with each kind of damage. Nor does an album that's clean, gouged or ruined, or ten hours of a disc or an album with a new rough spot about every second (test/fixed_memory.py, which needs GNU time).
- A program that adds this package can be released, which proves these claims again on its own machine (slow/importer.py, which the gate doesn't run).
