# Scratchproof Jukebox Codec
This Stet package carries 16-bit stereo audio through scratches, dust and thumbprints on a simulated optical disc. You give it samples, and it gives you the bytes of a disc. When you play those back, it repairs what it can, by cross-interleaved Reed-Solomon coding. It guesses the samples that it can't repair, and marks each guess.

A disc holds either one plain recording, or an album of tracks that you can list and jump to.

To use it, run `stet add PATH/TO/THIS/FOLDER discs/jukebox` in your project. Each example below is a whole program, and is followed by what it prints.

## Record and play a disc
Samples alternate between left and right, so one second at 44.1 kHz has 88,200 of them. This records a second, scratches it twice, and plays it.

```stet
import discs/jukebox
import discs/jukebox/blemishes { Blemish }

fn main() {
  samples = List.filled_by(88_200, i => i16(i % 2000))
  var disc = jukebox.record(samples)
  Blemish { kind: :scratch, start: 50_000, size: 1900 }.apply(edit disc)
  Blemish { kind: :scratch, start: 90_000, size: 5000 }.apply(edit disc)

  (audio, report) = jukebox.play(disc)
  Console.print("{audio.samples.size} samples, intact: {report.is_intact()}")
  Console.print("{report.samples_guessed} guessed, end found: {report.is_end_found}")
  for spot in report.spots { Console.print("rough from {spot.first} to {spot.last}") }
}
```
```text
88200 samples, intact: false
1832 guessed, end found: true
rough from 29239 to 34864
```

The first scratch is repaired. The second is too long for that, so it's smoothed over, and leaves a [rough spot](#rough-spots). `audio.is_guessed[i]` says whether `audio.samples[i]` is a guess. A disc is intact if nothing was guessed and its end was found. A `Blemish` can also be a dropout, dust or a thumbprint.

## Record and play an album
An album starts with a lead-in of 65,536 bytes, which holds its contents. The plain disc of all its samples follows, so there's no gap between tracks. The part that you choose to play is called a stretch.

```stet
import discs/jukebox { Stretch, Track }

fn main() -> u8 {
  tracks = [Track { title: "One", length: 30_010 }, Track { title: "Café", length: 4990 }]
  samples = List.filled_by(35_000, i => i16(i % 2000))
  album = jukebox.record_album(tracks, samples)

  contents = jukebox.read_contents(album) else {
    Log.line("this disc has no contents")
    return 1
  }

  for i, track in contents.tracks { Console.print("{i}: {track.title}, {track.length} samples") }

  // Tracks count from 0, so this is "Café".
  chosen = Stretch.of(contents, 1) catch _ {
    Log.line("this album has only one track")
    return 1
  }

  (audio, report) = jukebox.play_stretch(album, chosen)
  missing = report.samples_missing
  Console.print("{audio.samples.size} samples, {missing} missing, intact: {report.is_intact()}")
  0
}
```
```text
0: One, 30010 samples
1: Café, 4990 samples
4990 samples, 0 missing, intact: true
```

An album has 1 to 99 tracks. Each has a title of up to 64 bytes and an even number of samples, and either may be empty. Any other list fails with a `RecordError`. So do more or fewer samples than it says, or more than 2^56.

`Stretch.of(contents, 1, skip: 1000, last_track: 3)` starts 1,000 samples into track 1, and runs to the end of track 3. It fails with a `StretchError` if a track isn't there, the last comes before the first, or `skip` isn't an even number from 0 to the track's length. If the album is cut short, `samples_missing` counts what couldn't be played. A stretch is intact if nothing is missing or guessed.

You can print either kind of report whole, as `"{report}"`. You can't do that with a `Track` from outside the package, so print its fields, as above.

### When there are no contents
The disc may be a plain one, or an album that has lost its contents. Ask which, since a lead-in that's played starts the music late, with a loud click that isn't marked.

```stet
import discs/jukebox { Track }
import discs/jukebox/blemishes { Blemish }

fn main() {
  samples = List.filled_by(35_000, i => i16(i % 2000))
  var disc = jukebox.record_album([Track { title: "One", length: 35_000 }], samples)
  Blemish { kind: :scratch, start: 0, size: 30_000 }.apply(edit disc)

  // An album may be cut short, even within its lead-in.
  is_album = jukebox.is_album(disc)
  start = if is_album { min(jukebox.lead_in_size, disc.size) } else { 0 }
  (audio, report) = jukebox.play(disc[start..])
  Console.print("album: {is_album}, {audio.samples.size} samples, intact: {report.is_intact()}")
}
```
```text
album: true, 35000 samples, intact: true
```

A disc is an album if its contents can be read, or if more of the whole 64-byte frames in its first 65,536 bytes pass as a lead-in's than as a plain disc's. A frame may have three wrong bytes and still pass. So one good frame can be enough, but **a wholly ruined lead-in can't be recognised, and clicks if it's played.**

## Stream in fixed memory
The calls above hold a whole disc. Recorders and players take pieces of any size instead, and keep about 14 KB and 21 KB. They append to your buffers, so clear those as you go. Make an `Audio` with `Audio.new()`, and empty it with `clear()`.

| Call | What it does |
|-|-|
| `Recorder.new()` | Starts a plain disc. |
| `AlbumRecorder.new(tracks, edit disc)` | Checks the tracks, and appends an album's lead-in. |
| `recorder.record(samples, edit disc)` | Appends the bytes that are ready. If a piece has more samples than an album has left, this fails and takes none of them. |
| `recorder.finish(edit disc)` | Appends the rest of the disc. An album fails if samples are still to come. |
| `Player.new()` | Starts playing a plain disc, from its first byte. |
| `StretchPlayer.new(stretch)` | Starts playing the stretch, which it keeps as `wanted`. Give it the album from `range.start` on. It ignores what's beyond `range.end`. |
| `player.play(bytes, edit audio)` | Appends the samples that are ready, and their marks. |
| `player.counts()` | Says how many frames and blocks have been repaired or given up on so far. |
| `player.finish(edit audio)` | Appends the last samples, and returns the report. |
| `blemish.apply(edit piece, offset)` | Damages one piece of a disc. |

An album that's cut short may end before a stretch's range starts. The range has a block to spare on each side, so an intact stretch may count a failed block.

## Rough spots
Both reports list their `spots` in order. A `Spot` has the places of its `first` and `last` guesses, and how many samples it `guessed`. Places count the samples of both channels from 0, through the whole disc or album, so a spot may run across a join. A stretch's spots cover only its own guesses, and missing samples are in none.

Guesses with fewer than 88,200 good samples between them share a spot, and a lone guess is a spot too. A report has at most `jukebox.max_spots`, which is 8,192 and takes 192 KB. The last spot of a full list takes in every later guess. It takes over 2 hours and 16 minutes of sound to have that many.

## What a disc survives
Each block of 24 samples gets an outer (56, 48) code. Its bytes are spread four frames apart, and each frame gets an inner (64, 56) code. The inner decoder trusts a frame with up to three errors, and marks the others as erasures for the outer one.

Each code repairs any mix in which **2 × errors + erasures ≤ 8**. You can use them by themselves, from `discs/jukebox/reed_solomon`, on words of 16, 24, … or 64 bytes.

| One scratch, on a disc that's otherwise clean | What happens |
|-|-|
| Up to 1,985 bytes | It's repaired, except that about one in a million fools the inner decoder. |
| Up to 7,361 bytes | Each lost sample is guessed from the two good ones beside it, or from one at either end of the recording. |
| Longer | Short gaps are bridged by a line, and long ones fade to silence. |

**Damage can fool a decoder, and then a wrong sample may go unmarked.**
- The inner decoder trusts about one frame of noise in 27 million, and any sound frame that's in the wrong place. The outer code usually catches that, unless the block has eight erasures or more. It only catches the ends of a long run of misplaced frames.
- A block with more than eight erasures is searched for three errors, and about one in 40 million is "repaired" to noise. That happens on about one in three 74-minute discs that are all noise, and one in ten with a scratch of 6,000 bytes in every 60,000.
- Those odds are worse on near silence. With samples of only 0 and -1, or 0 and 1, and dropouts 1,000 to 7,000 bytes apart, we measured about six times as many: 45 or 46 in 291 million failed blocks.
- Nothing checks that bytes came from the right place. If a drive skips whole frames, or a `StretchPlayer` is given bytes from whole frames away, the wrong samples are played unmarked, and a stretch may be reported intact.

### Where a plain disc ends
A plain disc has its length in an end mark. That's good if none of its samples is bad and its count fits the blocks before it. The recording ends at the last good one among the last 64 blocks. So up to 4,095 bytes of anything may follow a disc, as when it's stored in sectors. They aren't played, though the counts of frames and blocks cover them.

With no such mark, `is_end_found` is false, and every block but the last is played. There are three causes.
- A scratch in the last 14 KB ruined the mark. Up to 23 marked samples are added. If extra frames follow, they add to the length, and what's left of the mark is played as audio.
- The disc was cut short.
- There are 4,096 extra bytes or more. Then the mark is played, as an unmarked click.

Audio may imitate an end mark, and an undamaged disc still gives all of it back. But in two cases the player reports an end that's wrong. If the real mark is lost, an imitation among the last 64 blocks ends the recording early, and `is_intact` may still be true. And if a damaged disc's extra bytes decode to a later good mark, the real one is played as audio. An album's stretches don't use the mark.

### What an album's contents survive
They survive any one scratch of up to 20,000 bytes, together with three wrong bytes in each other frame. They nearly always survive dust on up to one byte in 25. We measured that on an album of five seconds, with 100,000 seeds for the contents and 1,000 for the samples. No seed gave wrong contents.

| Dust on one byte in | Seeds that lose the contents | Samples that are guessed | Seeds with no guess |
|-|-|-|-|
| 50 | None | 1 in 55 million | 99.9% |
| 40 | None | 1 in 2 million | 97% |
| 30 | 0.001% | 1 in 12,000 | 3% |
| 25 | 0.013% | 1 in 900 | None |
| 24 | 1.2% | 1 in 540 | None |
| 23 | 35% | 1 in 320 | None |
| 20 | All | 1 in 66 | None |

Every frame of the lead-in has the list's SHA-256, and a list is only accepted if at least 710 of the 1,024 frames are within three bytes of what they should be. So heavier damage gives no contents, and the odds of wrong ones are about one in 2^256. But if another album's lead-in overwrites 710 frames or more, it's read as that album's.

## Speed
The codec works on 64 frames at a time, in vector registers. These are the benchmark's five 74-minute discs, in pieces of a tenth of a second.

| Seconds, on one core of a recent Xeon | Record | Damage | Play |
|-|-|-|-|
| Clean | 0.17 | | 0.17 |
| Dust on one byte in 1,000 | 0.17 | 0.34 | 0.20 |
| A scratch of 1,900 bytes in every 60,000 | 0.17 | 0.02 | 0.23 |
| A thumbprint of 20,000 bytes in every 60,000 | 0.17 | 0.05 | 0.36 |
| A scratch of 6,000 bytes in every 60,000 | 0.17 | 0.04 | 0.27 |

That's 2.5 s in all, in under 1 MB, or 7 s with AVX2 in place of AVX-512. In your project, a plain `stet build` is about 7% slower than a release. Albums are as fast. Reading their contents takes about half a millisecond, or three times that under heavy dust, and up to 80 KB.

Give each call at least a few thousand samples. One with fewer than nine frames takes about ten times as long for each.

## What's proved
These hold for every recording, every disc and every size of piece.
- **An undamaged disc or album gives back exactly what was recorded,** with its titles and lengths, and is reported intact. A plain disc does so with up to 4,095 bytes after it.
- **Dividing a stream makes no difference** to the disc, the samples, the marks or the report. A plain disc's playback lags by 223 to 286 frames.
- **Each code repairs every mix within its limit.** If no sound word is that close, it says so, and changes nothing. A batch is repaired as its words would be one at a time.
- **A disc plays exactly** if no frame has more than four wrong bytes, or if its only damage is one scratch of up to 961 bytes. With up to 1,985 it does unless the inner decoder is fooled. So does every stretch of an album whose contents can still be read.
- **Each sample of a plain disc is right or is marked,** if neither decoder is fooled and the disc has its recorded size. None is lost, unless the end mark is lost and one of the last 63 blocks of audio imitates one.
- **A sample is marked just if** the decoders suspect it and couldn't repair its block, or the end mark is lost and it might be padding. Every other sample is played as the decoders left it. Audio isn't taken for padding if the disc is too long to have ended before it, leaving out 63 frames if its end mark isn't its last block.
- **Extra bytes change no sample and no mark** on a damaged disc whose end mark is good, if there are at most 4,095 and they don't decode to a later one.
- **Each guess is the line or the fade** between the nearest good samples of its channel. It's no louder than the loudest good one within 11 samples of it there.
- **Reports count** every guess and missing sample, and every frame and block that was repaired or given up on. A plain disc is called intact just if its end was found and nothing is marked.
- **Rough spots follow [their rules](#rough-spots).** Every guess lies in exactly one, each starts and ends on a guess, and their counts are right.
- **Recording an album or choosing a stretch fails just when** this page says. A stretch's range lies within the album, and has at most 64 bytes for every 24 samples, plus 20,000.
- **A stretch has the samples and marks that the whole album has at that place,** however the album is damaged, cut short or added to.
- **The contents survive** [that scratch](#what-an-albums-contents-survive). They also survive 13 wrong bytes among the three frames that hold each piece of the list, if at most 314 frames have four or more, and the damage makes no SHA-256 collision. Any that are read could have been recorded, and fewer than 65,536 bytes have none. The rule of 710 frames is checked on every call.
- **`is_album` follows [its rule](#when-there-are-no-contents).** No first part of an undamaged plain disc is taken for an album or has contents. An album with just one scratch of up to 32,000 bytes in its lead-in is recognised.
- **Clean sound takes the cheap path.** A sound word is never repaired, a block with no bad samples is never smoothed, and a batch of nine frames or more is never decoded a frame at a time. Decoding a frame or a batch doesn't allocate.
- **No disc crashes the codec,** even a forged one, or makes an index or a slice in this page's examples fail. Recording, playing and reading the contents always end. Only the counters can overflow, after thousands of years of audio, and they're checked at run time.

The proofs have limits.
- Beyond a code's limit, they say what the decoders do, and not that it's right. The odds above are worked out by hand or measured.
- They share the order of the lanes and the bytes of the end mark with the code, so only the tests would notice a change that made old discs unplayable. The same goes for the lead-in's format.
- They rely on the codec's tables, which are checked as the package is built.
- They leave out time, running out of memory, and giving `reed_solomon` a word of another size or an erasure past its end, which panics.

## What's only tested
- Both formats, the blemishes and all that the players give match slow, plain versions. One blemish undoes another only by chance.
- The vector instructions give the untuned codec's answers, with and without AVX-512, on the benchmark's discs and albums.
- A scratch of up to 7,361 bytes never takes two samples in a row from a channel, guesses are close to the real sound, and under mixed damage each sample is right or marked.
- The contents survive dust on one byte in 30 with each of 200 seeds, and on one in 25 with at least 190.
- All of a stretch is played by the end of its range, even the last track of a 74-minute album. Its `is_intact` is false when a sample is guessed or missing.
- Five minutes stream through in seconds. A long disc or album takes no more memory than one of ten seconds, to within half a megabyte, even with ten hours of rough spots.
- This page's examples print what it says. A program that adds the package can print both reports, and can be released.

## Work on the package
The demo streams a tune through six worn discs, and prints how each one fared. The benchmark gives the times above, and takes `--album` too.

    stet build demo/main.stet -o tmp/demo && tmp/demo --seconds 300
    stet build bench/main.stet -o tmp/bench && tmp/bench

| Where | What's there |
|-|-|
| jukebox.stet, layout.stet | These have the public calls and the disc's layout, so start here. |
| code.stet, recording.stet, decoding.stet, playback.stet, lead_in_reading.stet | These say plainly what the codec has to do, and aren't compiled. The code is proved to match them. |
| promises.stet, album_promises.stet, proofs/ | The first two draw the conclusions above, and the folder has the lemmas. |
| NAME.tests | These test one module from inside. plain.tests is the slow model, and helpers.tests and piecemeal.tests have what the tests share. |
| tests/ | These Stet tests use the package as a caller does. `stet test` runs them. |
| test/ | These scripts run built programs, for their speed, memory and output. `stet test --scripts` only looks in a folder of this name. One needs GNU time. |
| slow/ | These scripts add the package to new projects. They take minutes, so the gate doesn't run them. |
| share/ | This has the wear and the stopwatch that the demo and the benchmark share. |
