# Reviews

## 2027-01-07, at 709815b
No bug found.

### What I tried
All but the last line ran in a program that adds the package.
- 100,000 random albums, with and without AVX-512, under mixed blemishes, cut short or added to, in random pieces. Plain play, whole albums and stretches agreed, the spots matched ones worked out from the marks, and no wrong sample went unmarked.
- 300,000 scratches and dropouts each of 1,985 and 7,361 bytes, on silence, clicks, full scale and noise. Two fooled a decoder (see 4). Dropouts on near silence and other regular audio, 63 discs of ten minutes, left wrong samples unmarked on one, which fits README.md's odds.
- 200,000 words of every size, with errors and erasures within the limit. All were repaired.
- Empty tracks, odd titles, contents that claim 2^56 samples, and audio made of end marks.
- Calls of one sample up to a tenth of a second, without clearing the buffers. Time grows in step with length.
- The demo, the benchmark and slow/importer.py, which passes.

### For the owner to decide
These are gaps that README.md or NOTES.md names, or that no rule covers. "The disc" has 441,000 samples, and sample i is i % 2000. "The album" has the same, as tracks A, B and C of 48,000, 152,000 and 241,000.

1. **Bytes in the wrong place play as good sound.** NOTES.md assumes that a drive never loses its place, and nothing checks.
   - Remove one sector of the album, the 2,048 bytes from offset 165,536. B plays 768 samples ahead, so all 152,000 are wrong. None is marked, and `is_intact()` is true.
   - A `StretchPlayer` that's given B's bytes from 640 past `range.start` also plays the wrong samples, and reports them intact.
   - Copy the disc's 64,000 bytes from offset 646,400 over those from 128,000. 9,024 samples are marked, and 19,488 more are wrong and unmarked.
   - Remove just the album's byte at 165,536, and all of B and C is guessed.
2. **Dust takes an album's contents before it harms the audio,** and then no track can be chosen. With `:dust(30)` over the whole album and seed 0, the audio plays exactly as a plain disc, and `read_contents` gives none. Over 200 seeds, that happened 138 times at one byte in 30, 33 times at one in 40 and 3 times at one in 50. Twelve bytes can do it too: set four to 0xaa from each of 6,400, 28,224 and 50,048. So can a scratch of 20,160 bytes from 0, though two whole copies of the list are left.
3. **A plain disc's end can be misjudged.**
   - With 4,096 zeros after the disc, 1,513 unmarked samples are added, among them the end mark's click. Zeroing the 5,000 bytes from 1,182,000 and adding 2,000 zeros leaves 461 wrong or added samples unmarked. Both report that the end wasn't found.
   - Record 48,000 samples, whose block at 46,800 is the end mark for 46,800, and drop the last byte. 1,200 samples are lost, and `is_intact()` is true.
4. **One modest scratch can fool a decoder,** about as often as README.md's odds say.
   - On the disc, `Blemish { kind: :scratch, start: 5577, size: 1985, seed: 230381 }` isn't repaired, and 552 samples are guessed.
   - On 12,025 samples of silence, `Blemish { kind: :scratch, start: 23609, size: 7361, seed: 129899 }` gives 12 unmarked samples of noise, up to 28,344. That's a loud click, which the search for three errors made.
5. **The list of spots stops at 8,192,** which the ticket didn't ask for (the open question in NOTES.md). Three hours with a scratch of 3,000 bytes in every 250,000 have 10,161 spots. The last one listed is 35 minutes long, and stands for 1,970 of them. The counts still add up.
6. **A program that prints a whole report no longer builds.** `Console.print("{report}")` worked for both reports at cfaa864, before they had `spots`. Now it's refused as `not-printable`, since Stet won't print an added package's record if it holds a list. Each field still prints. README.md never promised it, and the demo and tests can't see it, as they're inside the package.

## 2027-01-07, at 7bd486e
No bug found. This one looked where the review above didn't, and that one's six gaps are still open.

### What I tried
All but the last line ran in a program that adds the package.
- 2,000 random damaged albums and words, built six ways: plain, `--min`, `--dev`, `--debug`, for WASI and for JavaScript. All gave the same answers, and valgrind found nothing. It also builds for ARM, which I couldn't run.
- Sizes past 32 bits: a disc of 4.5 GB in one call, and 5.2 billion samples streamed as a plain disc and as a stretch. The lengths, the unmarked samples and the spots' places were right.
- Five minutes under twelve kinds of damage, in pieces from one byte to a megabyte. The slowest took 2.3 s. A clean disc takes 3 s to play in a `--dev` build, and about 15 s as JavaScript.
- Dropouts of all 256 bytes on silence and four other steady levels, over every part of a frame and over 1 to 239 whole frames. None fooled a decoder. Then 23 million dropouts on six kinds of audio (see 3).
- One disc after another, one written over another, an album recorded as audio, an album played as a plain disc (see 1), blank discs of each byte, and 32 tasks playing at once. A short disc that's written over a long one plays on into the old recording, which is the first gap above.
- Forging a `Stretch`, a `Contents` or an `Audio`, and using a player or a recorder after `finish`. None of those compiles.
- The demo, with no seconds and with bad options.

### For the owner to decide
"The album" is the one above.

1. **An album that's played as a plain disc starts with a loud, unmarked click.** `jukebox.play(album)`, on the undamaged album, adds 24,576 samples before the music, and leaves 2,000 of them unmarked. Sixteen of those, from 23,808 to 23,892, are as loud as 30,243. The music is exact, and the report says that the end wasn't found. README.md does say to skip the lead-in. But `read_contents` gives none both for a plain disc and for an album that has lost its contents, so a jukebox isn't told when to skip. With the album's first 20,160 bytes set to zero, there are no contents, and the click is the same.
2. **README.md's album example panics if it's copied and given a short disc.** The package's own calls cope with both of these, but the example's slices don't.
   - Cut the album to 400,000 bytes, and choose C. `album[range.start..min(range.end, album.size)]` panics, though it looks as if it allows for a cut. `play_stretch` reports 241,000 samples missing.
   - Give it a plain disc of 10,000 samples. `album[..jukebox.lead_in_size]` panics before it can say that there are no contents.
3. **On near silence, the outer decoder is fooled about six times as often as README.md says.** I used random samples of 0 and -1, and dropouts to 0 or 255 of 500 to 4,500 bytes, with 1,000 to 7,000 good bytes between them. Wrong samples went unmarked 45 times in 291 million failed blocks, where one in 40 million would be 7. Samples of 0 and 1 gave 46, and the four louder kinds gave 3 to 9. Dropouts that were 15,000 bytes apart kept within the odds. For an example, record 48,000 samples, where sample i is `-((0x443a71 >> (i % 24)) & 1)`, and zero the 6,144 bytes from each of 64,000 and 72,192. 96 samples are wrong and unmarked, by up to 256.
4. **`StretchPlayer.wanted` is public, and is a `Stretch`, but isn't the one that was chosen.** It counts from the start of the range. For C it's 32..241,032, and not 200,000..441,000. So playing it again, by `jukebox.play_stretch(album, player.wanted)`, gives 241,000 samples from the start of the album, reported intact. README.md doesn't mention the field.
