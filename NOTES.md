# Notes

## What must always hold
1. An undamaged disc gives back exactly what I recorded, from the first sample to the last, with nothing added, even audio that looks like an end mark.
2. How I divide the samples, or the disc and its extra bytes, between calls makes no difference to what comes out.
3. Each code repairs every mix of errors and erasures within its stated limit.
4. If the player knows that it couldn't repair something, it tells me, and every sample that it guessed is marked.
5. Smoothing never changes a good sample, and a guess is never louder than the good samples around it.
6. No disc, however ruined, crashes the player.
7. A long recording takes no more memory than a short one, and minutes of stereo take at most seconds.
8. Up to 4,095 bytes after a disc with a good end mark change no sample and no mark, unless they decode to a later good end mark.
9. However damaged an album is, a stretch has exactly the samples and marks that playing the whole album gives at that place.
10. An undamaged album gives back exactly my titles, lengths and samples, however I divide them or its bytes between calls.
11. No album, however ruined or forged, crashes the reading of its contents or its playing.
12. Every guessed sample lies in exactly one listed spot, and every spot starts and ends on a guessed sample.
13. Each spot's count is the number of guesses in it, so the counts add up to the report's total.
14. Any contents that an earlier version could read are still read, and are the same.
15. An undamaged plain disc is never taken for an album, whatever its audio.
16. An album whose contents can be read is always taken for one.
17. No disc crashes one of README.md's examples.

## Other rules
- A plain recording may have an odd number of samples, or none. A disc has about 14 KB of run-out after the audio.
- A drive doesn't lose its place, so no byte is added or removed before a disc's end. A player reads from the first byte of the disc, or of the range that it asked for, and doesn't search for frame boundaries.
- A plain disc's playback lags 223 frames behind the bytes that it's given, which is 61 ms at 44.1 kHz. After a good end mark, or audio that imitates one, it waits for up to 63 more. `finish` gives the rest.
- A plain disc's length is in its one end mark, and nowhere else.
- If none of a plain disc's last 64 blocks is a good end mark, the last is taken for a ruined one, and the block before it is played whole. Any silence at that block's end, after its first sample, might be padding, so it's treated as bad, and is smoothed and marked.
- A plain disc that's cut short plays only its whole blocks, so it loses the 221 blocks before the cut. Losing its last byte loses its last block.
- A gap of up to 11 samples in a channel is bridged by a straight line. At a longer one, or at either end of the recording, the sound fades over 12 samples.
- If a block has more than eight erasures, the outer decoder still searches it for three errors, at the odds that README.md gives. If that fails, just the samples with an erased byte are guessed. If it fails with eight erasures or fewer, all 24 samples are guessed.
- A blemish covers what's under it, so it only undoes earlier damage by chance, and about one speck in 256 changes nothing. Blemishes with the same seed put their specks in the same places, so dust only builds up if each layer has its own seed.
- An album has 1 to 99 tracks, each with a title of up to 64 bytes and an even number of samples. Any other list is an error, and so are more or fewer samples than it says. A piece with too many is refused whole, and the recorder can go on.
- An album is a lead-in of 65,536 bytes, and then the plain disc of all its samples.
- The contents survive one scratch of up to 20,000 bytes, with three wrong bytes in each other frame. Dust on one byte in 30 almost never takes them, and on one in 25 seldom. Under heavier damage they're right, or there are none, and there are always none once more than 314 of the lead-in's frames are lost, which is the most that such a scratch takes. A frame with four wrong bytes or more is lost, even if it helps to rebuild the list. The one exception is a lead-in that's overwritten by another album's, so far that it's that one with a scratch. Fewer than 65,536 bytes have none, and nor does an undamaged plain disc.
- A stretch starts an even number of samples into a track, up to its length, and runs to the end of that track or a later one. Any other choice is an error.
- A stretch needs one range of the album, of at most 64 bytes for every 24 samples, plus 20,000. An empty stretch needs no bytes. Bytes beyond the range are ignored, and aren't counted.
- An album is repaired and smoothed as one recording, and its lengths come from the contents alone. A guess never rests on padding or the end mark, and no good sample is suspected of being padding.
- A stretch's block is played once the next one is decoded, so all of it is out by the end of its range. If the bytes stop early, `finish` plays the last whole block as the recording's end. The rest is counted as missing, and nothing is played for it.
- Both reports list the rough spots in order, each with the places of its first and last guesses, and how many it has. A lone guess is a spot, and repaired damage isn't.
- Guesses with fewer than 88,200 good samples between them, counting both channels, are in the same spot. After that many or more, the next guess starts a new one, unless there are already 8,192. The list grows as spots are found, to at most 192 KB.
- A place counts the samples of both channels from 0, through the whole disc or album. A spot may run across a join. A stretch's spots cover only its own guesses, and missing samples are in no spot.
