# Notes

## What must always hold
1. An undamaged disc or album gives back exactly what I recorded, from the first sample to the last, with nothing added, even audio that looks like an end mark. An album gives back my titles and lengths too.
2. How I divide the samples, or a disc's or an album's bytes and any that follow them, between calls makes no difference to what comes out.
3. Each code repairs every mix of errors and erasures within its stated limit.
4. If the player knows that it couldn't repair something, it tells me, and every sample that it guessed is marked.
5. Smoothing never changes a good sample, and a guess is never louder than the good samples around it.
6. No disc or album, however ruined or forged, crashes a player, the reading of its contents, or one of README.md's examples.
7. A long recording takes no more memory than a short one, and minutes of stereo take at most seconds.
8. Up to 4,095 bytes after a disc with a good end mark change no sample and no mark, unless they decode to a later good end mark.
9. However damaged an album is, a stretch has exactly the samples and marks that playing the whole album gives at that place.
10. Every guessed sample lies in exactly one listed spot. Each spot starts and ends on a guess, and counts the guesses in it, so the counts add up to the report's total.
11. An undamaged plain disc is never taken for an album, whatever its audio, and an album whose contents can be read always is.

## Other rules
- A plain recording may have an odd number of samples, or none. It has just one end mark, and about 14 KB of run-out after that.
- A drive doesn't lose its place, so no byte is added or removed before a disc's end, and a player doesn't search for frame boundaries.
- A plain disc's playback lags 223 frames behind the bytes that it's given, which is 61 ms at 44.1 kHz. After a good end mark, or audio that imitates one, it waits for up to 63 more. `finish` gives the rest.
- If a plain disc's end isn't found, any silence at the end of the last block that's played, after its first sample, might be padding. So it's treated as bad, and is smoothed and marked.
- A plain disc that's cut short plays only its whole blocks, so it loses the 221 blocks before the cut. Losing its last byte loses its last block.
- A gap of up to 11 samples in a channel is bridged by a straight line. At a longer one, or at either end of the recording, the sound fades over 12 samples.
- If a block with more than eight erasures can't be repaired, just the samples with an erased byte are guessed. If one fails with eight erasures or fewer, all 24 samples are guessed.
- A blemish covers what's under it, so it only undoes earlier damage by chance, and about one speck in 256 changes nothing. Blemishes with the same seed put their specks in the same places, so dust only builds up if each layer has its own seed.
- A frame of the lead-in with four wrong bytes or more counts as lost, even if it helps to rebuild the list. A lead-in whose list couldn't have been recorded, such as one with no tracks, has no contents.
- An empty stretch needs no bytes. Bytes beyond a stretch's range aren't counted in its report.
- An album is repaired and smoothed as one recording, and its lengths come from the contents alone. A guess never rests on padding or the end mark, and no good sample is suspected of being padding.
- A stretch's block is played once the next one is decoded, so all of it is out by the end of its range. If the bytes stop early, `finish` plays the last whole block as the recording's end, and nothing is played for the rest.
