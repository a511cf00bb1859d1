# Notes

## Open questions about the spec
- SPEC.md doesn't say whether a drive can lose its place on the disc. We take it that blemishes change bytes, and never add or remove any, so the player reads from the disc's first byte and doesn't search for frame boundaries. So one lost byte silences and marks the rest of the disc, and one lost frame plays the rest 24 samples early. Both are reported as a missing end.
- Should a block with more than eight erasures be searched for three errors, or two? We take three, which now and then plays up to 24 samples of unmarked noise (README.md has the odds). Two would make that 4,600 times rarer, but would guess three times as many samples under a thumbprint, and eight times as many under thick dust.
- Can a disc be longer than what was recorded, as when it's padded to a whole sector? We take it that it can't. One more frame plays the padding and the end mark as audio, which is an unmarked click. The player could stop at an end mark only if the format kept audio from looking like one.
- Should a disc that's cut short be played as far as it can be? We only play whole blocks, and take the last for a ruined end mark, so losing a disc's last byte loses its last block. Treating missing frames as erasures would repair a cut of up to 2 KB, but the player would have to work out where the disc had ended.
- Should the length survive a scratch that's too long to repair? It's recorded once, and all 24 samples of the end mark have to be good. Recording it twice would change the format.

## What must always hold
1. An undamaged disc gives back exactly what I recorded, from the first sample to the last, with nothing added.
2. How I divide the samples or the disc between calls makes no difference to what comes out.
3. Each code repairs every mix of errors and erasures within its stated limit.
4. If the player knows that it couldn't repair something, it tells me, and every sample that it guessed is marked.
5. Smoothing never changes a good sample, and a guess is never louder than the good samples around it.
6. No disc, however ruined, crashes the player.
7. A long recording takes no more memory than a short one, and minutes of stereo take at most seconds.

## Other rules
- A recording may have an odd number of samples, or none. A disc has about 14 KB of run-out after the audio.
- Playback lags 223 frames behind the bytes that it's given, which is 61 ms at 44.1 kHz. `finish` gives the rest.
- If the end mark is ruined, the report says that the end wasn't found, and the last block is played whole. That adds up to 23 samples. Any silence at its end, after its first sample, might be padding, so it's treated as bad, and is smoothed and marked.
- A disc that's cut short, or has whole frames added after its end, is reported in the same way. One that's cut short loses the 221 blocks before the cut. With frames added, the end mark and the run-out are played as audio. Fewer than 64 stray bytes after a complete disc are ignored.
- A gap of up to 11 samples in a channel is bridged by a straight line. At a longer one, or at either end of the recording, the sound fades over 12 samples.
- If a block has more than eight erasures, the outer decoder still repairs it if at most three bytes are really wrong. Otherwise just the samples with an erased byte are guessed. If it fails with eight erasures or fewer, all 24 samples are guessed.
- A blemish covers what's under it, so it only undoes earlier damage by chance, and about one speck in 256 changes nothing. Blemishes with the same seed put their specks in the same places, so dust only builds up if each layer has its own seed.
