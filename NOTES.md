# Notes

## Open questions about the spec
- SPEC.md doesn't say whether a drive can lose its place on the disc. We take it that blemishes change bytes, and never add or remove any, so the player reads from the disc's first byte and doesn't search for frame boundaries.

## What must always hold
1. An undamaged disc gives back exactly what I recorded, from the first sample to the last, with nothing added.
2. How I divide the samples or the disc between calls makes no difference to what comes out.
3. Each code repairs every mix of errors and erasures within its stated limit.
4. If the player knows that it couldn't repair something, it tells me, and every sample that it guessed is marked.
5. Smoothing never changes a good sample, and a guess is never louder than the good samples around it.
6. No disc, however ruined, crashes the player.
7. A long recording takes no more memory than a short one, and minutes of stereo take at most seconds.
