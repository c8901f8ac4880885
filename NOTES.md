# Notes

## Open questions
- **Is the written song heard before any island changes it?** The spec gives signs to islands only.
  Here the humpback sings first, from the far left, and its tune is the picture's masthead. It has
  no puddle, since nobody taught it.
- **Is a note changed when it's only repeated or moved?** Here a repeat and a moved note wear the
  island's color, so that a flourish made of old notes can still be traced.

## Rules that must always hold
1. What I see is what I hear: the score and the recording have the same notes, at the same pitches.
2. The song changes only where a habit that I wrote says so, and an island with no habit passes it
   on untouched.
3. A note wears the color of whoever last changed it, and no two islands share a color.
4. Each island learns from its western neighbor, mistakes included, and its puddle shows that version.
5. The tune crosses from my left ear to my right, and each version overlaps the last.
6. A mistake in my file is pointed out and never guessed at, and my file is never overwritten.
