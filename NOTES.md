# Notes

## Open questions
- **Is the written song heard before any island changes it?** The spec gives signs to islands only.
  Here the humpback sings first, from the far left, and its tune is the picture's masthead. It has
  no puddle, since nobody taught it.
- **Is a note changed when it's only repeated or moved?** Here a repeat and a moved note wear the
  island's color, so that a flourish made of old notes can still be traced.
- **Should `~5` on the right of a habit mean the `~5` on its left?** Here it's the first `~` heard,
  at pitch 5, as README.md says. That keeps the rhythm in `~3 ~4 > ~4 ~5`, but `~3 ~5 > ~5` gives the
  surviving note the length of the one that was dropped. A letter, as in `~3 ~5 > b`, avoids it.
- **Should the limit count only what's heard?** Here the 89,000 beats include overlaps and rests that
  take no time. So a journey that would fit in a WAV file can be refused, as outgrowing one.
- **Does a chain of more than sixty islands need more than color?** Here that's all there is to trace
  a note by, and later islands' colors can look like earlier ones.

## Rules that must always hold
1. What I see is what I hear: the score and the recording have the same notes, at the same pitches.
2. The song changes only where a habit that I wrote says so, and an island with no habit passes it
   on untouched.
3. A note wears the color of whoever last changed it, and no two islands share a color.
4. Each island learns from its western neighbor, mistakes included, and its puddle shows that version.
5. The tune crosses from my left ear to my right, and each version overlaps the last.
6. A mistake in my file is pointed out and never guessed at, and my file is never overwritten.

## Other rules
- The same file always gives the same score and recording, and adding an island at the end changes
  no earlier island's color.
- A song needs at least one sound. It needs no islands, and then it's heard in both ears.
- Two islands can't share a name, whatever its case. A name can't hold `:`, `#` or a control character.
- A line ends with LF, CR LF, CR or one of Unicode's line breaks.
- Giving a rest a pitch is a mistake, even through a letter, as in `. > a3`.
- A `?` on the right with none on the left is the heard note in the same place, or else the last.
- If a habit sings as many notes as it heard, one that sounds the same in the same place keeps its
  color. If it adds or drops notes, as many unchanged ones keep their colors as can do so in order.
  There, a bare mark or one with a pitch can be any heard note that sounds like it, and any other is
  only the note that it was made from. In a tie that note wins, and then its first copy.
- A note also keeps the accent of whoever last changed it, which alters its tone and not its pitch.
- Pitches are a pentatonic scale around 220 Hz, and a beat is 0.27 s. A whoop sweeps from two steps
  on one side of its pitch to two on the other.
- Two versions overlap by a third of the shorter one, rounded down to whole beats, or by half a beat
  if that's none.
- Rests before a version's first sound and after its last are drawn, but take no time in the
  recording. A version with no sound is one beat of silence, and its island still has a sign.
- A name is stretched or squeezed to the room that its sign gives it, whatever the viewer's font.
- However long a version is, its tubes fit on its sign, and its reflection fits in the next puddle.
  A sign lies in the picture's first 1,600 pixels, or starts at the left if it's too wide for that.
- The last journey in a folder stays until both new files are written, so the disk needs room for
  both journeys. Only a run that's cut short in the moment of swapping them leaves a recording with
  no score. One that's stopped earlier leaves files ending in .unfinished, which the next run removes.
