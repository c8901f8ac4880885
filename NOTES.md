# Notes

## Open questions
None.

## Rules that must always hold
1. What I see is what I hear: the score and the recording have the same notes, at the same pitches.
2. The song changes only where a habit that I wrote says so, and an island with no habit passes it
   on untouched.
3. A note wears the color of whoever last changed it, however long its phrase, and no two islands
   share a color.
4. Each island learns from its western neighbor, mistakes included, and its puddle shows that version.
5. The tune crosses from my left ear to my right, and each version overlaps the last.
6. A mistake in my file is pointed out and never guessed at, and my file is never overwritten.
7. A habit matches wherever its runs can be made to fit, each as long as it can be, and the song
   changes nowhere else.
8. Two islands in a row that sing every phrase backwards give back the tune that the first was taught.
9. An island that chooses a color wears it, wherever it stands in the chain.
10. Choosing colors changes no note, no printed line and no sound.
11. A file that names no color gives the same score as it did before colors could be chosen.
12. A run that exits with 0 has saved its own whole journey, and no run harms a folder that took its
    folder's place.
13. Every line that I wrote is read as a line, and one that begins with a mark is never taken for an
    island.
14. Every singer has a name of its own, judged by what shows of it, as README.md says.

## Other rules
- The same file always gives the same score and recording, and adding an island at the end changes
  no earlier island's color, unless it chooses the very color that one was wearing.
- Choices are met from west to east. An island that's wearing the chosen color gets the one that the
  chooser had until then, and no other island changes.
- A color that's chosen twice is pointed out at the second `[`, with the name of the first island.
- Color is all that there is to trace a note by, however long the chain.
- The humpback sings first, from the far left. Its tune is the picture's masthead, with no puddle.
- A song needs at least one sound. It needs no islands, and then it's heard in both ears.
- If a line has a mistake in its name and another after the colon, the name's is pointed out, unless
  it's only that the name is taken.
- A line ends with LF, CR LF, CR, a vertical tab, a form feed, U+0085, U+2028 or U+2029, wherever
  that stands. Each counts as one line break in a mistake's line number.
- Giving a rest or a run of rests a pitch is a mistake, even through a letter, as in `.* > a3`.
- A `*` or `<` that's out of place in a song or habit is a mistake, even if only a space parts it
  from its note.
- A `?` on the right with none on the left is the heard note in the same place, or else the last.
- A mark on the right finds its note on the left by the mark alone. So `~3 ~5 > ~5` sings the first
  `~` at pitch 5, with that note's length.
- A repeat and a moved note wear the island's color.
- If a match sings as many notes as it heard, counting every note of a run, one that sounds the same
  in the same place keeps its color.
- If it adds or drops notes, as many unchanged ones keep their colors as can do so in order. There,
  a bare mark or one with a pitch can be any heard note that sounds like it, with or without `<`.
  Any other is only the note that it was made from, and so is each note of a run, even a run of one.
- In a tie, as many as possible are the very notes that they were made from. If a choice remains,
  each sung note in turn keeps a color if it can, that of the earliest heard note that it can be.
- The 89,000 beats include overlaps and rests that take no time, so a journey that would fit in a
  WAV file can be refused.
- With habits of up to twenty notes a side, working out a journey or refusing it takes a few seconds
  and a few hundred megabytes at most, however long the phrases. Drawing and recording take longer.
- A note also keeps the accent of whoever last changed it, which alters its tone and not its pitch.
- Pitches are a pentatonic scale around 220 Hz, and a beat is 0.27 s. A whoop sweeps from two steps
  on one side of its pitch to two on the other.
- Two versions overlap by a third of the shorter one, rounded down to whole beats, or by half a beat
  if that's none.
- Rests before a version's first sound and after its last are drawn, but take no time in the
  recording. A version with no sound is one beat of silence, and its island still has a sign.
- A name is stretched or squeezed to the room that its sign gives it, whatever the viewer's font.
- However long a version is, its tubes fit on its sign, and its reflection fits in the next puddle.
  A sign lies in the picture's first 1,600 pixels, or starts at the left if it's too wide for that.
- The last journey in a folder stays until both new files are written, so the disk needs room for
  both journeys. Only a run that's cut short in the moment of swapping them leaves a recording with
  no score. One that's stopped earlier leaves files ending in .unfinished, which the next run removes.
- A run's folder is the one at its path when it starts. If there's none, it's the one that the run
  makes or finds there once the song has traveled.
- A link in an output's place is replaced, and the file that it led to lends its permissions. One
  that leads to the song is refused, and so is one that leaves the folder, even by a `..` that comes
  back.
