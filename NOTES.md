# Notes

## Rules that must always hold
1. What I see is what I hear: the score and the recording have the same notes, at the same pitches.
2. The song changes only where a habit that I wrote matches, so an island with no habit passes it on
   untouched. A habit matches wherever its runs can be made to fit, each as long as it can be.
3. Each island learns from its western neighbor, mistakes included, and its puddle shows that version.
4. Two islands in a row that sing every phrase backwards give back the tune that the first was taught.
5. A note wears the color of whoever last changed it, however long its phrase.
6. No two islands share a color. One that chooses a color wears it, wherever it stands in the chain,
   and choosing changes no note, no printed line and no sound.
7. The tune crosses from my left ear to my right, and each version overlaps the last.
8. A mistake in my file is pointed out and never guessed at. Every line that I wrote is read as a
   line, and one that begins with a mark is never taken for an island.
9. Every singer has a name of its own, judged by what shows of it, as README.md says.
10. My file is never overwritten. A run that exits with 0 has saved its own whole journey, and no run
    harms a folder that took its folder's place.

## Other rules

### Reading the file
- A song needs at least one sound, and it needs no islands.
- A line ends with LF, CR LF, CR, a vertical tab, a form feed, U+0085, U+2028 or U+2029, wherever
  that stands. Each counts as one line break in a mistake's line number.
- If an island's line has several mistakes, the one furthest left is pointed out, except that a taken
  name comes after any other. A color that's chosen twice is pointed out at the second `[`, with the
  name of the first island.
- Giving a rest or a run of rests a pitch is a mistake, even through a letter, as in `.* > a3`.
- A `*` or `<` that's out of place in a song or habit is a mistake, even if only a space parts it
  from its note.
- A mark on the right finds its note on the left by the mark alone. So `~3 ~5 > ~5` sings the first
  `~` at pitch 5, with that note's length. A `?` on the right with none on the left is the heard note
  in the same place, or else the last.

### Which notes keep their colors
- A match's notes are counted one by one, even in a run. If it sings as many as it heard, a moved note
  wears the island's color.
- If it adds or drops notes, a bare mark or one with a pitch can be any heard note that sounds like
  it, with or without `<`. Any other is only the note that it was made from, and so is each note of a
  run, even a run of one.
- If several ways keep as many notes in order, as many as possible are the very notes that they were
  made from. If a choice remains, each sung note in turn keeps a color if it can, that of the earliest
  heard note that it can be.

### The score
- Color is all that there is to trace a note by, however long the chain.
- Choices of color are met from west to east, and in a trade the other island gets the color that the
  chooser had until then. So adding an island at the end changes no earlier island's color, unless it
  chooses the very color that one was wearing.
- The humpback's tune has no puddle.
- A name is stretched or squeezed to the room that its sign gives it, whatever the viewer's font.
- However long a version is, its tubes fit on its sign, and its reflection fits in the next puddle.
  A sign lies in the picture's first 1,600 pixels, or starts at the left if it's too wide for that.

### The recording
- A note keeps the accent of whoever last changed it, which alters its tone and not its pitch.
- Pitches are a pentatonic scale around 220 Hz, and a beat is 0.27 s. A whoop sweeps from two steps
  on one side of its pitch to two on the other.
- Two versions overlap by a third of the shorter one, rounded down to whole beats, or by half a beat
  if that's none.
- Rests before a version's first sound and after its last are drawn, but take no time in the
  recording. A version with no sound is one beat of silence, and its island still has a sign.

### Length and speed
- The 89,000 beats include overlaps and rests that take no time, so a journey that would fit in a
  WAV file can be refused.
- With habits of up to twenty notes a side, working out a journey or refusing it takes a few seconds
  and a few hundred megabytes at most, however long the phrases. Drawing and recording take longer.

### Saving
- The same file always gives the same score and recording.
- The last journey in a folder stays until both new files are written, so the disk needs room for
  both journeys. Only a run that's cut short in the moment of swapping them leaves a recording with
  no score. One that's stopped earlier leaves files ending in .unfinished, which the next run removes.
- A run's folder is the one at its path when it starts. If there's none, it's the one that the run
  makes or finds there once the song has traveled.
- A link in an output's place is replaced, and the file that it led to lends its permissions. One
  that leads to the song is refused, and so is one that leaves the folder, even by a `..` that comes
  back.
