# Reviews

## 2027-01-06, after "Let an island choose its color"

Two small bugs, in reading the file and in naming the folder. None in the notes, colors or sound.

### Bugs

1. **An island is lost without warning if a vertical tab or a form feed ends the comment above it.**

       printf '~3 /4\nFiji: / > / / # twice\vTonga: ~ > !\n' > a.song    # or \f for \v
       tmp/main a.song out

   It should print a third line, `Tonga: !3 /4 /4`, as it does with U+2028 in that place. NOTES.md
   says that a line ends with "one of Unicode's line breaks", and U+000B and U+000C are two of
   those. Some word processors use the first for Shift+Enter. The program exits with 0, and Tonga is
   in neither the printed lines nor the journey. They don't end a line outside a comment either:
   `~3 /4\vFiji: / > / /` is refused, for a control character in a name.

2. **A folder whose path ends in `/.` is refused.**

       mkdir out; tmp/main examples/pacific.song out/.    # or "$PWD/." or ./.

   It should save both files there, as it does for `out`, `out/`, `out/./` and `.`. It exits with 2,
   saves nothing, and says `"(an invalid path, such as one with a name that's empty, . or .., or
   contains a slash)": the path or the operation is invalid`. The last journey isn't harmed.

### For the owner to decide

- **A choice can recolor an island that made none** (NOTES.md, question 1). With `Fiji:` first and
  `Tonga: [cyan]` second, Fiji is pink. The ticket says that it's colored "as today", which is cyan.
- **Two islands can't choose the same color** (question 2). The second `[red]` is a mistake, though
  the ticket says that an island that chooses a color wears it.
- **In a long chain, colors can be too alike to trace a note by.** Islands 4 and 70 are 3dff62 and
  36fc6f. A trade can bring such a color near the top: if island 68 chooses red, island 8 becomes
  f84cac, which is hard to tell from island 2's ff3d9a.
- **Marks in front of an island's name become part of the name.** If a line break is lost, as in
  `!6 \5 Fiji: / > / /`, the song is two notes shorter and the island is called `!6 \5 Fiji`. The
  rules for names allow it, and the sign shows it, but rule 6 says that mistakes are pointed out.

### What was tried

- About 1,900 random journeys with runs, twists and chosen colors, against a separate model written
  from README.md and NOTES.md. Every printed line, note's color, frame, shore, habit label and
  recording's length agreed.
- The pitch of moans and whoops, measured in the WAV, at all nine pitches.
- Scores in Chromium: the first example with colors chosen, silent versions, names in other scripts,
  and pictures 98,000 and 192,000 pixels wide.
- A byte-order mark, bytes that aren't UTF-8, markup and emoji in names, and misplaced brackets.
- The song from a pipe, through links and in the score's own place; links or a folder in place of
  the outputs; and eight runs into one folder at once. The song was never overwritten.
- One note of 89,000 beats gave a whole WAV in 4 minutes. One more beat, 89,000 islands and habits
  of twenty runs on long phrases were each answered in a fraction of a second.

## 2027-01-06, a second look, where the first didn't

One more bug, in saving. None in the notes, colors or sound. The code hasn't changed since the
review above, so its two bugs are still open.

### Bugs

1. **If the folder is replaced while a run records, that run deletes the new folder's score.**

       python3 -c "print('~' * 3000)" > long.song
       tmp/main long.song out & sleep 2
       mv out old
       tmp/main examples/pacific.song out    # exits with 0, and out has both files
       wait; ls out                          # only journey.wav

   `out` should end with one whole journey. NOTES.md says that the last journey stays until both new
   files are written, and that only a run that's cut short leaves a recording with no score. The
   first run exits with 2, saying `"out/journey.wav.unfinished": no such file or folder`, and nothing
   about the score that it deleted. That happened three times out of three. It needs no second run:
   a saved journey that's moved to `out` loses its score too.

   If the second run is still recording (a song of 6,000 `/`), the first **exits with 0, though its
   own journey isn't saved**. `out` then has the second song's score and less than half of its
   recording. The second run goes on to exit with 2, leaving its recording and no score. With
   `rm -r out` in place of `mv`, both of those runs exit with 2, and again there's no score.

### For the owner to decide

- **A held note that's written the same on both sides of a habit grows.** `~3_ / > ~3_ \` turns
  `~3_ /4` into `~3__ \4`. README.md does say that `_` on the right adds a beat, but the habit reads
  as if it left the moan alone.
- **A stray colon turns the song's last line into an island.** With `~3 /4` and then `!6 \5 :`, the
  song loses two notes and gains an island called `!6 \5`. And `// Fiji: / > / /`, meant as a
  comment, still sings. Both exit with 0, like the marks in front of a name in the review above.
- **Two singers can have what looks like one name.** An island may be called `Humpback`, which gives
  two printed lines that name. `Kınalıada` and `KINALIADA` are both accepted, though NOTES.md says
  "whatever its case", and so is `Rapa Nui` with a plain space and with a no-break one.

### What was tried

- Sixty random chains against the program as it was built before colors could be chosen. With no
  color named, the scores were the same byte for byte. With or without, so were the sound and lines.
- Each version's balance between the ears, in both examples and in chains of 8 and 20 islands. It
  always moves right, nothing clips, and the echo dies away. A lone humpback is within 1 dB of the
  middle. Clicks are in tune at all nine pitches.
- SIGINT, SIGTERM, SIGHUP, SIGKILL and a limit on file size while recording: the last journey stayed.
  Also a full or closed standard output, the outputs' permissions, and hard links.
- A link, a folder or the song itself in a draft's place. Paths with `..`, spaces, braces, a line
  break or bytes that aren't UTF-8. The program piped into itself.
- About seventy odd files: look-alike and invisible names, full-width and curly marks, rests at the
  edges of phrases, and misplaced pitches. The second example and the extreme pitches in Chromium.
- A name of a million letters, two million comments, ten million notes, and habits of 1,000 twists or
  2,000 runs each took under a second. Singing 20,000 marks for a run of 89,000 notes took 8 seconds
  and 1.7 GB to refuse, but that's far past the twenty notes a side that NOTES.md speaks for.
