# Reviews

## 2027-01-06, after "Let an island choose its color"

Two small bugs, in reading the file and in naming the folder. None in the notes, colors or sound.

### Bugs

1. **An island is lost without warning if a vertical tab or a form feed ends the comment above it.**

       printf '~3 /4\nFiji: / > / / # twice\vTonga: ~ > !\n' > a.song    # or \f for \v
       tmp/main a.song out

   It should print a third line, `Tonga: !3 /4 /4`, as it does with U+2028 in that place. NOTES.md
   says that a line ends with "one of Unicode's line breaks", and U+000B and U+000C are two of
   those. Some word processors use the first for Shift+Enter. The program exits with 0, and Tonga is
   in neither the printed lines nor the journey. They don't end a line outside a comment either:
   `~3 /4\vFiji: / > / /` is refused, for a control character in a name.

2. **A folder whose path ends in `/.` is refused.**

       mkdir out; tmp/main examples/pacific.song out/.    # or "$PWD/." or ./.

   It should save both files there, as it does for `out`, `out/`, `out/./` and `.`. It exits with 2,
   saves nothing, and says `"(an invalid path, such as one with a name that's empty, . or .., or
   contains a slash)": the path or the operation is invalid`. The last journey isn't harmed.

### For the owner to decide

- **A choice can recolor an island that made none** (NOTES.md, question 1). With `Fiji:` first and
  `Tonga: [cyan]` second, Fiji is pink. The ticket says that it's colored "as today", which is cyan.
- **Two islands can't choose the same color** (question 2). The second `[red]` is a mistake, though
  the ticket says that an island that chooses a color wears it.
- **In a long chain, colors can be too alike to trace a note by.** Islands 4 and 70 are 3dff62 and
  36fc6f. A trade can bring such a color near the top: if island 68 chooses red, island 8 becomes
  f84cac, which is hard to tell from island 2's ff3d9a.
- **Marks in front of an island's name become part of the name.** If a line break is lost, as in
  `!6 \5 Fiji: / > / /`, the song is two notes shorter and the island is called `!6 \5 Fiji`. The
  rules for names allow it, and the sign shows it, but rule 6 says that mistakes are pointed out.

### What was tried

- About 1,900 random journeys with runs, twists and chosen colors, against a separate model written
  from README.md and NOTES.md. Every printed line, note's color, frame, shore, habit label and
  recording's length agreed.
- The pitch of moans and whoops, measured in the WAV, at all nine pitches.
- Scores in Chromium: the first example with colors chosen, silent versions, names in other scripts,
  and pictures 98,000 and 192,000 pixels wide.
- A byte-order mark, bytes that aren't UTF-8, markup and emoji in names, and misplaced brackets.
- The song from a pipe, through links and in the score's own place; links or a folder in place of
  the outputs; and eight runs into one folder at once. The song was never overwritten.
- One note of 89,000 beats gave a whole WAV in 4 minutes. One more beat, 89,000 islands and habits
  of twenty runs on long phrases were each answered in a fraction of a second.
