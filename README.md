# How the Song Travels

This command follows a whale's song across the ocean. You write a humpback's tune, name a chain of
islands and give each one a habit, which is its way of mishearing. Each season the song moves one
island east, mistakes included. You get a neon score and a recording of the journey.

## A first journey

This is examples/small.song:

    # The song comes first, and then the islands from west to east.
    ~3_ /4 /6 . ! ! \5 ~2__

    Fiji:  / > / /         # sings every rise twice
    Tonga: ? ?) > a% b%    # turns endings upside down
    Samoa:                 # has no habit

Build the program, and give it the song and a folder to save in:

    stet build
    tmp/main examples/small.song tmp/small

It prints what each singer sings:

    Humpback: ~3_ /4 /6 . !5 !5 \5 ~2__
    Fiji: ~3_ /4 /4 /6 /6 . !5 !5 \5 ~2__
    Tonga: ~3_ /4 /4 \4 \4 . !5 !5 /5 ~8__
    Samoa: ~3_ /4 /4 \4 \4 . !5 !5 /5 ~8__

It also makes the folder if it has to, and saves two files there, replacing any of the same names:

- Open **score.svg** in a browser. It has the humpback's tune at the top, and then a sign for each
  island, with the version that it was taught in the puddle below. A note wears the color of
  whoever last changed it.
- Play **journey.wav** on headphones. The humpback starts in your left ear, and the last island ends
  in your right.

For a longer journey, try examples/pacific.song. It sets out as the first line here, and reaches
Rapa Nui as the second:

    ~3_ /4 /6 ~7_ . !6 !6 \5 ~2__
    \3 ~1 ~8_ !9 /4 !1 \8_ \4 \3 ~1 /5 \8 /2 \9 /3 ~9__ . !1 !5 !9 !1 !5 !9 /5 \8 ~6 /9 \8 /2 \9 /3 ~9__

## Writing a song

The song comes first in the file, on as many lines as you like. A `#` starts a comment, which runs
to the end of its line. Each note is one of these marks:

| Mark | Sound |
|-|-|
| `~` | a moan |
| `/` | a rising whoop |
| `\` | a falling whoop |
| `!` | a click, on each of its beats |
| `.` | a rest, which also ends a phrase |

A digit after a mark is its pitch, from 1 (low) to 9 (high), and is 5 if you leave it out. A note
lasts one beat, and one more for each `_` after that.

## Writing a habit

Below the song, each island has a line with its name, a colon and its habit, if it has one. Islands
are listed from west to east. A habit is `what it hears > what it sings`. The island listens from
left to right, and never to the same note twice.

| On the left | It listens for |
|-|-|
| `~ / \ ! .` | that mark |
| `?` | any note but a rest |
| `~3` | just that pitch |
| `~_` | at least that many beats |
| `!*` or `~3_*` | a run of one or more such notes in a row |
| `(` first, or `)` last | the start or the end of a phrase |

| On the right | It sings |
|-|-|
| `a`, `b`, `c` … | the first, second, third … note that it heard |
| a mark or `?` that's on the left | that heard note. A second `/` is the second `/` heard, and the last one repeats |
| any other mark | that mark, with the pitch and length of the heard note in the same place, or else of the last |
| nothing | nothing, so `! >` drops every click |

A note on the right can take a new pitch, as in `a9`, and then any of these twists, in order:

| Twist | Makes the note |
|-|-|
| `+` or `-` | a step higher or lower, as far as 9 or 1 |
| `%` | upside down: 3 becomes 7, and a rise becomes a fall |
| `_` | a beat longer |
| `'` | one beat long |
| `<` | no different, but sings a run in reverse order. Two cancel |

On the right, `_` always adds a beat, even to a note that was already held. So to leave a held note
alone, sing it by its letter:

    Fiji:  ~3_ > ~3_    # lengthens ~3_ to ~3__
    Tonga: ~3_ > a      # leaves it as it was

### Runs and phrases

    Vanuatu: ! !* > a       # hears any string of clicks as one
    Fiji:    (?*) > a<      # sings every phrase backwards
    Tonga:   (?*) > a .' a  # repeats each phrase

A `*` goes straight after a note on the left, following any pitch and `_`. So `.*` is a run of
rests, and `(?*)` is a whole phrase. At the first note where a habit can match, its first run takes
as many notes as it can while the rest still matches, `)` included. Then the second does, and so on.
So `?* ! ?*` finds a phrase's last click that has a note on each side.

A run counts as one place, on either side, and has one letter. A letter, mark or `?` that stands for
it sings all of it, and a new pitch and twists apply to each of its notes. Singing it backwards
doesn't change them, so a rise stays a rise. A mark or `?` that isn't on the left still sings one
note, and borrows from a run's last.

examples/phrases.song is a journey whose islands all work on runs and phrases.

## Choosing a color

An island's color comes from its place in the chain. To keep it the same wherever the island stands,
name one in square brackets, as the first thing after the colon:

    Tonga: [red] ? ?) > a% b%
    Samoa: [blue]

The names are `cyan`, `pink`, `yellow`, `green`, `violet`, `orange`, `blue` and `red`, which are
also the colors of the first eight places, in that order. Write them in small letters, with no
spaces inside the brackets. The color goes on the island's sign, around its puddle and on each note
that it last changed. The sign shows the habit without it, and the printed lines and the recording
don't change.

No two islands share a color, or you couldn't tell whose a note was. So choosing one twice is a
mistake, and an island whose place has a chosen color trades with the chooser. If Tonga is second
and chooses red, the eighth island is pink. Every other island keeps the color of its place.

## Exit codes

| Code | What happened |
|-|-|
| 0 | The journey was saved. |
| 1 | The song has a mistake, which is pointed out by line and column, or the journey is too long. |
| 2 | An argument was wrong, or there was trouble with a file. |

## The fine print

NOTES.md has the rules that aren't given here, such as how versions overlap and what happens to links.

### The longest journey

All the versions together may have 89,000 beats, since a WAV file holds only 6.7 hours. Phrases get
there quickly, as `?* > a a` doubles one on each island. A longer journey is refused.

### Names

An island's name is what stands before the first colon on its line. It's printed and drawn as you
wrote it, less any spaces at its ends, but it's judged by what shows. That leaves out the characters
that Unicode calls default ignorable, such as a zero-width space or a soft hyphen. Then each stretch
of white space counts as one space, and as none at the ends. Each of these is a mistake, which is
pointed out at column 1:

- **Nothing is left,** so the island has no name.
- **It begins with a mark,** one of `~ / \ ! .`. So notes that have lost their line break can't
  vanish into a name, and `// Fiji:` is refused, since only `#` starts a comment. Marks later in a
  name are fine, as in `St. Helena`.
- **It's taken,** by `Humpback` or an earlier island. Case is ignored, and so is whether an accented
  letter was typed as one character or two.
- **It can't go on a sign,** because it has a tab, a control character, a character that changes the
  direction of text, U+FFFE or U+FFFF in it. A direction mark is refused even though it doesn't
  show.

A name can be of any length, but it can't hold `:`, `#` or a line break.

Other look-alikes are different names. That goes for `Kınalıada` and `KINALIADA`, and for a Latin
letter and its Cyrillic twin. A character that looks blank but is neither white space nor default
ignorable, such as the empty Braille cell, counts as showing.

### Brackets

Anything but a color's name in the brackets after the colon is a mistake. So is a `[` that isn't
closed, or a bracket anywhere else in a song or habit. Brackets before the colon are just part of
the island's name.

### Moving the folder

If you move the folder during a run, the run finishes in the moved folder, unless it has yet to
follow a link in the place of score.svg or journey.wav. Then it fails, as it does if you remove the
folder. Either way, it changes nothing in a new folder of that name.

## What's proved, and what's tested

A rule that's proved has been checked by the compiler for every possible input. One that's tested
has only been tried on some.

### Proved

These hold for every song and chain of islands. Reading the file is only tested, apart from what's
said here of names and chosen colors. That includes where its lines end, the colors' names and which
heard note a letter, mark or `?` stands for. The last steps are only tested too: drawing and painting
the tubes, signs and puddles, making and mixing the samples, and printing.

- **Changes.** Each island learns from its western neighbor, and one with no habit passes the song
  on untouched. A habit matches from left to right wherever it fits, with each run as long as it can
  be, and every other note stays as it was. A run is sung whole, in order or in reverse. Each twist
  by itself does what the table says. Putting a note together from its mark, pitch and twists is
  only tested.
- **Backwards twice.** Two islands in a row with `(?*) > a<` give back the tune that the first was
  taught, though not always in its colors.
- **Credit.** A note's author is the singer whose color it wears, and always sang that very note.
  A note outside a match keeps its author. If a match sings as many notes as it heard, so does one
  that sounds the same in the same place. If it adds or drops notes, as many unchanged ones keep
  their authors as can do so in order, by the rules in NOTES.md. The rest, repeats included, are the
  island's.
- **Colors.** No two singers are given the same color, or the same hex code, whatever is chosen.
  How different they look is only tested: clearly for twenty singers, and a little for sixty. In a
  longer chain two can look alike, and after a trade even two of the first eight can.
- **Chosen colors.** No color is chosen twice in a file that's accepted. An island that chooses one
  is given it, wherever it stands. Any other gets the color of its place, unless someone chose that.
  Choosing changes no note or author. Which color an island gets in a trade, and that each name has
  the right hex code, are only tested.
- **Names.** In a file that's accepted, no two singers have the same name, the humpback included,
  and no island's name is empty or begins with a mark, all judged by what shows. Working out what
  shows, how it begins and which spellings are the same is only tested, and so is that every other
  name is accepted.
- **Score and sound follow the same notes, on the same beats.** A version has one tube for each
  note and no others, made from that note, its first beat and its author's color. Its voice goes
  from the first sound to the last without skipping or repeating anything, and sings each note on
  that note's own beats.
- **Overlap.** Each version comes in before the last has ended and outlasts it, no more than two
  sing at once, and no voice is ever early or late. How long two overlap is only tested.
- **The scale.** A higher pitch is a higher note, by at least two semitones, and the scale is the
  same upside down. Its tuning, and the curves that moans and whoops make on it, are only tested.
- **Length.** A journey is refused as too long exactly when it has more than 89,000 beats,
  counting one for a version with no notes. That so many fit in a WAV file is only tested.
- **Your file.** Nothing is saved until the song has been read and has traveled, and no file is
  replaced or removed unless it was first found not to be the song. That doesn't cover another
  program moving files in between. The check itself runs each time, and is tested with links.

### Tested

- The finished SVG is read back into notes and authors, which have to be the ones that were sung. A
  plain mixer then plays them, and every sample of the finished WAV has to match, so a sound that
  isn't drawn is caught too. That mixer shares the voice and the echo with the program, so each of
  those is tested for stray sounds, and each tube's curve is also listened for in the WAV.
- Tubes stay on their signs, and a reflection is of the right version, upside down, legible and
  inside its puddle. A name stays clear of its habit. If Chromium is installed, test/look.py renders
  a score, sees its notes lit and measures its names.
- Choosing colors changes nothing else in the score, no printed line and no sample. A chain of
  seventy islands that names no color gives the very score that it did before they could be chosen.
- The tune crosses from left to right, a song with no islands is in both ears, and the first eight
  singers have different accents.
- Random habits give the same notes and colors as a slow model that tries every choice.
- The hardest journeys that we know of, with the longest phrases and habits that nearly match
  everywhere, are worked out in seconds. Their memory is only measured by hand.
- Songs and habits read back as they were written, and mistakes are pointed out. Each of Unicode's
  line breaks ends a line, even in a comment.
- A crash or a second run never leaves a score beside another song's recording. A full disk, or a
  run that's stopped while it records, leaves the last journey as it was.
- Whenever its folder is replaced, a run saves its whole journey in the moved one and leaves the new
  one alone, even while a second run records there. If the last score is a link, the run may save
  nothing and say so.

`stet prove` checks the proofs, and `stet test --scripts` runs the tests. slow/largest.py, which you
run by hand, tries the longest song and the longest chain.
