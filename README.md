# How the Song Travels

Write a whale tune and give each island one way of mishearing it. Each season the song moves one
island east, mistakes included. You get a neon score and a recording of the journey.

    stet build
    tmp/main examples/pacific.song tmp/pacific

That prints every version, and saves two files in the folder, replacing any that are there:

- **score.svg**, for a browser. It has the humpback's tune at the top, and then a sign for each
  island, with the version that it was taught in the puddle below. A note wears the color of
  whoever last changed it.
- **journey.wav**, for headphones. The humpback starts in your left ear, and the last island ends
  in your right.

The example sets out as the first line here, and reaches Rapa Nui as the second:

    ~3_ /4 /6 ~7_ . !6 !6 \5 ~2__
    \3 ~1 ~8_ !9 /4 !1 \8_ \4 \3 ~1 /5 \8 /2 \9 /3 ~9__ . !1 !5 !9 !1 !5 !9 /5 \8 ~6 /9 \8 /2 \9 /3 ~9__

## Writing a song

    # The song comes first, on as many lines as you like.
    ~3_ /4 /6 . ! ! \5 ~2__

    Fiji:  / > / /         # sings every rise twice
    Tonga: ? ?) > a% b%    # turns endings upside down
    Samoa:                 # has no habit

| Mark | Sound |
|-|-|
| `~` | a moan |
| `/` | a rising whoop |
| `\` | a falling whoop |
| `!` | a click, on each of its beats |
| `.` | a rest, which also ends a phrase |

A digit after a mark is its pitch, from 1 (low) to 9 (high), and is 5 if you leave it out. A note
lasts one beat, and one more for each `_` after that.

## Writing a habit

Islands are listed from west to east. A habit is `what it hears > what it sings`. The island listens
from left to right, and never to the same note twice.

| On the left | It listens for |
|-|-|
| `~ / \ ! .` | that mark |
| `?` | any note but a rest |
| `~3` | just that pitch |
| `~_` | at least that many beats |
| `(` first, or `)` last | the start or the end of a phrase |

| On the right | It sings |
|-|-|
| `a`, `b`, `c` … | the first, second, third … note that it heard |
| a mark or `?` that's on the left | that heard note. A second `/` is the second `/` heard, and the last one repeats |
| any other mark | that mark, with the pitch and length of the heard note in the same place, or else of the last |
| nothing | nothing, so `! >` drops every click |

A note on the right can take a new pitch, as in `a9`, and then any of these twists, in order:

| Twist | Makes the note |
|-|-|
| `+` or `-` | a step higher or lower, as far as 9 or 1 |
| `%` | upside down: 3 becomes 7, and a rise becomes a fall |
| `_` | a beat longer |
| `'` | one beat long |

All the versions together may have 89,000 beats, since a WAV file holds only 6.7 hours. The command
exits with 1 for more than that or for a mistake in the song, and with 2 for a wrong argument or
trouble with a file.

## What's proved, and what's tested

Proved, for every song and chain of islands that the command accepts:

- Each island learns from its western neighbor, and one with no habit passes the song on untouched.
- A habit rewrites each stretch that it matches, from left to right, and leaves every other sound
  as it was. What a habit matches, and what each twist does, are only tested.
- Every note is credited to the island that sings it, or else is a note that it was taught, with
  the same sound and the same credit. Which of the two it gets is only tested.
- No two singers are given the same color.
- In the schedule, each version comes in while the last is singing and outlasts it, and no more
  than two sing at once. That the recording follows the schedule is only tested.

The rest is tested: reading the notation, the colors and puddles in the picture, the crossing from
left to right, that the song's file isn't overwritten, and that a crash or a second run never leaves
a score beside another song's recording. To test that score and sound agree, each tube's curve is
read from the finished SVG and listened for in the finished WAV.
