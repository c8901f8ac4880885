// An island's one way of mishearing a song: when it hears this, it sings that.
import ./credit { Sung }
import ./song { Beats, Mark, Note, Pitch, Singer, Sound }

// One note to listen for. With no mark, it accepts anything but a rest.
pub data Filter { mark: Mark?, pitch: Pitch?, min_beats: Beats }

pub fn Filter.accepts(self, sound: Sound) -> Bool {
  claim result
    == not ((@mark is none and sound.mark is :rest)
      or (@mark is some(wanted) and sound.mark != wanted)
      or (@pitch is some(pitch) and sound.pitch != pitch)
      or sound.beats < @min_beats)

  is_right_mark = if @mark is some(mark) { sound.mark == mark } else { not sound.is_rest() }
  is_right_mark and (@pitch is none or @pitch == sound.pitch) and sound.beats >= @min_beats
}

pub table Twist | symbol: Char {
  higher        | '+'
  lower         | '-'
  upside_down   | '%'
  longer        | '_'
  clipped       | '\''
}

// A voice that's pushed past the top or the bottom of its range stays there.
fn Twist.applied_to(self, sound: Sound) -> Sound {
  claim result.mark == match (self, sound.mark) {
    (:upside_down, :rise) => Mark.fall
    (:upside_down, :fall) => Mark.rise
    else => sound.mark
  }

  claim sound.mark is :rest or match self {
    :higher => result.pitch == sound.pitch + 1 or result.pitch == sound.pitch == 9
    :lower => result.pitch == sound.pitch - 1 or result.pitch == sound.pitch == 1
    :upside_down => result.pitch + sound.pitch == 10
    :longer | :clipped => result.pitch == sound.pitch
  }

  claim result.beats == match self {
    :longer => sound.beats + 1
    :clipped => 1
    :higher | :lower | :upside_down => sound.beats
  }

  match self {
    :higher => Sound(sound.mark, min(sound.pitch + 1, 9), sound.beats)
    :lower => Sound(sound.mark, max(sound.pitch - 1, 1), sound.beats)
    :upside_down => sound.upside_down()
    :longer => Sound { ..sound, beats: sound.beats + 1 }
    :clipped => Sound { ..sound, beats: 1 }
  }
}

// One note to sing. It starts as a copy of the heard note at `source`, counted from 0.
pub data Echo { source: Size, mark: Mark?, pitch: Pitch?, twists: List<Twist> }

fn Echo.of(self, heard: Sound) -> Sound {
  var sound = Sound(@mark else heard.mark, @pitch else heard.pitch, heard.beats)
  for twist in @twists { sound = twist.applied_to(sound) }
  sound
}

// Whether it's written as a bare mark or with its pitch too, and not in terms of one heard note.
fn Echo.is_spelled_out(self) -> Bool {
  @mark is not none and (@pitch is not none or @twists.is_empty())
}

// A phrase runs from one rest, or the start of the song, to the next rest or the end.
pub data Habit {
  filters: List<Filter>,
  must_open_phrase: Bool,
  must_close_phrase: Bool,
  echoes: List<Echo>,
} where filters.size > 0 and every echo in echoes { echo.source < filters.size }

spec fn is_between_phrases(notes: [Note], at: Int) -> Bool {
  at < 0 or at >= notes.size or notes[at].sound.mark is :rest
}

spec fn Habit.matches_at(self, taught: [Note], at: Int) -> Bool {
  0 <= at
    and at + @filters.size <= taught.size
    and (not @must_open_phrase or is_between_phrases(taught, at - 1))
    and (not @must_close_phrase or is_between_phrases(taught, at + @filters.size))
    and every offset, filter in @filters { filter.accepts(taught[at + offset].sound) }
}

fn Habit.is_triggered(self, taught: [Note], at: Size) -> Bool {
  claim result == @matches_at(taught, at)

  end = at + @filters.size
  if end > taught.size { return false }
  if @must_open_phrase and at > 0 and not taught[at - 1].sound.is_rest() { return false }
  if @must_close_phrase and end < taught.size and not taught[end].sound.is_rest() { return false }
  for offset, filter in @filters {
    if not filter.accepts(taught[at + offset].sound) { return false }
  }

  true
}

// Returns what the island sings in place of the notes that triggered its habit.
fn Habit.answer(self, heard: [Note]) -> List<Sung> {
  require heard.size == @filters.size
  claim result.size == @echoes.size
  claim every place, echo in @echoes {
    result[place].sound == echo.of(heard[echo.source].sound) and result[place].source == echo.source
  }

  @echoes.map(echo => Sung {
    sound: echo.of(heard[echo.source].sound),
    source: echo.source,
    is_spelled_out: echo.is_spelled_out(),
  })
}

// What the habit makes of the song from `at` on. A note outside a match is passed on as it was
// taught, author and all.
pub spec fn Habit.rewritten(self, taught: [Note], at: Int, island: Singer) -> [Note] {
  decreases taught.size - at

  if at < 0 or at >= taught.size { return [] }
  if not @matches_at(taught, at) { return [taught[at]] + @rewritten(taught, at + 1, island) }
  heard = taught[at..at + @filters.size]
  credit.attribute(heard, @answer(heard), island) + @rewritten(taught, at + @filters.size, island)
}

// Listens from left to right, and never to the same note twice. Returns none if the new version
// would have more than `max_notes`, before it has used much more memory than that.
pub fn Habit.mishear(self, taught: [Note], island: Singer, max_notes: Size) -> List<Note>? {
  claim if result is some(version) { version == @rewritten(taught, 0, island) }
  claim (result is none) == (@rewritten(taught, 0, island).size > max_notes)

  // A note is either the island's own, or just as it was taught, author and all.
  claim if result is some(version) {
    every note in version { note.author == island or taught.has(note) }
  }

  // Nobody else is credited with more notes than they were before.
  claim if result is some(version) {
    every note: Note {
      note.author == island or version.count_of(note) <= taught.count_of(note)
    }
  }

  // Where the notes line up, one that sounds the same keeps its author, and no other does.
  claim if result is some(version) and @echoes.size == @filters.size {
    version.size == taught.size and every place, note in version {
      note.author == if note.sound == taught[place].sound { taught[place].author } else { island }
    }
  }

  // A song with nothing to trigger the habit is passed on untouched.
  claim if taught.size <= max_notes and every at in 0..taught.size { not @matches_at(taught, at) } {
    result is some(version) and version == taught
  }

  var sung = List<Note>(), at = 0
  while at < taught.size {
    // What has been sung, and what the rest will become, always make up the whole new version.
    invariant sung + @rewritten(taught, at, island) == @rewritten(taught, 0, island)
    invariant every note: Note {
      note.author == island or sung.count_of(note) <= taught[..at].count_of(note)
    }

    invariant if @echoes.size == @filters.size {
      sung.size == at and every place, note in sung {
        note.author == if note.sound == taught[place].sound { taught[place].author } else { island }
      }
    }

    if @is_triggered(taught, at) {
      heard = taught[at..at + @filters.size]
      sung.append(credit.attribute(heard, @answer(heard), island))
      at += @filters.size
    } else {
      sung.push(taught[at])
      at += 1
    }

    if sung.size > max_notes { return none }
  }

  sung
}
