// An island's one way of mishearing a song: when it hears this, it sings that.
import ./song { Beats, Mark, Note, Pitch, Singer, Sound }

// One note to listen for. With no mark, it accepts anything but a rest.
pub data Filter { mark: Mark?, pitch: Pitch?, min_beats: Beats }

pub fn Filter.accepts(self, sound: Sound) -> Bool {
  claim result
    == not ((@mark is none and sound.mark is :rest)
      or (@mark is some(wanted) and sound.mark != wanted)
      or (@pitch is some(pitch) and sound.pitch != pitch)
      or sound.beats < @min_beats)

  is_right_mark = if @mark is some(mark) { sound.mark == mark } else { not sound.is_rest() }
  is_right_mark and (@pitch is none or @pitch == sound.pitch) and sound.beats >= @min_beats
}

pub table Twist | symbol: Char {
  higher        | '+'
  lower         | '-'
  upside_down   | '%'
  longer        | '_'
  clipped       | '\''
}

// A voice that's pushed past the top or the bottom of its range stays there.
fn Twist.applied_to(self, sound: Sound) -> Sound {
  claim result.mark == match (self, sound.mark) {
    (:upside_down, :rise) => Mark.fall
    (:upside_down, :fall) => Mark.rise
    else => sound.mark
  }

  claim sound.mark is :rest or match self {
    :higher => result.pitch == sound.pitch + 1 or result.pitch == sound.pitch == 9
    :lower => result.pitch == sound.pitch - 1 or result.pitch == sound.pitch == 1
    :upside_down => result.pitch + sound.pitch == 10
    :longer | :clipped => result.pitch == sound.pitch
  }

  claim result.beats == match self {
    :longer => sound.beats + 1
    :clipped => 1
    :higher | :lower | :upside_down => sound.beats
  }

  match self {
    :higher => Sound(sound.mark, min(sound.pitch + 1, 9), sound.beats)
    :lower => Sound(sound.mark, max(sound.pitch - 1, 1), sound.beats)
    :upside_down => sound.upside_down()
    :longer => Sound { ..sound, beats: sound.beats + 1 }
    :clipped => Sound { ..sound, beats: 1 }
  }
}

// One note to sing. It starts as a copy of the heard note at `source`, counted from 0.
pub data Echo { source: Size, mark: Mark?, pitch: Pitch?, twists: List<Twist> }

fn Echo.of(self, heard: Sound) -> Sound {
  var sound = Sound(@mark else heard.mark, @pitch else heard.pitch, heard.beats)
  for twist in @twists { sound = twist.applied_to(sound) }
  sound
}

// A phrase runs from one rest, or the start of the song, to the next rest or the end.
pub data Habit {
  filters: List<Filter>,
  must_open_phrase: Bool,
  must_close_phrase: Bool,
  echoes: List<Echo>,
} where filters.size > 0 and every echo in echoes { echo.source < filters.size }

spec fn is_between_phrases(notes: [Note], at: Int) -> Bool {
  at < 0 or at >= notes.size or notes[at].sound.mark is :rest
}

spec fn Habit.matches_at(self, taught: [Note], at: Int) -> Bool {
  0 <= at
    and at + @filters.size <= taught.size
    and (not @must_open_phrase or is_between_phrases(taught, at - 1))
    and (not @must_close_phrase or is_between_phrases(taught, at + @filters.size))
    and every offset, filter in @filters { filter.accepts(taught[at + offset].sound) }
}

fn Habit.is_triggered(self, taught: [Note], at: Size) -> Bool {
  claim result == @matches_at(taught, at)

  end = at + @filters.size
  if end > taught.size { return false }
  if @must_open_phrase and at > 0 and not taught[at - 1].sound.is_rest() { return false }
  if @must_close_phrase and end < taught.size and not taught[end].sound.is_rest() { return false }
  for offset, filter in @filters {
    if not filter.accepts(taught[at + offset].sound) { return false }
  }

  true
}

// The heard note that the echo at `place` takes over from.
spec fn Habit.counterpart(self, place: Int) -> Int {
  require 0 <= place < @echoes.size
  claim 0 <= result < @filters.size

  if @echoes.size == @filters.size { place } else { @echoes[place].source }
}

// Whether the echo at `place` sounds just as its counterpart did, in the stretch that starts at
// `at`.
spec fn Habit.is_unchanged(self, taught: [Note], at: Int, place: Int) -> Bool {
  require 0 <= at and at + @filters.size <= taught.size and 0 <= place < @echoes.size

  echo = @echoes[place]
  echo.of(taught[at + echo.source].sound) == taught[at + @counterpart(place)].sound
}

// An unchanged note is the island's own work if it, or a note after it, has been sung already.
spec fn Habit.is_kept(self, taught: [Note], at: Int, place: Int) -> Bool {
  require 0 <= at and at + @filters.size <= taught.size and 0 <= place < @echoes.size

  @is_unchanged(taught, at, place) and every earlier in 0..place {
    if @is_unchanged(taught, at, earlier) { @counterpart(earlier) < @counterpart(place) }
  }
}

// The note, author and all, that's sung at `place` in answer to the stretch that starts at `at`.
spec fn Habit.echoed(self, taught: [Note], at: Int, place: Int, island: Singer) -> Note {
  require 0 <= at and at + @filters.size <= taught.size and 0 <= place < @echoes.size

  if @is_kept(taught, at, place) { return taught[at + @counterpart(place)] }
  echo = @echoes[place]
  Note { sound: echo.of(taught[at + echo.source].sound), author: island }
}

// Returns what the island sings in place of the notes that triggered its habit. A heard note keeps
// its author if it comes through unchanged and in its place. Repeats and moved notes are the
// island's own work.
fn Habit.answer(self, taught: [Note], at: Size, island: Singer) -> List<Note> {
  require at + @filters.size <= taught.size
  claim result.size == @echoes.size
  claim every place, note in result { note == @echoed(taught, at, place, island) }
  claim every note in result { note.author == island or taught.has(note) }
  claim every note: Note {
    note.author == island or result.count_of(note) <= taught[at..at + @filters.size].count_of(note)
  }

  var sung = List<Note>(), first_unused = 0
  for place, echo in @echoes {
    invariant sung.size == place and first_unused <= @filters.size
    invariant every note: Note {
      note.author == island or sung.count_of(note) <= taught[at..at + first_unused].count_of(note)
    }

    invariant every earlier, note in sung { note == @echoed(taught, at, earlier, island) }
    invariant every earlier in 0..place {
      if @is_unchanged(taught, at, earlier) { @counterpart(earlier) < first_unused }
    }

    invariant first_unused == 0 or any earlier in 0..place {
      @is_unchanged(taught, at, earlier) and @counterpart(earlier) + 1 == first_unused
    }

    sound = echo.of(taught[at + echo.source].sound)

    // If notes are added or dropped, the places don't line up, and only their order can be kept.
    replaced = if @echoes.size == @filters.size { place } else { echo.source }
    if replaced >= first_unused and taught[at + replaced].sound == sound {
      sung.push(taught[at + replaced])
      first_unused = replaced + 1
    } else {
      sung.push(Note { sound, author: island })
    }
  }

  sung
}

// What the habit makes of the song from `at` on. A note outside a match is passed on as it was
// taught, author and all.
pub spec fn Habit.rewritten(self, taught: [Note], at: Int, island: Singer) -> [Note] {
  decreases taught.size - at

  if at < 0 or at >= taught.size { return [] }
  if not @matches_at(taught, at) { return [taught[at]] + @rewritten(taught, at + 1, island) }
  range_list(0, @echoes.size).map(place => @echoed(taught, at, place, island))
    + @rewritten(taught, at + @filters.size, island)
}

// Listens from left to right, and never to the same note twice. Returns none if the new version
// would have more than `max_notes`, before it has used much more memory than that.
pub fn Habit.mishear(self, taught: [Note], island: Singer, max_notes: Size) -> List<Note>? {
  claim if result is some(version) { version == @rewritten(taught, 0, island) }
  claim (result is none) == (@rewritten(taught, 0, island).size > max_notes)

  // A note is either the island's own, or just as it was taught, author and all.
  claim if result is some(version) {
    every note in version { note.author == island or taught.has(note) }
  }

  // Nobody else is credited with more notes than they were before.
  claim if result is some(version) {
    every note: Note {
      note.author == island or version.count_of(note) <= taught.count_of(note)
    }
  }

  // Where the notes line up, one that sounds the same keeps its author, and no other does.
  claim if result is some(version) and @echoes.size == @filters.size {
    version.size == taught.size and every place, note in version {
      note.author == if note.sound == taught[place].sound { taught[place].author } else { island }
    }
  }

  // A song with nothing to trigger the habit is passed on untouched.
  claim if taught.size <= max_notes and every at in 0..taught.size { not @matches_at(taught, at) } {
    result is some(version) and version == taught
  }

  var sung = List<Note>(), at = 0
  while at < taught.size {
    // What has been sung, and what the rest will become, always make up the whole new version.
    invariant sung + @rewritten(taught, at, island) == @rewritten(taught, 0, island)
    invariant every note: Note {
      note.author == island or sung.count_of(note) <= taught[..at].count_of(note)
    }

    invariant if @echoes.size == @filters.size {
      sung.size == at and every place, note in sung {
        note.author == if note.sound == taught[place].sound { taught[place].author } else { island }
      }
    }

    if @is_triggered(taught, at) {
      sung.append(@answer(taught, at, island))
      at += @filters.size
    } else {
      sung.push(taught[at])
      at += 1
    }

    if sung.size > max_notes { return none }
  }

  sung
}
