// An island's one way of mishearing a song: when it hears this, it sings that.
part matching, longest_fit, backwards

import ./credit { Sung }
import ./song { Beats, Mark, Note, Pitch, Singer, Sound }

// One note to listen for, or a run of one or more. With no mark, it accepts anything but a rest.
pub data Filter { mark: Mark?, pitch: Pitch?, min_beats: Beats, is_run: Bool }

pub fn Filter.accepts(self, sound: Sound) -> Bool {
  claim result
    == not ((@mark is none and sound.mark is :rest)
      or (@mark is some(wanted) and sound.mark != wanted)
      or (@pitch is some(pitch) and sound.pitch != pitch)
      or sound.beats < @min_beats)

  is_right_mark = if @mark is some(mark) { sound.mark == mark } else { not sound.is_rest() }
  is_right_mark and (@pitch is none or @pitch == sound.pitch) and sound.beats >= @min_beats
}

pub table Twist | symbol: Char {
  higher        | '+'
  lower         | '-'
  upside_down   | '%'
  longer        | '_'
  clipped       | '\''
  backward      | '<'
}

// A voice that's pushed past the top or the bottom of its range stays there. Singing backward
// changes the order of a run, and none of its notes.
fn Twist.applied_to(self, sound: Sound) -> Sound {
  claim result.mark == match (self, sound.mark) {
    (:upside_down, :rise) => Mark.fall
    (:upside_down, :fall) => Mark.rise
    else => sound.mark
  }

  claim sound.mark is :rest or match self {
    :higher => result.pitch == sound.pitch + 1 or result.pitch == sound.pitch == 9
    :lower => result.pitch == sound.pitch - 1 or result.pitch == sound.pitch == 1
    :upside_down => result.pitch + sound.pitch == 10
    :longer | :clipped | :backward => result.pitch == sound.pitch
  }

  claim result.beats == match self {
    :longer => sound.beats + 1
    :clipped => 1
    :higher | :lower | :upside_down | :backward => sound.beats
  }

  match self {
    :higher => Sound(sound.mark, min(sound.pitch + 1, 9), sound.beats)
    :lower => Sound(sound.mark, max(sound.pitch - 1, 1), sound.beats)
    :upside_down => sound.upside_down()
    :longer => Sound { ..sound, beats: sound.beats + 1 }
    :clipped => Sound { ..sound, beats: 1 }
    :backward => sound
  }
}

// One note or run to sing. It starts as a copy of what was heard in the place `source`, counted
// from 0. If that's a run and this isn't, it borrows the run's last note.
pub data Echo { source: Size, is_run: Bool, mark: Mark?, pitch: Pitch?, twists: List<Twist> }

fn Echo.of(self, heard: Sound) -> Sound {
  var sound = Sound(@mark else heard.mark, @pitch else heard.pitch, heard.beats)
  for twist in @twists { sound = twist.applied_to(sound) }
  sound
}

// Whether it's written as a bare mark or with its pitch too, and not in terms of one heard note.
fn Echo.is_spelled_out(self) -> Bool {
  not @is_run
    and @mark is not none
    and (@pitch is not none or @twists.all(twist => twist is :backward))
}

// How many notes it sings, if that many were heard in its source's place.
fn Echo.length(self, heard: Int) -> Int {
  if @is_run { heard } else { 1 }
}

// The heard note that's sung at `offset`, where `start..end` were heard in its source's place.
spec fn Echo.source_at(self, start: Int, end: Int, offset: Int) -> Int {
  if not @is_run { return end - 1 }
  if @twists.count_of(:backward) % 2 == 1 { end - 1 - offset } else { start + offset }
}

spec fn Echo.sung(self, heard: [Note], start: Int, end: Int) -> [Sung] {
  require 0 <= start < end <= heard.size <= Size.max_items()
  claim result.size == if @is_run { end - start } else { 1 }

  range_list(0, if @is_run { end - start } else { 1 }).map(offset => Sung {
    sound: @of(heard[@source_at(start, end, offset)].sound),
    source: @source_at(start, end, offset),
    is_spelled_out: not @is_run
      and @mark is not none
      and (@pitch is not none or every twist in @twists { twist is :backward }),
  })
}

fn Echo.sing(self, heard: [Note], start: Size, end: Size) -> List<Sung> {
  require start < end <= heard.size
  claim result == @sung(heard, start, end)

  is_spelled_out = @is_spelled_out()
  is_forward = @is_run and @twists.count(twist => twist is :backward) % 2 == 0
  List.filled_by(@length(end - start), offset => {
    source = if is_forward { start + offset } else { end - 1 - offset }
    Sung { sound: @of(heard[source].sound), source, is_spelled_out }
  })
}

// A phrase runs from one rest, or the start of the song, to the next rest or the end.
pub data Habit {
  filters: List<Filter>,
  must_open_phrase: Bool,
  must_close_phrase: Bool,
  echoes: List<Echo>,
} where filters.size > 0 and every echo in echoes { echo.source < filters.size }

// What the first `count` echoes sing in place of a match.
spec fn Habit.answered(self, taught: [Note], bounds: [Int], count: Int) -> [Sung] {
  require @divides(taught, bounds) and 0 <= count <= @echoes.size
  claim result.size == @echoes[..count].sum(echo => if echo.is_run {
    bounds[echo.source + 1] - bounds[echo.source]
  } else {
    1
  })

  if count == 0 { return [] }
  echo = @echoes[count - 1]
  first = bounds[0]
  heard = taught[first..bounds[@filters.size]]
  @answered(taught, bounds, count - 1)
    + echo.sung(heard, bounds[echo.source] - first, bounds[echo.source + 1] - first)
}

fn Habit.answer_length(self, bounds: [Int]) -> Int {
  @echoes.sum(echo => echo.length(bounds[echo.source + 1] - bounds[echo.source]))
}

// Returns what the island sings in place of the notes that triggered its habit.
fn Habit.answer(self, taught: [Note], bounds: [Int]) -> List<Sung> {
  proved require @divides(taught, bounds)
  claim result == @answered(taught, bounds, @echoes.size)

  first = bounds[0]
  heard = taught[first..bounds[@filters.size]]
  var answer = List<Sung>()
  for echo in @echoes {
    answer.append(echo.sing(heard, bounds[echo.source] - first, bounds[echo.source + 1] - first))
  }

  answer
}

// What the habit makes of the song from `at` on. A note outside a match is passed on as it was
// taught, author and all.
pub spec fn Habit.rewritten(self, taught: [Note], at: Int, island: Singer) -> [Note] {
  require taught.size <= Size.max_items()
  decreases taught.size - at

  if at < 0 or at >= taught.size { return [] }
  if not @matches_at(taught, at) { return [taught[at]] + @rewritten(taught, at + 1, island) }
  bounds = @longest_fit(taught, at)
  end = bounds[@filters.size]
  credit.credited(taught[at..end], @answered(taught, bounds, @echoes.size), island)
    + @rewritten(taught, end, island)
}

spec fn Habit.sings_note_for_note(self) -> Bool {
  @echoes.size == @filters.size and every filter in @filters { not filter.is_run }
}

// Listens from left to right, and never to the same note twice. Returns none if the new version
// would have more than `max_notes`, before it has used much more memory than that.
pub fn Habit.mishear(self, taught: [Note], island: Singer, max_notes: Size) -> List<Note>? {
  // The rule: it sings what `rewritten` says, unless that's too long.
  claim if result is some(version) { version == @rewritten(taught, 0, island) }
  claim (result is none) == (@rewritten(taught, 0, island).size > max_notes)

  // Three independent checks, which don't go by `rewritten`. First, nobody else is credited with a
  // note more often than they were before.
  claim if result is some(version) {
    every note: Note {
      note.author == island or version.count_of(note) <= taught.count_of(note)
    }
  }

  // Second, where the notes line up, one that sounds the same keeps its author, and no other does.
  claim if result is some(version) and @sings_note_for_note() {
    version.size == taught.size and every place, note in version {
      note.author == if note.sound == taught[place].sound { taught[place].author } else { island }
    }
  }

  // Third, a song with nothing to trigger the habit is passed on untouched.
  claim if taught.size <= max_notes and every at in 0..taught.size { not @matches_at(taught, at) } {
    result is some(version) and version == taught
  }

  // A stepping stone, from the first check to those of `travel`: a note is either the island's own,
  // or just as it was taught, author and all.
  claim if result is some(version) {
    every note in version { note.author == island or taught.has(note) }
  }

  run_starts = @run_starts(taught)
  var sung = List<Note>(), at = 0
  while at < taught.size {
    // What has been sung, and what the rest will become, always make up the whole new version.
    invariant sung + @rewritten(taught, at, island) == @rewritten(taught, 0, island)
    invariant every note: Note {
      note.author == island or sung.count_of(note) <= taught[..at].count_of(note)
    }

    invariant if @sings_note_for_note() {
      sung.size == at and every place, note in sung {
        note.author == if note.sound == taught[place].sound { taught[place].author } else { island }
      }
    }

    if @match_at(taught, run_starts, at) is some(bounds) {
      // One answer can be many times as long as the song, so it's measured before it's sung.
      if sung.size + @answer_length(bounds) > max_notes { return none }
      end = bounds[@filters.size]
      proof single_notes_line_up(self, taught, at)
      sung.append(credit.attribute(taught[at..end], @answer(taught, bounds), island))
      at = end
    } else {
      sung.push(taught[at])
      at += 1
    }

    if sung.size > max_notes { return none }
  }

  sung
}
