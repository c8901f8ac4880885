// Passes the song east, one island each season.
import ./chart { Chart, Island }
import ./palette { NamedColor }
import ./song { Note, Singer, beats_in, humpback, humpback_name }

// A WAV file holds 4 GiB, which is a little more than this many beats, or 6.7 hours.
pub const max_beats = 89_000

// What one singer sings. A journey is a list of these, in which a Singer is an index.
pub data Version {
  name: Text,
  chosen_color: NamedColor? = none,
  habit_as_written: Text,
  notes: List<Note>,
}

// A version that has lost all its notes still takes a beat of silence.
pub fn Version.beats(self) -> Int { max(@notes.sum(note => note.sound.beats), 1) }

pub data TooLong { name: Text }

fn learn(island: Island, singer: Singer, taught: [Note]) -> List<Note>? {
  habit = island.habit else return copy taught
  habit.mishear(taught, singer, max_beats)
}

// What a singer would sing, if a journey could be of any length.
spec fn unlimited_version(chart: Chart, singer: Int) -> [Note] {
  require 0 <= singer <= chart.islands.size

  if singer == 0 {
    return chart.song.map(sound => Note { sound, author: humpback })
  }

  taught = unlimited_version(chart, singer - 1)
  habit = chart.islands[singer - 1].habit else return taught
  if taught.size > Size.max_items() { return taught }  // No list is that long, let alone a journey.
  habit.rewritten(taught, 0, singer)
}

// The beats of that many of the first versions together.
spec fn unlimited_beats(chart: Chart, singers: Int) -> Int {
  require 0 <= singers <= chart.islands.size + 1

  if singers == 0 { return 0 }
  unlimited_beats(chart, singers - 1) + max(beats_in(unlimited_version(chart, singers - 1)), 1)
}

proof fn beats_only_add_up(chart: Chart, fewer: Int, more: Int) {
  require 0 <= fewer <= more <= chart.islands.size + 1
  claim unlimited_beats(chart, fewer) <= unlimited_beats(chart, more)
}

// Only the song and the habits decide what's sung, so choosing colors changes no note.
pub proof fn colors_change_no_note(one: Chart, other: Chart, singer: Int) {
  require one.song == other.song and one.islands.size == other.islands.size
  require every at, island in one.islands { island.habit == other.islands[at].habit }
  require 0 <= singer <= one.islands.size
  claim unlimited_version(one, singer) == unlimited_version(other, singer)
}

// Returns the humpback's version and then each island's.
pub fn travel(chart: Chart) -> List<Version> {
  // The rule for length: a journey is refused exactly when it has too many beats.
  claim fails == (unlimited_beats(chart, chart.islands.size + 1) > 89_000)

  // The rule for notes: the humpback sings the song, and each island learns from its western
  // neighbor, by its own habit. One with no habit passes the song on untouched.
  claim if succeeds {
    result.size == chart.islands.size + 1
      and result[0].notes.map(note => note.sound) == chart.song
      and every note in result[0].notes { note.author == humpback }
  }

  claim if succeeds {
    every west, island in chart.islands {
      if island.habit is some(habit) {
        result[west + 1].notes == habit.rewritten(result[west].notes, 0, west + 1)
      }
    }
  }

  claim if succeeds {
    every west, island in chart.islands {
      if island.habit is none { result[west + 1].notes == result[west].notes }
    }
  }

  // The rule for singers: each version has its own singer's name and chosen color.
  claim if succeeds {
    result[0].name == humpback_name
      and every west, island in chart.islands { result[west + 1].name == island.name }
  }

  claim if succeeds {
    result[0].chosen_color is none
      and every west, island in chart.islands { result[west + 1].chosen_color == island.color }
  }

  // An independent check: a note is this island's own, or else the neighbor's, color and all.
  claim if succeeds {
    every west in 0..chart.islands.size {
      every note in result[west + 1].notes {
        note.author == west + 1 or result[west].notes.has(note)
      }
    }
  }

  // Another: a note's color leads back to a singer who sang that very note, here or further west.
  claim if succeeds {
    every singer, version in result {
      every note in version.notes {
        note.author <= singer and result[note.author].notes.has(note)
      }
    }
  }

  // A stepping stone: these are the versions that the rule for length and `colors_change_no_note`
  // speak of.
  claim if succeeds {
    every singer, version in result { version.notes == unlimited_version(chart, singer) }
  }

  notes = chart.song.map(sound => Note { sound, author: humpback })
  var versions: List<Version> = [Version { name: humpback_name, habit_as_written: "", notes }]
  var total_beats = versions[0].beats()
  proof beats_only_add_up(chart, 1, chart.islands.size + 1)
  if total_beats > max_beats { fail TooLong { name: versions[0].name } }
  for west, island in chart.islands {
    invariant versions.size == west + 1 and versions[west].notes == unlimited_version(chart, west)
    invariant total_beats == unlimited_beats(chart, west + 1) and total_beats <= max_beats

    proof beats_only_add_up(chart, west + 2, chart.islands.size + 1)
    learned = learn(island, west + 1, versions[west].notes) else fail TooLong { name: island.name }
    version = Version {
      name: island.name,
      chosen_color: island.color,
      habit_as_written: island.habit_as_written,
      notes: learned,
    }

    total_beats += version.beats()
    if total_beats > max_beats { fail TooLong { name: island.name } }
    versions.push(version)
  }

  versions
}

// Returns a line for each version, in marks that can be pasted into another song.
pub fn log_book(versions: [Version]) -> Text {
  var lines = ""
  for version in versions {
    marks = if version.notes.is_empty() { "(silence)" } else { song.written(version.notes) }
    lines.add("{version.name}: {marks}\n")
  }

  lines
}
