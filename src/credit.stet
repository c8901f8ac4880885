// Works out which of the notes that an island heard have come through its habit unchanged.
//
// This file says which notes keep their authors, and `attribute` is the way in. If a match adds or
// drops notes, lining_up.stet finds them, and best_credit.stet proves that it finds the best.
part lining_up, best_credit

import ./song { Note, Singer, Sound }

// One note of an island's answer, which was made from the heard note at `source`. One that the
// habit spells out, such as `~3`, may as well be any heard note that sounds like it.
pub data Sung { sound: Sound, source: Size, is_spelled_out: Bool }

// For each sung note, the heard note that it still is, or none if it's the island's own work.
type Origins = List<Size?>

// Whether each kept note is unchanged, and they're in the order in which they were heard.
spec fn is_fair(origins: [Size?], heard: [Note], answer: [Sung]) -> Bool {
  origins.size == answer.size and every place, origin in origins {
    if origin is some(at) {
      at < heard.size
        and answer[place].sound == heard[at].sound
        and (answer[place].is_spelled_out or answer[place].source == at)
        and every earlier in 0..place {
          if origins[earlier] is some(before) { before < at }
        }
    }
  }
}

spec fn kept(origins: [Size?]) -> Int { origins.count(origin => origin is not none) }

// How many of the first `places` sung notes are kept as the very notes they were made from.
spec fn kept_as_made(origins: [Size?], answer: [Sung], places: Int) -> Int {
  require 0 <= places <= origins.size and places <= answer.size
  claim 0 <= result <= places

  if places == 0 { return 0 }
  is_as_made = origins[places - 1] is some(at) and at == answer[places - 1].source
  kept_as_made(origins, answer, places - 1) + if is_as_made { 1 } else { 0 }
}

// Whether the first sung note on which they differ is kept by `origins`, and by `other` only as a
// later heard note or not at all.
spec fn keeps_sooner(origins: [Size?], other: [Size?]) -> Bool {
  require origins.size == other.size

  any place in 0..origins.size {
    every earlier in 0..place { origins[earlier] == other[earlier] }
      and origins[place] is some(at)
      and (if other[place] is some(other_at) { at < other_at })
  }
}

// The rules for choosing which notes keep their colors, each of which settles the last one's ties.
spec fn is_better(origins: [Size?], other: [Size?], answer: [Sung]) -> Bool {
  require origins.size == other.size == answer.size

  if kept(origins) != kept(other) { return kept(origins) > kept(other) }
  as_made = kept_as_made(origins, answer, answer.size)
  other_as_made = kept_as_made(other, answer, answer.size)
  if as_made != other_as_made { return as_made > other_as_made }
  keeps_sooner(origins, other)
}

// Where the places line up, a note that has moved is the island's own work.
fn origins_of(heard: [Note], answer: [Sung]) -> Origins {
  if answer.size != heard.size { return line_up(heard, answer) }
  List.filled_by(answer.size, at => if answer[at].sound == heard[at].sound {
    some(at)
  } else {
    none
  })
}

// The author of a note of an island's answer. line_up's claims say what's chosen.
spec fn author_of(heard: [Note], answer: [Sung], place: Int, island: Singer) -> Singer {
  require 0 <= place < answer.size

  if answer.size == heard.size {
    return if answer[place].sound == heard[place].sound { heard[place].author } else { island }
  }

  if chosen(heard, answer, place) is some(at) { heard[at].author } else { island }
}

pub spec fn credited(heard: [Note], answer: [Sung], island: Singer) -> [Note] {
  claim result.size == answer.size

  range_list(0, answer.size).map(place => Note {
    sound: answer[place].sound,
    author: author_of(heard, answer, place, island),
  })
}

// Gives each note of an island's answer its author.
pub fn attribute(heard: [Note], answer: [Sung], island: Singer) -> List<Note> {
  // The rule: the notes are the answer's. Where the places line up, one that sounds the same keeps
  // its author. Otherwise those that line_up keeps do. The rest are the island's.
  claim result.size == answer.size
    and every place, note in result { note.sound == answer[place].sound }
  claim if answer.size == heard.size {
    every place, note in result {
      note.author == if note.sound == heard[place].sound { heard[place].author } else { island }
    }
  }

  claim if answer.size != heard.size {
    every place, origin in line_up(heard, answer) {
      result[place].author == if origin is some(at) { heard[at].author } else { island }
    }
  }

  // An independent check: nobody else is credited with a note more often than it was heard.
  claim every note: Note {
    note.author == island or result.count_of(note) <= heard.count_of(note)
  }

  // A stepping stone: the rule as one value, which `Habit.rewritten` is built from.
  claim result == credited(heard, answer, island)

  origins = origins_of(heard, answer)
  var notes = List<Note>()
  spec var first_unused = 0
  for place, origin in origins {
    invariant notes.size == place and 0 <= first_unused <= heard.size
    invariant every later in place..origins.size {
      if origins[later] is some(at) { at >= first_unused }
    }

    invariant every note: Note {
      note.author == island or notes.count_of(note) <= heard[..first_unused].count_of(note)
    }

    if origin is some(at) {
      notes.push(heard[at])
      spec first_unused = at + 1
    } else {
      notes.push(Note { sound: answer[place].sound, author: island })
    }
  }

  notes
}
