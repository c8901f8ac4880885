// The rules in README.md and NOTES.md, worked out slowly by trying every choice.
import ./song { Note, Singer, Sound }

// A sung note, and the heard note that it was made from.
pub data Made { sound: Sound, source: Int, can_be_any: Bool }

// Every way for the sung notes to be heard ones, from `first` on and in order. Each sung note in
// turn tries the earliest heard note first, and being none of them last.
fn ways_to_keep(heard: [Note], first: Int, sung: [Made]) -> List<List<Int?>> {
  note = sung.first() else return [[]]
  var ways = List<List<Int?>>()
  for at in first..heard.size {
    if heard[at].sound == note.sound and (note.can_be_any or note.source == at) {
      for rest in ways_to_keep(heard, at + 1, sung[1..]) { ways.push([some(at)] + rest) }
    }
  }

  for rest in ways_to_keep(heard, first, sung[1..]) { ways.push([none] + rest) }
  ways
}

fn merit(way: [Int?], sung: [Made]) -> (Int, Int) {
  var as_made = 0
  for place, note in sung {
    if way[place] == note.source { as_made += 1 }
  }

  (way.count(origin => origin is not none), as_made)
}

pub fn colored(heard: [Note], sung: [Made], island: Singer) -> List<Note> {
  var notes = sung.map(made => Note { sound: made.sound, author: island })
  if sung.size == heard.size {
    for at, note in heard {
      if note.sound == sung[at].sound { notes[at] = note }
    }

    return notes
  }

  ways = ways_to_keep(heard, 0, sung)
  var best = 0
  for number, way in ways {
    if merit(way, sung) > merit(ways[best], sung) { best = number }
  }

  for place, origin in ways[best] {
    if origin is some(at) { notes[place] = heard[at] }
  }

  notes
}
