// Works out which of the notes that an island heard have come through its habit unchanged.
import ./song { Note, Singer, Sound }

// One note of an island's answer, which was made from the heard note at `source`. One that the
// habit spells out, such as `~3`, may as well be any heard note that sounds like it.
pub data Sung { sound: Sound, source: Size, is_spelled_out: Bool }

// For each sung note, the heard note that it still is, or none if it's the island's own work.
type Origins = List<Size?>

fn can_be(sung: Sung, heard: Note, at: Int) -> Bool {
  sung.sound == heard.sound and (sung.is_spelled_out or sung.source == at)
}

// Whether each kept note is unchanged, and they're in the order in which they were heard.
spec fn is_fair(origins: [Size?], heard: [Note], answer: [Sung]) -> Bool {
  origins.size == answer.size and every place, origin in origins {
    if origin is some(at) {
      at < heard.size
        and answer[place].sound == heard[at].sound
        and (answer[place].is_spelled_out or answer[place].source == at)
        and every earlier in 0..place {
          if origins[earlier] is some(before) { before < at }
        }
    }
  }
}

spec fn kept(origins: [Size?]) -> Int { origins.count(origin => origin is not none) }

// How many notes can be kept, of those that are sung from `place` on and heard from `at` on.
spec fn most_kept(heard: [Note], answer: [Sung], place: Int, at: Int) -> Int {
  require 0 <= place and 0 <= at
  decreases answer.size - place + heard.size - at
  claim result >= 0

  if place >= answer.size or at >= heard.size { return 0 }
  passing = max(most_kept(heard, answer, place, at + 1), most_kept(heard, answer, place + 1, at))
  if not can_be(answer[place], heard[at], at) { return passing }
  max(passing, 1 + most_kept(heard, answer, place + 1, at + 1))
}

proof fn none_keeps_more(origins: [Size?], heard: [Note], answer: [Sung], place: Int, at: Int) {
  require is_fair(origins, heard, answer) and 0 <= place <= answer.size and 0 <= at <= heard.size
  require every later in place..answer.size {
    if origins[later] is some(from) { from >= at }
  }

  decreases answer.size - place + heard.size - at
  claim kept(origins[place..]) <= most_kept(heard, answer, place, at)

  if place == answer.size { return }
  match origins[place] {
    none => none_keeps_more(origins, heard, answer, place + 1, at)
    some(from) if from == at => none_keeps_more(origins, heard, answer, place + 1, at + 1)
    some(_) => none_keeps_more(origins, heard, answer, place, at + 1)
  }
}

// What to do with the next sung note and the next heard one. A heard note is passed only on the way
// to one that's kept, since a later sung note may still be it.
type Step = keep | pass_heard | pass_sung

spec fn is_best(step: Step, heard: [Note], answer: [Sung], place: Int, at: Int) -> Bool {
  require 0 <= place < answer.size and 0 <= at < heard.size

  most = most_kept(heard, answer, place, at)
  match step {
    :keep => can_be(answer[place], heard[at], at)
      and most == 1 + most_kept(heard, answer, place + 1, at + 1)
    :pass_heard => most == most_kept(heard, answer, place, at + 1)
    :pass_sung => most == most_kept(heard, answer, place + 1, at)
  }
}

// Keeping more notes comes first, and then keeping them as the very notes they were made from.
data Worth { kept: Int, from_source: Int }

fn Worth.beats(self, other: Worth) -> Bool {
  @kept > other.kept or (@kept == other.kept and @from_source > other.from_source)
}

// Returns the best step for each sung note and each heard one. In a tie, the note is kept, as the
// earliest heard note that it can be.
fn plan(heard: [Note], answer: [Sung]) -> List<List<Step>> {
  claim result.size == answer.size and every place, steps in result {
    steps.size == heard.size and every at, step in steps { is_best(step, heard, answer, place, at) }
  }

  nothing = Worth { kept: 0, from_source: 0 }
  var plan = List.filled(answer.size, List.filled(heard.size, Step.pass_sung))
  var below = List.filled(heard.size + 1, nothing)
  for place, sung in reverse answer {
    invariant plan.size == answer.size and every steps in plan { steps.size == heard.size }

    // `below` is what can be kept of the sung notes after this one, from each heard note on.
    invariant every at, worth in below { worth.kept == most_kept(heard, answer, place, at) }

    var row = List.filled(heard.size + 1, nothing), steps = List.filled(heard.size, Step.pass_sung)
    for at, note in reverse heard {
      invariant every done in at..heard.size { is_best(steps[done], heard, answer, place, done) }

      var best = below[at], step = Step.pass_sung
      if at + 1 < heard.size and steps[at + 1] is not :pass_sung and not best.beats(row[at + 1]) {
        (best, step) = (row[at + 1], :pass_heard)
      }

      keeping = Worth {
        kept: below[at + 1].kept + 1,
        from_source: below[at + 1].from_source + (if sung.source == at { 1 } else { 0 }),
      }

      if can_be(sung, note, at) and not best.beats(keeping) { (best, step) = (keeping, :keep) }
      row[at] = best
      steps[at] = step
    }

    plan[place] = steps
    below = row
  }

  plan
}

// For a habit that adds or drops notes, so that the places don't line up.
fn line_up(heard: [Note], answer: [Sung]) -> Origins {
  claim is_fair(result, heard, answer)

  // The island never gets a note that it needn't have touched.
  claim every other: Origins {
    if is_fair(other, heard, answer) { kept(other) <= kept(result) }
  } by {
    if is_fair(other, heard, answer) { none_keeps_more(other, heard, answer, 0, 0) }
  }

  var origins = List<Size?>(), at = 0
  for place, steps in plan(heard, answer) {
    invariant 0 <= at <= heard.size and is_fair(origins, heard, answer[..place])
    invariant every origin in origins {
      if origin is some(from) { from < at }
    }

    invariant kept(origins) + most_kept(heard, answer, place, at) == most_kept(heard, answer, 0, 0)

    spec first = at
    while at < heard.size and steps[at] is :pass_heard {
      invariant most_kept(heard, answer, place, at) == most_kept(heard, answer, place, first)

      at += 1
    }

    if at < heard.size and steps[at] is :keep {
      origins.push(at)
      at += 1
    } else {
      origins.push(none)
    }
  }

  origins
}

// Where the places line up, a note that has moved is the island's own work.
fn origins_of(heard: [Note], answer: [Sung]) -> Origins {
  if answer.size != heard.size { return line_up(heard, answer) }
  List.filled_by(answer.size, at => if answer[at].sound == heard[at].sound {
    some(at)
  } else {
    none
  })
}

// Gives each note of an island's answer its author.
pub fn attribute(heard: [Note], answer: [Sung], island: Singer) -> List<Note> {
  claim result.size == answer.size
    and every place, note in result { note.sound == answer[place].sound }
  claim if answer.size == heard.size {
    every place, note in result {
      note.author == if note.sound == heard[place].sound { heard[place].author } else { island }
    }
  }

  claim if answer.size != heard.size {
    every place, origin in line_up(heard, answer) {
      result[place].author == if origin is some(at) { heard[at].author } else { island }
    }
  }

  claim every note in result { note.author == island or heard.has(note) }
  claim every note: Note {
    note.author == island or result.count_of(note) <= heard.count_of(note)
  }

  origins = origins_of(heard, answer)
  var notes = List<Note>()
  spec var first_unused = 0
  for place, origin in origins {
    invariant notes.size == place and 0 <= first_unused <= heard.size
    invariant every later in place..origins.size {
      if origins[later] is some(at) { at >= first_unused }
    }

    invariant every note: Note {
      note.author == island or notes.count_of(note) <= heard[..first_unused].count_of(note)
    }

    if origin is some(at) {
      notes.push(heard[at])
      spec first_unused = at + 1
    } else {
      notes.push(Note { sound: answer[place].sound, author: island })
    }
  }

  notes
}
