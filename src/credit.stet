// Works out which of the notes that an island heard have come through its habit unchanged.
import ./song { Note, Singer, Sound }

// One note of an island's answer, which was made from the heard note at `source`. One that the
// habit spells out, such as `~3`, may as well be any heard note that sounds like it.
pub data Sung { sound: Sound, source: Size, is_spelled_out: Bool }

// For each sung note, the heard note that it still is, or none if it's the island's own work.
type Origins = List<Size?>

fn can_be(sung: Sung, heard: Note, at: Int) -> Bool {
  sung.sound == heard.sound and (sung.is_spelled_out or sung.source == at)
}

// Whether each kept note is unchanged, and they're in the order in which they were heard.
spec fn is_fair(origins: [Size?], heard: [Note], answer: [Sung]) -> Bool {
  origins.size == answer.size and every place, origin in origins {
    if origin is some(at) {
      at < heard.size
        and answer[place].sound == heard[at].sound
        and (answer[place].is_spelled_out or answer[place].source == at)
        and every earlier in 0..place {
          if origins[earlier] is some(before) { before < at }
        }
    }
  }
}

spec fn kept(origins: [Size?]) -> Int { origins.count(origin => origin is not none) }

// What it's worth to keep a sung note as the heard note at `at`. Keeping one more note outweighs
// keeping them all as the very notes they were made from.
fn Sung.worth_as(self, at: Size, answer_size: Size) -> Int {
  answer_size + if @source == at { 2 } else { 1 }
}

// What to do with the next sung note and the next heard one. A heard note is passed only on the way
// to one that's kept, since a later sung note may still be it.
type Step = keep | pass_heard | pass_sung

// A sung note's best step for each heard note that it might be, from `first` on, and the most that
// can be kept from there. A long phrase takes little room, as each of its notes has just one step.
data Choices { first: Size, steps: List<Step>, most: Int }

// The most that can be kept of the sung notes so far, from each heard note on. What's true of one
// heard note is carried back to those before it only when they're needed, since doing that for each
// note of a phrase would take time in the square of its length.
data Prospects { most: List<Int>, first_settled: Size }

fn Prospects.settle(edit self, first: Size) {
  for at in reverse first..@first_settled { @most[at] = max(@most[at], @most[at + 1]) }
  @first_settled = first
}

// Takes in the sung note at `place`, which comes just before those that are already counted.
fn Prospects.add(edit self, heard: [Note], answer: [Sung], place: Size) -> Choices {
  sung = answer[place]
  (first, end) = if sung.is_spelled_out { (0, heard.size) } else { (sung.source, sung.source + 1) }
  @settle(first)

  var steps = List.filled(end - first, Step.pass_sung), step = Step.pass_sung
  var after = @most[end]
  for at in reverse first..end {
    keeping = after + sung.worth_as(at, answer.size)
    after = @most[at]
    best = max(@most[at], @most[at + 1])
    if can_be(sung, heard[at], at) and keeping >= best {
      step = :keep
      @most[at] = keeping
    } else {
      step = if step is not :pass_sung and @most[at + 1] == best { :pass_heard } else { :pass_sung }
      @most[at] = best
    }

    steps[at - first] = step
  }

  Choices { first, steps, most: @most[first] }
}

// Returns the earliest heard note from `at` on that the sung note can be, if `wanted` can then
// still be kept in all.
fn Choices.origin(self, at: Size, wanted: Int) -> Size? {
  if at < @first and @most < wanted { return none }
  for from in max(at, @first)..@first + @steps.size {
    match @steps[from - @first] {
      :keep => return from
      :pass_sung => return none
      :pass_heard => {}
    }
  }

  none
}

// For a habit that adds or drops notes, so that the places don't line up.
fn line_up(heard: [Note], answer: [Sung]) -> Origins {
  claim is_fair(result, heard, answer)

  // The island never gets a note that it needn't have touched.
  claim every other: Origins {
    if is_fair(other, heard, answer) { kept(other) <= kept(result) }
  }

  var prospects = Prospects { most: List.filled(heard.size + 1, 0), first_settled: 0 }
  var plan = List<Choices>()
  for place in reverse 0..answer.size { plan.push(prospects.add(heard, answer, place)) }
  prospects.settle(0)

  var origins = List<Size?>(), at = 0, wanted = prospects.most[0]
  for place, sung in answer {
    origin = plan[answer.size - 1 - place].origin(at, wanted)
    if origin is some(from) {
      at = from + 1
      wanted -= sung.worth_as(from, answer.size)
    }

    origins.push(origin)
  }

  origins
}

// Where the places line up, a note that has moved is the island's own work.
fn origins_of(heard: [Note], answer: [Sung]) -> Origins {
  if answer.size != heard.size { return line_up(heard, answer) }
  List.filled_by(answer.size, at => if answer[at].sound == heard[at].sound {
    some(at)
  } else {
    none
  })
}

// Gives each note of an island's answer its author.
pub fn attribute(heard: [Note], answer: [Sung], island: Singer) -> List<Note> {
  claim result.size == answer.size
    and every place, note in result { note.sound == answer[place].sound }
  claim if answer.size == heard.size {
    every place, note in result {
      note.author == if note.sound == heard[place].sound { heard[place].author } else { island }
    }
  }

  claim if answer.size != heard.size {
    every place, origin in line_up(heard, answer) {
      result[place].author == if origin is some(at) { heard[at].author } else { island }
    }
  }

  claim every note in result { note.author == island or heard.has(note) }
  claim every note: Note {
    note.author == island or result.count_of(note) <= heard.count_of(note)
  }

  origins = origins_of(heard, answer)
  var notes = List<Note>()
  spec var first_unused = 0
  for place, origin in origins {
    invariant notes.size == place and 0 <= first_unused <= heard.size
    invariant every later in place..origins.size {
      if origins[later] is some(at) { at >= first_unused }
    }

    invariant every note: Note {
      note.author == island or notes.count_of(note) <= heard[..first_unused].count_of(note)
    }

    if origin is some(at) {
      notes.push(heard[at])
      spec first_unused = at + 1
    } else {
      notes.push(Note { sound: answer[place].sound, author: island })
    }
  }

  notes
}
