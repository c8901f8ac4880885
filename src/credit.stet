// Works out which of the notes that an island heard have come through its habit unchanged.
part best_credit

import ./song { Note, Singer, Sound }

// One note of an island's answer, which was made from the heard note at `source`. One that the
// habit spells out, such as `~3`, may as well be any heard note that sounds like it.
pub data Sung { sound: Sound, source: Size, is_spelled_out: Bool }

// For each sung note, the heard note that it still is, or none if it's the island's own work.
type Origins = List<Size?>

fn can_be(sung: Sung, heard: Note, at: Int) -> Bool {
  sung.sound == heard.sound and (sung.is_spelled_out or sung.source == at)
}

// Whether each kept note is unchanged, and they're in the order in which they were heard.
spec fn is_fair(origins: [Size?], heard: [Note], answer: [Sung]) -> Bool {
  origins.size == answer.size and every place, origin in origins {
    if origin is some(at) {
      at < heard.size
        and answer[place].sound == heard[at].sound
        and (answer[place].is_spelled_out or answer[place].source == at)
        and every earlier in 0..place {
          if origins[earlier] is some(before) { before < at }
        }
    }
  }
}

spec fn kept(origins: [Size?]) -> Int { origins.count(origin => origin is not none) }

// How many of the first `places` sung notes are kept as the very notes they were made from.
spec fn kept_as_made(origins: [Size?], answer: [Sung], places: Int) -> Int {
  require 0 <= places <= origins.size and places <= answer.size
  claim 0 <= result <= places

  if places == 0 { return 0 }
  is_as_made = origins[places - 1] is some(at) and at == answer[places - 1].source
  kept_as_made(origins, answer, places - 1) + if is_as_made { 1 } else { 0 }
}

// Whether the first sung note on which they differ is kept by `origins`, and by `other` only as a
// later heard note or not at all.
spec fn keeps_sooner(origins: [Size?], other: [Size?]) -> Bool {
  require origins.size == other.size

  any place in 0..origins.size {
    every earlier in 0..place { origins[earlier] == other[earlier] }
      and origins[place] is some(at)
      and (if other[place] is some(other_at) { at < other_at })
  }
}

// The rules for choosing which notes keep their colors, each of which settles the last one's ties.
spec fn is_better(origins: [Size?], other: [Size?], answer: [Sung]) -> Bool {
  require origins.size == other.size == answer.size

  if kept(origins) != kept(other) { return kept(origins) > kept(other) }
  as_made = kept_as_made(origins, answer, answer.size)
  other_as_made = kept_as_made(other, answer, answer.size)
  if as_made != other_as_made { return as_made > other_as_made }
  keeps_sooner(origins, other)
}

// What it's worth to keep this note as the heard one at `at`. The weights make one more kept note
// count for more than having all of them be the very notes that they were made from.
fn Sung.worth_as(self, at: Size, answer_size: Size) -> Int {
  answer_size + if @source == at { 2 } else { 1 }
}

// What to do with the next sung note and the next heard one. A heard note is passed only on the way
// to one that's kept, since a later sung note may still be it.
type Step = keep | pass_heard | pass_sung

// A sung note's best step for each heard note that it might be, from `first` on, and the best worth
// from there. A long phrase takes little room, as each of its notes has just one step.
data Choices { first: Size, steps: List<Step>, worth_from_first: Int }

// Returns the best step at any heard note, given that `wanted` is the best worth from there.
fn Choices.step(self, at: Size, wanted: Int) -> Step {
  if at >= @first + @steps.size { return :pass_sung }
  if at >= @first { return @steps[at - @first] }
  if @steps[0] is not :pass_sung and @worth_from_first == wanted { :pass_heard } else { :pass_sung }
}

// The best worth of the sung notes from `place` on, from each heard note on. What's true
// of one heard note is carried back to those before it only when they're needed, since doing that
// for each note of a phrase would take time in the square of its length.
type Prospects {
  heard: [Note],
  answer: [Sung],
  place: Size,
  worth_from: List<Int>,
  first_settled: Size,
}
  claim @worth_from.size == @heard.size + 1
    and @first_settled <= @heard.size
    and @place <= @answer.size
  claim every at in @first_settled..@worth_from.size {
    @worth_from[at] == best_worth(@heard, @answer, @place, at)
  }
  claim every at in 0..@first_settled {
    best_worth(@heard, @answer, @place, at)
      == max(@worth_from[at], best_worth(@heard, @answer, @place, at + 1))
  }

fn Prospects.new(heard: [Note], answer: [Sung]) -> Prospects {
  worth_from = List.filled(heard.size + 1, 0)
  Prospects { heard, answer, place: answer.size, worth_from, first_settled: 0 }
}

fn Prospects.settle(edit self, first: Size) {
  require first <= @heard.size
  claim @first_settled == first and @place == old @place
  claim @heard == old @heard and @answer == old @answer

  for at in reverse first..@first_settled {
    @worth_from[at] = max(@worth_from[at], @worth_from[at + 1])
  }

  @first_settled = first
}

// Takes in the sung note just before those that are already counted.
fn Prospects.add_earlier(edit self) -> Choices {
  require @place > 0
  claim @place == old @place - 1 and @heard == old @heard and @answer == old @answer
  claim result.are_best(@heard, @answer, @place)

  place = @place - 1
  sung = @answer[place]
  (first, end) = if sung.is_spelled_out { (0, @heard.size) } else { (sung.source, sung.source + 1) }
  @settle(first)
  proof nothing_to_be(@heard, @answer, place, end)

  var steps = List.filled(end - first, Step.pass_sung), step = Step.pass_sung
  var after = @worth_from[end]
  for at in reverse first..end {
    invariant every done in at..@worth_from.size {
      @worth_from[done] == best_worth(@heard, @answer, place, done)
    }

    // The best worth of the later sung notes after this heard one, before that was overwritten.
    invariant after == best_worth(@heard, @answer, place + 1, at)
    invariant step == best_step(@heard, @answer, place, at)
    invariant every done in at..end {
      steps[done - first] == best_step(@heard, @answer, place, done)
    }

    keeping = after + sung.worth_as(at, @answer.size)
    after = @worth_from[at]
    best = max(@worth_from[at], @worth_from[at + 1])
    if can_be(sung, @heard[at], at) and keeping >= best {
      step = :keep
      @worth_from[at] = keeping
    } else {
      step = if step is not :pass_sung and @worth_from[at + 1] == best {
        :pass_heard
      } else {
        :pass_sung
      }

      @worth_from[at] = best
    }

    steps[at - first] = step
  }

  @place = place
  Choices { first, steps, worth_from_first: @worth_from[first] }
}

// For a habit that adds or drops notes, so that the places don't line up.
fn line_up(heard: [Note], answer: [Sung]) -> Origins {
  claim is_fair(result, heard, answer)

  // The island never gets a note that it needn't have touched.
  claim every other: Origins {
    if is_fair(other, heard, answer) { kept(other) <= kept(result) }
  } by {
    if is_fair(other, heard, answer) and other != result {
      none_is_as_good(result, other, heard, answer)
    }
  }

  // The rules leave no choice open.
  claim every other: Origins {
    if is_fair(other, heard, answer) and other != result { is_better(result, other, answer) }
  } by {
    // best_credit.stet has the argument.
    if is_fair(other, heard, answer) and other != result {
      none_is_as_good(result, other, heard, answer)
    }
  }

  claim every place, origin in result { origin == chosen(heard, answer, place) }

  var prospects = Prospects(heard, answer), plan = List<Choices>()
  while prospects.place > 0 {
    invariant plan.size == answer.size - prospects.place
    invariant every done, choices in plan {
      choices.are_best(heard, answer, answer.size - 1 - done)
    }

    plan.push(prospects.add_earlier())
  }

  prospects.settle(0)
  var origins = List<Size?>(), at = 0, wanted = prospects.worth_from[0]
  for place, sung in answer {
    invariant every origin in origins {
      if origin is some(from) { from < at }
    }

    invariant at == first_free(heard, answer, place)
      and wanted == best_worth(heard, answer, place, at)

    choices = plan[answer.size - 1 - place]
    spec first = at
    while choices.step(at, wanted) is :pass_heard {
      invariant best_origin(heard, answer, place, at) == best_origin(heard, answer, place, first)

      proof step_is_best(choices, heard, answer, place, at, wanted)
      at += 1
    }

    proof step_is_best(choices, heard, answer, place, at, wanted)
    if choices.step(at, wanted) is :keep {
      origins.push(at)
      wanted -= sung.worth_as(at, answer.size)
      at += 1
    } else {
      origins.push(none)
    }
  }

  origins
}

// Where the places line up, a note that has moved is the island's own work.
fn origins_of(heard: [Note], answer: [Sung]) -> Origins {
  if answer.size != heard.size { return line_up(heard, answer) }
  List.filled_by(answer.size, at => if answer[at].sound == heard[at].sound {
    some(at)
  } else {
    none
  })
}

// The author of a note of an island's answer. line_up's claims say what's chosen.
spec fn author_of(heard: [Note], answer: [Sung], place: Int, island: Singer) -> Singer {
  require 0 <= place < answer.size

  if answer.size == heard.size {
    return if answer[place].sound == heard[place].sound { heard[place].author } else { island }
  }

  if chosen(heard, answer, place) is some(at) { heard[at].author } else { island }
}

pub spec fn credited(heard: [Note], answer: [Sung], island: Singer) -> [Note] {
  claim result.size == answer.size

  range_list(0, answer.size).map(place => Note {
    sound: answer[place].sound,
    author: author_of(heard, answer, place, island),
  })
}

// Gives each note of an island's answer its author.
pub fn attribute(heard: [Note], answer: [Sung], island: Singer) -> List<Note> {
  claim result == credited(heard, answer, island)
  claim result.size == answer.size
    and every place, note in result { note.sound == answer[place].sound }
  claim if answer.size == heard.size {
    every place, note in result {
      note.author == if note.sound == heard[place].sound { heard[place].author } else { island }
    }
  }

  claim if answer.size != heard.size {
    every place, origin in line_up(heard, answer) {
      result[place].author == if origin is some(at) { heard[at].author } else { island }
    }
  }

  claim every note in result { note.author == island or heard.has(note) }
  claim every note: Note {
    note.author == island or result.count_of(note) <= heard.count_of(note)
  }

  origins = origins_of(heard, answer)
  var notes = List<Note>()
  spec var first_unused = 0
  for place, origin in origins {
    invariant notes.size == place and 0 <= first_unused <= heard.size
    invariant every later in place..origins.size {
      if origins[later] is some(at) { at >= first_unused }
    }

    invariant every note: Note {
      note.author == island or notes.count_of(note) <= heard[..first_unused].count_of(note)
    }

    if origin is some(at) {
      notes.push(heard[at])
      spec first_unused = at + 1
    } else {
      notes.push(Note { sound: answer[place].sound, author: island })
    }
  }

  notes
}
