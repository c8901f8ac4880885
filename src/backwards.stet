// Proves that singing every phrase backwards twice gives back the tune.
part of habit

// Whether it's `(?*) > a<`.
spec fn Habit.reverses_phrases(self) -> Bool {
  @must_open_phrase
    and @must_close_phrase
    and @filters == [Filter { mark: none, pitch: none, min_beats: 1, is_run: true }]
    and @echoes == [Echo { source: 0, is_run: true, mark: none, pitch: none, twists: [:backward] }]
}

spec fn is_same_tune(notes: [Note], other: [Note]) -> Bool {
  notes.size == other.size and every at, note in notes { note.sound == other[at].sound }
}

pub proof fn backwards_twice_is_forwards(habit: Habit, taught: [Note], west: Singer, east: Singer) {
  require habit.reverses_phrases()
  require taught.size <= Size.max_items()
  claim is_same_tune(habit.rewritten(habit.rewritten(taught, 0, west), 0, east), taught)

  keeps_length(habit, taught, 0, west)
  comes_back(habit, taught, habit.rewritten(taught, 0, west), 0, west, east)
}

spec fn phrase_end(notes: [Note], at: Int) -> Int {
  require 0 <= at <= notes.size
  decreases notes.size - at
  claim at <= result <= notes.size and is_between_phrases(notes, result)
  claim every inside in at..result { notes[inside].sound.mark is not :rest }

  if is_between_phrases(notes, at) { at } else { phrase_end(notes, at + 1) }
}

// A whole phrase is one match, and comes out in reverse order.
proof fn reverses_one(habit: Habit, taught: [Note], at: Int, end: Int, island: Singer) {
  require habit.reverses_phrases() and 0 <= at < end <= taught.size <= Size.max_items()
  require is_between_phrases(taught, at - 1) and is_between_phrases(taught, end)
  require every inside in at..end { taught[inside].sound.mark is not :rest }
  claim habit.rewritten(taught, at, island).size
    == end - at + habit.rewritten(taught, end, island).size
  claim habit.rewritten(taught, at, island)[end - at..] == habit.rewritten(taught, end, island)
  claim every offset in 0..end - at {
    habit.rewritten(taught, at, island)[offset].sound == taught[end - 1 - offset].sound
  }

  prove habit.is_fit(taught, [at, end])

  no_fit_is_longer(habit, taught, [at, end], 1)
  longest_fit_is_a_fit(habit, taught, at)
  bounds = habit.longest_fit(taught, at)
  prove bounds[1] == end
  answer = habit.answered(taught, bounds, 1)
  prove answer == habit.echoes[0].sung(taught[at..end], 0, end - at)
  prove every offset, sung in answer { sung.sound == taught[end - 1 - offset].sound }
}

proof fn keeps_length(habit: Habit, taught: [Note], at: Int, island: Singer) {
  require habit.reverses_phrases() and 0 <= at <= taught.size <= Size.max_items()
  require is_between_phrases(taught, at - 1) or is_between_phrases(taught, at)
  decreases taught.size - at
  claim habit.rewritten(taught, at, island).size == taught.size - at

  if at == taught.size { return }
  end = phrase_end(taught, at)
  if end > at { reverses_one(habit, taught, at, end, island) }
  keeps_length(habit, taught, max(end, at + 1), island)
}

proof fn comes_back(
  habit: Habit,
  taught: [Note],
  sung: [Note],
  at: Int,
  west: Singer,
  east: Singer,
) {
  require habit.reverses_phrases() and 0 <= at <= taught.size <= Size.max_items()
  require sung.size == taught.size and sung[at..] == habit.rewritten(taught, at, west)
  require is_between_phrases(taught, at)
    or (is_between_phrases(taught, at - 1) and is_between_phrases(sung, at - 1))
  decreases taught.size - at
  claim is_same_tune(habit.rewritten(sung, at, east), taught[at..])

  if at == taught.size { return }
  end = phrase_end(taught, at)
  if end == at {
    prove not habit.matches_at(taught, at)
    comes_back(habit, taught, sung, at + 1, west, east)
  } else {
    reverses_one(habit, taught, at, end, west)

    // The rest that ends the phrase stays put, so the second island hears the same phrase.
    prove if end < taught.size {
      not habit.matches_at(taught, end) and sung[end] == taught[end]
    }

    reverses_one(habit, sung, at, end, east)
    comes_back(habit, taught, sung, end, west, east)
  }
}
