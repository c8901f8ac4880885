// Proves that letting each run in turn take all that it can finds the longest fit, if there's any.
part of habit

// Whether the places from `place` on can be made to fit the notes from `at` on.
spec fn Habit.can_fit(self, taught: [Note], place: Int, at: Int) -> Bool {
  require 0 <= place and 0 <= at
  decreases taught.size - at

  if place >= @filters.size {
    return not @must_close_phrase or is_between_phrases(taught, at)
  }

  at < taught.size
    and @filters[place].accepts(taught[at].sound)
    and (@can_fit(taught, place + 1, at + 1)
      or (@filters[place].is_run and @can_fit(taught, place, at + 1)))
}

spec fn Habit.matches_at(self, taught: [Note], at: Int) -> Bool {
  0 <= at
    and (not @must_open_phrase or is_between_phrases(taught, at - 1))
    and @can_fit(taught, 0, at)
}

spec fn Habit.knows_runs(self, taught: [Note], run_starts: RunStarts, first_place: Int) -> Bool {
  0 <= first_place <= @filters.size and every place in first_place..@filters.size {
    if @filters[place].is_run {
      place < run_starts.size
        and run_starts[place].size == taught.size + 1
        and every at, can_start in run_starts[place] { can_start == @can_fit(taught, place, at) }
    }
  }
}

// Where a place ends that starts at `at`, if it takes as many notes as it can.
spec fn Habit.longest_end(self, taught: [Note], place: Int, at: Int) -> Int {
  require 0 <= place < @filters.size and 0 <= at
  decreases taught.size - at
  claim result > at and not (@filters[place].is_run and @can_fit(taught, place, result))
  claim if @can_fit(taught, place, at) {
    @filters[place].takes(taught, at, result) and @can_fit(taught, place + 1, result)
  }

  if not (@filters[place].is_run and @can_fit(taught, place, at + 1)) { return at + 1 }
  @longest_end(taught, place, at + 1)
}

// Where a place starts in the match at `at`.
spec fn Habit.bound(self, taught: [Note], at: Int, place: Int) -> Int {
  require 0 <= place <= @filters.size and 0 <= at
  claim result >= at + place
  claim if @can_fit(taught, 0, at) { result <= taught.size and @can_fit(taught, place, result) }
  claim every earlier in 0..place { @bound(taught, at, earlier) < result }

  if place == 0 { return at }
  @longest_end(taught, place - 1, @bound(taught, at, place - 1))
}

// Whether the bounds cut a stretch of the song into one piece for each place.
spec fn Habit.divides(self, taught: [Note], bounds: [Int]) -> Bool {
  bounds.size == @filters.size + 1
    and 0 <= bounds[0] < bounds[@filters.size] <= taught.size <= Size.max_items()
    and every place in 0..@filters.size {
      bounds[0] <= bounds[place] < bounds[place + 1] <= bounds[@filters.size]
    }
}

spec fn Habit.longest_fit(self, taught: [Note], at: Int) -> [Int] {
  require 0 <= at
  claim result.size == @filters.size + 1 and result[0] == at
  claim every place, bound in result { bound == @bound(taught, at, place) }
  claim if @matches_at(taught, at) and taught.size <= Size.max_items() { @divides(taught, result) }

  range_list(0, @filters.size + 1).map(place => @bound(taught, at, place))
}

proof fn longest_fit_is_a_fit(habit: Habit, taught: [Note], at: Int) {
  claim if habit.matches_at(taught, at) { habit.is_fit(taught, habit.longest_fit(taught, at)) }
}

// A fit shows that the rest of the habit can start at any note of the place that it's in.
proof fn fit_can_start(habit: Habit, taught: [Note], bounds: [Int], place: Int, at: Int) {
  require habit.is_fit(taught, bounds) and 0 <= place < habit.filters.size
  require bounds[place] <= at < bounds[place + 1]
  decreases taught.size - at
  claim habit.can_fit(taught, place, at)

  if at + 1 < bounds[place + 1] {
    fit_can_start(habit, taught, bounds, place, at + 1)
  } else if place + 1 < habit.filters.size {
    fit_can_start(habit, taught, bounds, place + 1, at + 1)
  }
}

proof fn no_fit_is_longer(habit: Habit, taught: [Note], bounds: [Int], last: Int) {
  require habit.is_fit(taught, bounds) and 0 <= last <= habit.filters.size
  claim habit.matches_at(taught, bounds[0])
  claim every place in 0..last + 1 { bounds[place] <= habit.bound(taught, bounds[0], place) }

  if last == 0 { return }

  no_fit_is_longer(habit, taught, bounds, last - 1)
  end = habit.bound(taught, bounds[0], last)
  if end < bounds[last] { fit_can_start(habit, taught, bounds, last - 1, end) }
}

proof fn needs_room(habit: Habit, taught: [Note], at: Int) {
  claim if habit.matches_at(taught, at) { at + habit.filters.size <= taught.size }
  claim if habit.matches_at(taught, at) and every filter in habit.filters { not filter.is_run } {
    not habit.must_close_phrase or is_between_phrases(taught, at + habit.filters.size)
  }

  if not habit.matches_at(taught, at) { return }
  prove if every filter in habit.filters { not filter.is_run } {
    every place in 0..habit.filters.size + 1 { habit.bound(taught, at, place) == at + place }
  }
}

proof fn single_notes_line_up(habit: Habit, taught: [Note], at: Int) {
  require habit.matches_at(taught, at) and taught.size <= Size.max_items()
  claim if habit.sings_note_for_note() {
    every place in 0..habit.filters.size + 1 { habit.bound(taught, at, place) == at + place }
  }

  claim if habit.sings_note_for_note() {
    habit.answered(taught, habit.longest_fit(taught, at), habit.echoes.size).size
      == habit.echoes.size
  }
}
