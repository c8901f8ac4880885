// Finds where a habit matches, and how many notes each of its runs takes.
part of habit

// Where each place of a match starts in the song, and then where the last one ends.
type Bounds = List<Int>

spec fn is_between_phrases(notes: [Note], at: Int) -> Bool {
  at < 0 or at >= notes.size or notes[at].sound.mark is :rest
}

// Whether the places from `place` on can be made to fit the notes from `at` on.
spec fn Habit.can_fit(self, taught: [Note], place: Int, at: Int) -> Bool {
  require 0 <= place and 0 <= at
  decreases taught.size - at

  if place >= @filters.size {
    return not @must_close_phrase or is_between_phrases(taught, at)
  }

  at < taught.size
    and @filters[place].accepts(taught[at].sound)
    and (@can_fit(taught, place + 1, at + 1)
      or (@filters[place].is_run and @can_fit(taught, place, at + 1)))
}

spec fn Habit.matches_at(self, taught: [Note], at: Int) -> Bool {
  0 <= at
    and (not @must_open_phrase or is_between_phrases(taught, at - 1))
    and @can_fit(taught, 0, at)
}

// Where a place ends that has taken the note at `at`, if it takes as many more as it can.
spec fn Habit.longest_end(self, taught: [Note], place: Int, at: Int) -> Int {
  require 0 <= place < @filters.size and 0 <= at
  decreases taught.size - at

  if not (@filters[place].is_run and @can_fit(taught, place, at + 1)) { return at + 1 }
  @longest_end(taught, place, at + 1)
}

// The bounds of the first `places` places of the match at `at`.
spec fn Habit.longest_fit(self, taught: [Note], at: Int, places: Int) -> [Int] {
  require 0 <= places <= @filters.size and 0 <= at

  if places == 0 { return [at] }
  bounds = @longest_fit(taught, at, places - 1)
  bounds + [@longest_end(taught, places - 1, bounds[places - 1])]
}

// For each run, whether the rest of the habit fits if the run starts at each note, or at the song's
// end. With that known, no way of sharing notes among the runs is ever tried twice. The place of a
// single note has an empty list.
type RunStarts = List<List<Bool>>

fn Habit.fits(self, taught: [Note], run_starts: RunStarts, first_place: Size, first: Size) -> Bool {
  var at = first
  for place in first_place..@filters.size {
    if @filters[place].is_run { return run_starts[place][at] }
    if at == taught.size or not @filters[place].accepts(taught[at].sound) { return false }
    at += 1
  }

  not @must_close_phrase or at == taught.size or taught[at].sound.is_rest()
}

fn Habit.run_starts(self, taught: [Note]) -> RunStarts {
  var run_starts = List.filled(@filters.size, List<Bool>())
  for place, filter in reverse @filters {
    if not filter.is_run { continue }
    var can_start = List.filled(taught.size + 1, false)
    for at, note in reverse taught {
      can_start[at] = filter.accepts(note.sound)
        and (can_start[at + 1] or @fits(taught, run_starts, place + 1, at + 1))
    }

    run_starts[place] = can_start
  }

  run_starts
}

// Returns the match that starts at `at`, in which each run in turn is as long as it can be.
fn Habit.match_at(self, taught: [Note], run_starts: RunStarts, at: Size) -> Bounds? {
  if @must_open_phrase and at > 0 and not taught[at - 1].sound.is_rest() { return none }
  if not @fits(taught, run_starts, 0, at) { return none }

  var bounds: Bounds = [at], end = at
  for place, filter in @filters {
    end += 1
    while filter.is_run and run_starts[place][end] { end += 1 }
    bounds.push(end)
  }

  bounds
}
