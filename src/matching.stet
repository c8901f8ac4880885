// Finds where a habit matches, and how many notes each of its runs takes.
part of habit

// Where each place of a match starts in the song, and then where the last one ends.
type Bounds = List<Int>

spec fn is_between_phrases(notes: [Note], at: Int) -> Bool {
  at < 0 or at >= notes.size or notes[at].sound.mark is :rest
}

spec fn Filter.takes(self, taught: [Note], start: Int, end: Int) -> Bool {
  0 <= start < end <= taught.size
    and (@is_run or end == start + 1)
    and every at in start..end { @accepts(taught[at].sound) }
}

// Whether this is one of the ways in which the habit can be laid over the song.
spec fn Habit.is_fit(self, taught: [Note], bounds: [Int]) -> Bool {
  bounds.size == @filters.size + 1
    and (not @must_open_phrase or is_between_phrases(taught, bounds[0] - 1))
    and (not @must_close_phrase or is_between_phrases(taught, bounds[@filters.size]))
    and every place, filter in @filters { filter.takes(taught, bounds[place], bounds[place + 1]) }
}

// For each run, whether the rest of the habit fits if the run starts at each note, or at the song's
// end. With that known, no way of sharing notes among the runs is ever tried twice. The place of a
// single note has an empty list, and there are no lists after the last run.
type RunStarts = List<List<Bool>>

fn Habit.can_end(self, taught: [Note], at: Size) -> Bool {
  not @must_close_phrase or at == taught.size or taught[at].sound.is_rest()
}

fn Habit.fits(self, taught: [Note], run_starts: RunStarts, first_place: Size, first: Size) -> Bool {
  proved require first <= taught.size and @knows_runs(taught, run_starts, first_place)
  claim result == @can_fit(taught, first_place, first)

  var at = first
  for place in first_place..@filters.size {
    // Single notes leave no choice, so the answer is that of whatever follows them.
    invariant @can_fit(taught, place, at) == @can_fit(taught, first_place, first)

    if @filters[place].is_run { return run_starts[place][at] }
    if at == taught.size or not @filters[place].accepts(taught[at].sound) { return false }
    at += 1
  }

  @can_end(taught, at)
}

fn Habit.run_starts(self, taught: [Note]) -> RunStarts {
  claim @knows_runs(taught, result, 0)

  var run_starts = List<List<Bool>>()
  for place, filter in reverse @filters {
    if not filter.is_run { continue }
    var can_start = List.filled(taught.size + 1, false)
    for at, note in reverse taught {
      invariant every done in at..can_start.size {
        can_start[done] == @can_fit(taught, place, done)
      }

      can_start[at] = filter.accepts(note.sound)
        and (can_start[at + 1] or @fits(taught, run_starts, place + 1, at + 1))
    }

    run_starts.grow_to(place + 1, [])
    run_starts[place] = can_start
  }

  run_starts
}

// Returns the match that starts at `at`, in which each run in turn is as long as it can be.
fn Habit.match_at(self, taught: [Note], run_starts: RunStarts, at: Size) -> Bounds? {
  proved require at < taught.size and @knows_runs(taught, run_starts, 0)
  claim (result is not none) == @matches_at(taught, at)
  claim if result is some(bounds) { bounds == @longest_fit(taught, at) }
  claim if result is some(bounds) { bounds[0] == at and @is_fit(taught, bounds) }

  // If the runs can be made to fit in any way, there's a match, and none of them ends later.
  claim every other: Bounds {
    if @is_fit(taught, other) and other[0] == at {
      result is some(bounds) and every place, bound in other { bound <= bounds[place] }
    }
  } by {
    if @is_fit(taught, other) { no_fit_is_longer(self, taught, other, @filters.size) }
  }

  if @must_open_phrase and at > 0 and not taught[at - 1].sound.is_rest() { return none }

  // A long habit can often be ruled out by where it would end, without trying each of its notes.
  shortest = at + @filters.size
  proof needs_room(self, taught, at)
  if shortest > taught.size { return none }
  if run_starts.is_empty() and not @can_end(taught, shortest) { return none }
  if not @fits(taught, run_starts, 0, at) { return none }

  var bounds: Bounds = [at], end = at
  for place, filter in @filters {
    invariant bounds.size == place + 1 and end == @bound(taught, at, place)
    invariant every done, bound in bounds { bound == @bound(taught, at, done) }

    spec start = end
    end += 1
    while filter.is_run and run_starts[place][end] {
      invariant @longest_end(taught, place, end - 1) == @longest_end(taught, place, start)

      end += 1
    }

    bounds.push(end)
  }

  bounds
}
