// Lines up an answer with the notes that were heard, when there are more or fewer of them.
//
// It's a search for the longest common subsequence, with weights. Each note that's kept has a
// worth, such that the greatest total meets the first two rules of `is_better`. It has two passes:
//
// 1. Go backward through the sung notes. `Prospects` has the best worth that those seen so far can
//    reach from each heard note. Each sung note updates it, and leaves its `Choices`, which are the
//    best `Step` at each heard note that it might be.
// 2. Go forward through both lists, taking those steps. In a tie, a step keeps a note as soon as it
//    can, which is the third rule.
part of credit

// Returns the heard note that each sung one still is, by the rules of `is_better`.
fn line_up(heard: [Note], answer: [Sung]) -> Origins {
  // The rule: the choice is fair, and better than any other that is. So none keeps more notes, and
  // the island never gets one that it needn't have touched.
  claim is_fair(result, heard, answer)
  claim every other: Origins {
    if is_fair(other, heard, answer) and other != result { is_better(result, other, answer) }
  } by {
    if is_fair(other, heard, answer) and other != result {
      none_is_as_good(result, other, heard, answer)
    }
  }

  // A stepping stone, for the rule's proof and for `credited`.
  claim every place, origin in result { origin == chosen(heard, answer, place) }

  // Backward, to find each sung note's choices. So the last note's are first in `plan`.
  var prospects = Prospects(heard, answer), plan = List<Choices>()
  while prospects.place > 0 {
    invariant plan.size == answer.size - prospects.place
    invariant every done, choices in plan {
      choices.are_best(heard, answer, answer.size - 1 - done)
    }

    plan.push(prospects.add_earlier())
  }

  // Forward, taking the best step each time. `wanted` is the worth that's still to be had.
  prospects.settle(0)
  var origins = List<Size?>(), at = 0, wanted = prospects.worth_from[0]
  for place, sung in answer {
    invariant every origin in origins {
      if origin is some(from) { from < at }
    }

    invariant at == first_free(heard, answer, place)
      and wanted == best_worth(heard, answer, place, at)

    choices = plan[answer.size - 1 - place]
    spec first = at
    while choices.step(at, wanted) is :pass_heard {
      invariant best_origin(heard, answer, place, at) == best_origin(heard, answer, place, first)

      proof step_is_best(choices, heard, answer, place, at, wanted)
      at += 1
    }

    proof step_is_best(choices, heard, answer, place, at, wanted)
    if choices.step(at, wanted) is :keep {
      origins.push(at)
      wanted -= sung.worth_as(at, answer.size)
      at += 1
    } else {
      origins.push(none)
    }
  }

  origins
}

fn can_be(sung: Sung, heard: Note, at: Int) -> Bool {
  sung.sound == heard.sound and (sung.is_spelled_out or sung.source == at)
}

// What it's worth to keep this note as the heard one at `at`. The weights make one more kept note
// count for more than having all of them be the very notes that they were made from.
fn Sung.worth_as(self, at: Size, answer_size: Size) -> Int {
  answer_size + if @source == at { 2 } else { 1 }
}

// What to do with the next sung note and the next heard one. A heard note is passed only on the way
// to one that's kept, since a later sung note may still be it.
type Step = keep | pass_heard | pass_sung

// A sung note's best step for each heard note that it might be, from `first` on, and the best worth
// from there. A long phrase takes little room, as each of its notes has just one step.
data Choices { first: Size, steps: List<Step>, worth_from_first: Int }

// Returns the best step at any heard note, given that `wanted` is the best worth from there.
fn Choices.step(self, at: Size, wanted: Int) -> Step {
  if at >= @first + @steps.size { return :pass_sung }
  if at >= @first { return @steps[at - @first] }
  if @steps[0] is not :pass_sung and @worth_from_first == wanted { :pass_heard } else { :pass_sung }
}

// The best worth of the sung notes from `place` on, from each heard note on. What's true of one
// heard note is carried back to those before it only when they're needed, since doing that for each
// note of a phrase would take time in the square of its length. `settle` does it.
type Prospects {
  heard: [Note],
  answer: [Sung],
  place: Size,
  worth_from: List<Int>,
  first_settled: Size,
}
  claim @worth_from.size == @heard.size + 1
    and @first_settled <= @heard.size
    and @place <= @answer.size
  claim every at in @first_settled..@worth_from.size {
    @worth_from[at] == best_worth(@heard, @answer, @place, at)
  }
  claim every at in 0..@first_settled {
    best_worth(@heard, @answer, @place, at)
      == max(@worth_from[at], best_worth(@heard, @answer, @place, at + 1))
  }

fn Prospects.new(heard: [Note], answer: [Sung]) -> Prospects {
  worth_from = List.filled(heard.size + 1, 0)
  Prospects { heard, answer, place: answer.size, worth_from, first_settled: 0 }
}

fn Prospects.settle(edit self, first: Size) {
  require first <= @heard.size
  claim @first_settled == first and @place == old @place
  claim @heard == old @heard and @answer == old @answer

  for at in reverse first..@first_settled {
    @worth_from[at] = max(@worth_from[at], @worth_from[at + 1])
  }

  @first_settled = first
}

// Takes in the sung note just before those that are already counted.
fn Prospects.add_earlier(edit self) -> Choices {
  require @place > 0
  claim @place == old @place - 1 and @heard == old @heard and @answer == old @answer
  claim result.are_best(@heard, @answer, @place)

  place = @place - 1
  sung = @answer[place]
  (first, end) = if sung.is_spelled_out { (0, @heard.size) } else { (sung.source, sung.source + 1) }
  @settle(first)
  proof nothing_to_be(@heard, @answer, place, end)

  var steps = List.filled(end - first, Step.pass_sung), step = Step.pass_sung
  var after = @worth_from[end]
  for at in reverse first..end {
    invariant every done in at..@worth_from.size {
      @worth_from[done] == best_worth(@heard, @answer, place, done)
    }

    // The best worth of the later sung notes after this heard one, before that was overwritten.
    invariant after == best_worth(@heard, @answer, place + 1, at)
    invariant step == best_step(@heard, @answer, place, at)
    invariant every done in at..end {
      steps[done - first] == best_step(@heard, @answer, place, done)
    }

    keeping = after + sung.worth_as(at, @answer.size)
    after = @worth_from[at]
    best = max(@worth_from[at], @worth_from[at + 1])
    if can_be(sung, @heard[at], at) and keeping >= best {
      step = :keep
      @worth_from[at] = keeping
    } else {
      step = if step is not :pass_sung and @worth_from[at + 1] == best {
        :pass_heard
      } else {
        :pass_sung
      }

      @worth_from[at] = best
    }

    steps[at - first] = step
  }

  @place = place
  Choices { first, steps, worth_from_first: @worth_from[first] }
}
