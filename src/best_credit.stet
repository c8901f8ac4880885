// Proves that taking the best step for each sung note in turn beats every other way to keep notes.
part of credit

spec fn may_be(heard: [Note], answer: [Sung], place: Int, at: Int) -> Bool {
  require 0 <= place < answer.size and 0 <= at < heard.size

  answer[place].sound == heard[at].sound
    and (answer[place].is_spelled_out or answer[place].source == at)
}

spec fn worth(answer: [Sung], place: Int, at: Int) -> Int {
  require 0 <= place < answer.size

  answer.size + if answer[place].source == at { 2 } else { 1 }
}

// The greatest worth that can be kept, of the notes sung from `place` on and heard from `at` on.
spec fn best_worth(heard: [Note], answer: [Sung], place: Int, at: Int) -> Int {
  require 0 <= place and 0 <= at
  decreases answer.size - place + heard.size - at
  claim result >= 0

  if place >= answer.size or at >= heard.size { return 0 }
  passing = max(best_worth(heard, answer, place, at + 1), best_worth(heard, answer, place + 1, at))
  if not may_be(heard, answer, place, at) { return passing }
  max(passing, worth(answer, place, at) + best_worth(heard, answer, place + 1, at + 1))
}

// The earliest heard note from `at` on that the sung note can be, with no less worth in all.
spec fn best_origin(heard: [Note], answer: [Sung], place: Int, at: Int) -> Int? {
  require 0 <= place < answer.size and 0 <= at
  decreases heard.size - at
  claim if result is some(from) {
    at <= from < heard.size
      and may_be(heard, answer, place, from)
      and best_worth(heard, answer, place, at)
        == worth(answer, place, from) + best_worth(heard, answer, place + 1, from + 1)
  }

  claim if result is none {
    best_worth(heard, answer, place, at) == best_worth(heard, answer, place + 1, at)
  }

  if at >= heard.size { return none }
  wanted = best_worth(heard, answer, place, at)
  keeping = worth(answer, place, at) + best_worth(heard, answer, place + 1, at + 1)
  if may_be(heard, answer, place, at) and keeping == wanted { return at }
  if best_worth(heard, answer, place, at + 1) < wanted { return none }
  best_origin(heard, answer, place, at + 1)
}

// The first heard note that's left for the sung note at `place`, after those before it have chosen.
spec fn first_free(heard: [Note], answer: [Sung], place: Int) -> Int {
  require 0 <= place <= answer.size
  claim 0 <= result <= heard.size

  if place == 0 { return 0 }
  at = first_free(heard, answer, place - 1)
  if best_origin(heard, answer, place - 1, at) is some(from) { from + 1 } else { at }
}

spec fn chosen(heard: [Note], answer: [Sung], place: Int) -> Int? {
  require 0 <= place < answer.size

  best_origin(heard, answer, place, first_free(heard, answer, place))
}

spec fn best_step(heard: [Note], answer: [Sung], place: Int, at: Int) -> Step {
  require 0 <= place < answer.size and 0 <= at

  from = best_origin(heard, answer, place, at) else return :pass_sung
  if from == at { :keep } else { :pass_heard }
}

spec fn Choices.are_best(self, heard: [Note], answer: [Sung], place: Int) -> Bool {
  0 <= place < answer.size
    and @first + @steps.size <= heard.size
    and (@first == 0
      or (@steps.size > 0 and not answer[place].is_spelled_out and answer[place].source == @first))
    and (@first + @steps.size == heard.size
      or (not answer[place].is_spelled_out and answer[place].source < @first + @steps.size))
    and @worth_from_first == best_worth(heard, answer, place, @first)
    and every offset, step in @steps { step == best_step(heard, answer, place, @first + offset) }
}

// Past the last heard note that a sung one might be, it adds nothing.
proof fn nothing_to_be(heard: [Note], answer: [Sung], place: Int, end: Int) {
  require 0 <= place < answer.size and 0 <= end
  require end >= heard.size or (not answer[place].is_spelled_out and answer[place].source < end)
  decreases heard.size - end
  claim every at in end..heard.size + 1 {
    best_worth(heard, answer, place, at) == best_worth(heard, answer, place + 1, at)
  }

  claim best_origin(heard, answer, place, end) is none

  if end < heard.size { nothing_to_be(heard, answer, place, end + 1) }
}

// Before the heard note that it was made from, a sung one waits for that note if nothing's lost.
proof fn waits_for_source(heard: [Note], answer: [Sung], place: Int, at: Int, source: Int) {
  require 0 <= place < answer.size and not answer[place].is_spelled_out
  require 0 <= at <= source and source == answer[place].source and source < heard.size
  decreases source - at
  claim best_worth(heard, answer, place, at) >= best_worth(heard, answer, place, source)
  claim best_origin(heard, answer, place, at)
    == if best_worth(heard, answer, place, at) == best_worth(heard, answer, place, source) {
      best_origin(heard, answer, place, source)
    } else {
      none
    }

  if at < source { waits_for_source(heard, answer, place, at + 1, source) }
}

proof fn step_is_best(
  choices: Choices,
  heard: [Note],
  answer: [Sung],
  place: Int,
  at: Size,
  wanted: Int,
) {
  require choices.are_best(heard, answer, place) and wanted == best_worth(heard, answer, place, at)
  claim choices.step(at, wanted) == best_step(heard, answer, place, at)

  if at < choices.first { waits_for_source(heard, answer, place, at, choices.first) }
}

// The worth of what the first `places` sung notes keep.
spec fn worth_so_far(origins: [Size?], answer: [Sung], places: Int) -> Int {
  require 0 <= places <= origins.size and places <= answer.size
  claim result
    == kept(origins[..places]) * (answer.size + 1) + kept_as_made(origins, answer, places)

  if places == 0 { return 0 }
  last = if origins[places - 1] is some(at) { worth(answer, places - 1, at) } else { 0 }
  worth_so_far(origins, answer, places - 1) + last
}

spec fn is_chosen(origins: [Size?], heard: [Note], answer: [Sung]) -> Bool {
  origins.size == answer.size
    and every place, origin in origins { origin == chosen(heard, answer, place) }
}

proof fn chosen_loses_nothing(origins: [Size?], heard: [Note], answer: [Sung], places: Int) {
  require is_chosen(origins, heard, answer) and 0 <= places <= answer.size
  claim worth_so_far(origins, answer, places)
      + best_worth(heard, answer, places, first_free(heard, answer, places))
    == best_worth(heard, answer, 0, 0)

  if places > 0 { chosen_loses_nothing(origins, heard, answer, places - 1) }
}

spec fn keeps_from(origins: [Size?], place: Int, at: Int) -> Bool {
  require 0 <= place

  every later in place..origins.size {
    if origins[later] is some(from) { from >= at }
  }
}

// No fair choice is worth more from here on, and one that's worth as much doesn't keep this note
// sooner.
proof fn none_is_worth_more(other: [Size?], heard: [Note], answer: [Sung], place: Int, at: Int) {
  require is_fair(other, heard, answer) and 0 <= place <= answer.size and 0 <= at <= heard.size
  require keeps_from(other, place, at)
  decreases answer.size - place + heard.size - at
  claim worth_so_far(other, answer, answer.size) - worth_so_far(other, answer, place)
    <= best_worth(heard, answer, place, at)
  claim if place < answer.size
      and other[place] is some(other_at)
      and worth_so_far(other, answer, answer.size) - worth_so_far(other, answer, place)
        == best_worth(heard, answer, place, at) {
    best_origin(heard, answer, place, at) is some(from) and from <= other_at
  }

  if place == answer.size { return }
  match other[place] {
    none => none_is_worth_more(other, heard, answer, place + 1, at)
    some(from) if from == at => none_is_worth_more(other, heard, answer, place + 1, at + 1)
    some(_) => none_is_worth_more(other, heard, answer, place, at + 1)
  }
}

// Follows the two as far as they agree.
proof fn ties_go_to_chosen(
  origins: [Size?],
  other: [Size?],
  heard: [Note],
  answer: [Sung],
  place: Int,
) {
  require is_chosen(origins, heard, answer) and is_fair(other, heard, answer) and other != origins
  require worth_so_far(other, answer, answer.size) == best_worth(heard, answer, 0, 0)
  require 0 <= place <= answer.size
    and every earlier in 0..place { origins[earlier] == other[earlier] }
  require worth_so_far(other, answer, place) == worth_so_far(origins, answer, place)
  require keeps_from(other, place, first_free(heard, answer, place))
  decreases answer.size - place
  claim keeps_sooner(origins, other)

  if origins[place] == other[place] {
    ties_go_to_chosen(origins, other, heard, answer, place + 1)
  } else {
    chosen_loses_nothing(origins, heard, answer, place)
    none_is_worth_more(other, heard, answer, place, first_free(heard, answer, place))
  }
}

proof fn none_is_as_good(origins: [Size?], other: [Size?], heard: [Note], answer: [Sung]) {
  require is_chosen(origins, heard, answer) and is_fair(other, heard, answer) and other != origins
  claim is_better(origins, other, answer)

  chosen_loses_nothing(origins, heard, answer, answer.size)
  none_is_worth_more(other, heard, answer, 0, 0)
  if worth_so_far(other, answer, answer.size) == best_worth(heard, answer, 0, 0) {
    ties_go_to_chosen(origins, other, heard, answer, 0)
  }
}
