fn read_sounds(text: Str) -> List<Sound> {
  var cursor = Cursor(text, 1)
  cursor.sounds()
}

type FewBeats = Int where 1 <= it <= 6

test "a song reads back as it was written" (parts: List<(Mark, Pitch, FewBeats)>, is_spaced: Bool) {
  sounds = parts.map(((mark, pitch, beats)) => Sound(mark, pitch, beats))
  text = sounds.map(sound => sound.written()).join(if is_spaced { " " } else { "" })
  expect read_sounds(text) == sounds
}

test "a bare mark is one beat at the middle pitch" {
  expect read_sounds(`~ \2__ .`) == [Sound(:moan, 5, 1), Sound(:fall, 2, 3), Sound(:rest, 5, 1)]
}

test "a mistake in a song is pointed out" {
  expect read_sounds("~ /0") fails Mistake {
    column: 4,
    message: "a pitch is one digit, from 1 to 9",
    ..,
  }

  expect read_sounds("~12") fails Mistake {
    column: 2,
    message: "a pitch is one digit, from 1 to 9",
    ..,
  }

  expect read_sounds(".3") fails Mistake { column: 2, message: "a rest has no pitch", .. }
  expect read_sounds("~ é") fails Mistake { column: 3, .. }
  expect read_sounds("~_3") fails Mistake { column: 3, .. }
}

fn read_habit(text: Str) -> Habit? {
  var cursor = Cursor(text, 1)
  cursor.habit()
}

test "a blank habit is no habit" { expect read_habit("  ") is none }

test "a mistake in a habit is pointed out" {
  expect read_habit("> /") fails Mistake { column: 1, .. }
  expect read_habit("/ /") fails Mistake { column: 4, .. }
  expect read_habit("/) / > /") fails Mistake { column: 4, .. }
  expect read_habit("/+ > /") fails Mistake { column: 2, .. }
  expect read_habit("/ > / > /") fails Mistake { column: 7, .. }
  expect read_habit("/ > .3") fails Mistake { column: 6, .. }
  expect read_habit("/ > a b") fails Mistake {
    column: 7,
    message: "'b' is heard note 2, but this habit listens for 1 note",
    ..,
  }
}
