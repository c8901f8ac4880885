import ./marks { digit, read_habit, read_sounds, written }

type FewBeats = Int where 1 <= it <= 6

test "a song reads back as it was written" (parts: List<(Mark, Pitch, FewBeats)>, is_spaced: Bool) {
  sounds = parts.map(((mark, pitch, beats)) => Sound(mark, pitch, beats))
  expect read_sounds(written(sounds, gap: if is_spaced { " " } else { "" })) == sounds
}

test "a bare mark is one beat at the middle pitch" {
  expect read_sounds(`~ \2__ .`) == [Sound(:moan, 5, 1), Sound(:fall, 2, 3), Sound(:rest, 5, 1)]
}

test "a mistake in a song is pointed out" {
  expect read_sounds("~ /0") fails Mistake {
    column: 4,
    message: "a pitch is one digit, from 1 to 9",
    ..,
  }

  expect read_sounds("~12") fails Mistake {
    column: 2,
    message: "a pitch is one digit, from 1 to 9",
    ..,
  }

  expect read_sounds(".3") fails Mistake { column: 2, message: "a rest has no pitch", .. }
  expect read_sounds("~ é") fails Mistake { column: 3, .. }
  expect read_sounds("~_3") fails Mistake { column: 3, .. }
}

test "a blank habit is no habit" { expect read_habit("  ") is none }

test "a mistake in a habit is pointed out" {
  expect read_habit("> /") fails Mistake { column: 1, .. }
  expect read_habit("/ /") fails Mistake { column: 4, .. }
  expect read_habit("/) / > /") fails Mistake { column: 4, .. }
  expect read_habit("/+ > /") fails Mistake { column: 2, .. }
  expect read_habit("/ > / > /") fails Mistake { column: 7, .. }
  expect read_habit("/ > .3") fails Mistake { column: 6, .. }
  expect read_habit(". > a3") fails Mistake { column: 6, message: "a rest has no pitch", .. }
  expect read_habit("/ > a b") fails Mistake {
    column: 7,
    message: "'b' is heard note 2, but this habit listens for 1 note",
    ..,
  }
}

test "a rest that's sung as another mark can take a pitch" { expect read_habit(". > !3") succeeds }

test "a run of rests has no pitch" {
  expect read_habit(".3* >") fails Mistake { column: 2, message: "a rest has no pitch", .. }
  expect read_habit(".* > {each("a", ".", "?")}3") fails Mistake {
    column: 7,
    message: "a rest has no pitch",
    ..,
  }
}

test "a run has one letter" {
  expect read_habit("/* > a b") fails Mistake {
    column: 8,
    message: "'b' is heard note 2, but this habit listens for 1 note, counting a run as one",
    ..,
  }
}

test "a star goes straight after a note on the left, and is pointed out anywhere else" {
  (tune, rule) = ("~3_ / .", "(? /2_ .* !) > c+ a !3 ?")
  for at in 0..=tune.size {
    expect read_sounds(inserted(tune, at, '*')) fails Mistake(mistake) and mistake.column == at + 1
  }

  // In the middle of a note, the star ends it, and the mistake is what's left over.
  for at in 0..=rule.size {
    text = inserted(rule, at, '*')
    if at is 2 | 6 | 11 {
      expect read_habit(text) succeeds
    } else {
      column = if at is 4 | 5 | 8 { at + 2 } else { at + 1 }
      expect read_habit(text) fails Mistake(mistake) and mistake.column == column
    }
  }
}

test "a < goes among the twists on the right, and is pointed out anywhere else" {
  (tune, rule) = ("~3_ / .", "(? /2_ .*) > c+' a !3")
  for at in 0..=tune.size {
    expect read_sounds(inserted(tune, at, '<')) fails Mistake(mistake) and mistake.column == at + 1
  }

  for at in 0..=rule.size {
    text = inserted(rule, at, '<')
    if at is 14 | 15 | 16 | 18 | 21 {
      expect read_habit(text) succeeds
    } else {
      column = if at == 20 { at + 2 } else { at + 1 }  // A pitch can't follow a twist.
      expect read_habit(text) fails Mistake(mistake) and mistake.column == column
    }
  }
}

test "the habit that's proved to undo itself is the one that's written (?*) > a<" {
  expect read_habit("(?*) > a<") == Habit {
    filters: [Filter { mark: none, pitch: none, min_beats: 1, is_run: true }],
    must_open_phrase: true,
    must_close_phrase: true,
    echoes: [Echo { source: 0, is_run: true, mark: none, pitch: none, twists: [:backward] }],
  }
}

type Listened = List<(Mark?, Pitch?, FewBeats, Bool)> where 1 <= it.size <= 26

test "a habit reads back as it was written" (
  listened: Listened,
  must_open_phrase: Bool,
  must_close_phrase: Bool,
  sung: List<(u8, Pitch?, List<Twist>)>,
) {
  var text = if must_open_phrase { "(" } else { "" }
  var filters = List<Filter>()
  var echoes = List<Echo>()
  for (mark, any_pitch, min_beats, is_run) in listened {
    pitch = if mark == :rest { none } else { any_pitch }
    filters.push(Filter { mark, pitch, min_beats, is_run })
    text.add(" {mark?.symbol else '?'}{digit(pitch)}{"_".repeat(min_beats - 1)}")
    if is_run { text.add("*") }
  }

  text.add(if must_close_phrase { ") >" } else { " >" })
  for (letter, any_pitch, twists) in sung {
    source = Int(letter) % filters.size
    pitch = if filters[source].mark == :rest { none } else { any_pitch }
    echoes.push(Echo { source, is_run: filters[source].is_run, mark: none, pitch, twists })
    text.add(" {Char(u8(Int('a') + source))}{digit(pitch)}")
    for twist in twists { text.push_char(twist.symbol) }
  }

  expect read_habit(text) == Habit { filters, must_open_phrase, must_close_phrase, echoes }
}

fn inserted(text: Str, at: Int, char: Char) -> Text { "{text[..at]}{char}{text[at..]}" }

test "a character that means nothing is refused wherever it is" (char: Char) {
  if char.is_space() { return }
  (tune, rule) = (`~3_ / \2 ! .`, "(? /2_ .) > c+ a%' !3 ?")
  if not `~/\!._123456789`.char_list().has(char) {
    for at in 0..=tune.size {
      expect read_sounds(inserted(tune, at, char)) fails Mistake { .. }
    }
  }

  if not `~/\!._123456789?()abc+-%'*<`.char_list().has(char) {
    for at in 0..=rule.size {
      expect read_habit(inserted(rule, at, char)) fails Mistake { .. }
    }
  }
}
