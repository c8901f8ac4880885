import random
import ./marks { read_habit, read_sounds, written }
import ./model { Left, Right, Rule }
import ./song { Mark, Pitch }

fn misheard(habit_text: Str, song_text: Str, max_notes: Size = 1000) -> List<Note>? {
  habit = read_habit(habit_text) else panic("the test gives a habit")
  habit.mishear(read_sounds(song_text).map(sound => Note { sound, author: 0 }), 1, max_notes)
}

// Returns the new version, with the island's own notes in brackets.
fn sung(habit_text: Str, song_text: Str) -> Text {
  notes = misheard(habit_text, song_text) else panic("the test's song is short")
  notes
    .map(note => if note.author == 1 { "[{note.sound.written()}]" } else { note.sound.written() })
    .join(" ")
}

test "the spec's two habits" {
  expect sung("/ > / /", "~3 /4_ ! /7") == "~3 /4_ [/4_] !5 /7 [/7]"
  expect sung("? ?) > a% b%", `~1 ~2 /3 . \7 ~9_`) == `~1 [~8] [\7] . [/3] [~1_]`
}

test "a habit listens for marks, pitches, lengths and phrases" {
  expect sung("~3 > !", "~3 ~4 /3") == "[!3] ~4 /3"
  expect sung("?_ > a'", "~1 ~2_ /3__ ._") == "~1 [~2] [/3] ._"
  expect sung("(? > a+", "~1 ~1 . . ~1") == "[~2] ~1 . . [~2]"
  expect sung("(? ?) > b", "~1 ~2 . ~1 ~2 ~3") == "~2 . ~1 ~2 ~3"
  expect sung(". > !9", "~1 ._") == "~1 [!9_]"
}

test "no note is heard twice, and an island doesn't hear itself" {
  expect sung("! ! > ~", "!1 !2 !3") == "[~1] !3"
  expect sung("! > ! !", "!") == "!5 [!5]"
}

test "a mark on the right stands for the same mark on the left" {
  expect sung("/ ! > / / !", "/2 !8") == "/2 [/2] !8"
  expect sung("~ ~ > ! ~ ~ ~", "~2 ~8") == "[!2] ~2 ~8 [~8]"
  expect sung("? ? > ? ?_", "~2 /8") == "~2 [/8_]"
  expect sung("~ ~ > / ! !", "~2 ~8") == "[/2] [!8] [!8]"
}

test "twists apply in order, and stop at the ends of the voice" {
  expect sung("? > a++%", "/1") == `[\7]`
  expect sung("? > a%++", "/3") == `[\9]`
  expect sung("? > a'_", "~1___") == "[~1_]"
  expect sung("? > a--", "~2 ~1") == "[~1] ~1"
}

test "a note changes hands only if it's changed, repeated or moved" {
  expect sung("? > a%", "~5 ~4") == "~5 [~6]"
  expect sung("? ? ? > c b a", "~1 ~2 ~3") == "[~3] ~2 [~1]"
  expect sung("? ? > b a", "~1 ~1") == "~1 ~1"
  expect sung("? ? > a% b%", "~3 ~7") == "[~7] [~3]"
  expect sung("~ > ! ~ !", "~4") == "[!4] ~4 [!4]"
}

test "adding or dropping a note doesn't recolor the notes around it" {
  expect sung("/ ! > ! / !", "/ !") == "[!5] /5 !5"
  expect sung("? ? ? > c a b c", "~1 ~2 ~3") == "[~3] ~1 ~2 ~3"
  expect sung("~3 ~5 > ~1 ~3 ~5", "~3 ~5") == "[~1] ~3 ~5"
  expect sung("~3 ~5 ~7 > ~3 ~7", "~3 ~5 ~7") == "~3 ~7"
  expect sung("! ~ ! > ~ !", "! ~ !") == "~5 !5"
}

test "a note that's made from one heard note never passes for another" {
  expect sung("? ? ? > a+ b+", "~1 ~2 ~3") == "[~2] [~3]"
  expect sung("~ ~ ~ > ~+ ~+", "~1 ~2 ~3") == "[~2] [~3]"
}

test "of two ways to keep as many notes, a note stays the one that it was made from" {
  expect sung("~ ~ > ~5 ~ ~", "~3 ~5") == "[~5] ~5 [~5]"
  expect sung("? ? ? > c a", "~1 ~2 ~3") == "~3 [~1]"
}

test "a run is one or more such notes in a row" {
  expect sung("! !* > a", "!1 !2 !3 ~ !4 ~ !5 !6") == "!1 ~5 !4 ~5 !5"
  expect sung("~3_* >", "~3_ ~3__ ~3 ~4_ ~3_") == "~3 ~4_"
  expect sung(".* > !", "~ . ._ ~") == "~5 [!5_] ~5"
  expect sung("(?*) > a .' a", "~1 /2 ._ !3") == "~1 /2 [.] [~1] [/2] ._ !3 [.] [!3]"
}

test "each run in turn takes as many notes as leave the rest of the habit a match" {
  expect sung("?* ! ?* > b", "~1 !2 /3 !4 ~5 !6") == "!4"
  expect sung("?* ?* ?* > a . b . c", "~1 ~2 ~3 ~4") == "~1 ~2 [.] ~3 [.] ~4"
  expect sung("/* /*) > b", "/1 /2 ~ /3 /4 /5") == "/1 /2 ~5 /5"
  expect sung("(!* > ~", "/ !1 !2 . !3 !4 /") == "/5 !1 !2 . [~4] /5"
  expect sung("!* ! > a", "! ~ !") == "!5 ~5 !5"
}

test "what stands for a run sings all of it, and any other mark borrows its last note" {
  expect sung("/* > {each("a", "/")}7_", "/1 /2_") == "[/7_] [/7__]"
  expect sung("?* > ?%", "/1 !2") == `[\9] [!8]`
  expect sung("/* ! /* > / / /", "/1 /2 ! /3 /4") == "/1 /2 /3 /4 [/3] [/4]"
  expect sung("/* > ?", "/1 /2_") == "/2_"
  expect sung("/* ~* > ! ! !", "/1 /2_ ~3 ~4") == "[!2_] [!4] [!4]"
}

test "a run's colors go by the notes that each match heard and sang" {
  expect sung("!* ~ > b b b", "!1 !2 ~3 . !1 ~3") == "[~3] [~3] ~3 . ~3 [~3] [~3]"
  expect sung("~* ! > ~3", "~1 ~3 ~2 !") == "[~3] ~3 [~3]"
  expect sung("~* ? > ~3", "~1 ~3") == "[~3]"
  expect sung("~ ? > ~3", "~1 ~3") == "~3"
}

test "< reverses a run from anywhere among the twists, and two cancel" {
  expect sung("(?*) > a<", `/1 ~2 \3_ . !4`) == `[\3_] ~2 [/1] . !4`
  expect sung("?* > a{each("<+_", "+<_", "+_<", "<+<_<")}", "/1 ~2") == "[~3_] [/2_]"
  expect sung("?* > a<<", "/1 ~2") == "/1 ~2"
}

test "< does nothing to a single note, or to its color" {
  twist = each("", "<", "<<")
  expect sung("! ! ~ > !{twist} !{twist}", "!1 !2 ~3") == "!1 !2"
  expect sung("/ ! / > /{twist} !{twist} ~ ~", "/1 ! /1") == "/1 !5 [~1] [~1]"
  expect sung("/ ! / > !{twist} /{twist}", "/1 ! /1") == "!5 /1"
  expect sung("/* > ?{twist}", "/1 /2") == "/2"
}

// Few pitches, so that equal notes are common.
type LowPitch = Pitch where it <= 2

fn own_notes(habit_text: Str, heard: [Sound]) -> Int {
  notes = misheard(habit_text, written(heard)) else panic("the test's song is short")
  notes.count(note => note.author == 1)
}

test "an island that only adds notes gets just those, and one that only drops them gets none" (
  drawn: List<(Mark, LowPitch, Bool)>,
) {
  var long = List<Sound>(), short = List<Sound>()
  for (mark, pitch, is_in_both) in drawn {
    long.push(Sound(mark, pitch, 1))
    if is_in_both { short.push(Sound(mark, pitch, 1)) }
  }

  if short.is_empty() { return }
  expect own_notes("{written(short)} > {written(long)}", short) == long.size - short.size
  expect own_notes("{written(long)} > {written(short)}", long) == 0
}

test "wherever an island slips in copies, it gets just those" (copies: List<(u8, u8)>) {
  var letters: List<Text> = ["a", "b", "c", "d"]
  for (place, letter) in copies {
    letters.insert(Int(place) % (letters.size + 1), "{Char('a' + letter % 4)}")
  }

  heard = List.filled_by(4, at => Sound(:moan, 1 + at, 1))
  expect own_notes("? ? ? ? > {letters.join(" ")}", heard) == copies.size
}

test "a habit can drop notes, even all of them" {
  expect sung("! >", "! ~ !") == "~5"
  expect sung("? >", "! ~ !") == ""
}

test "a version that outgrows its room is refused" {
  expect misheard("? > a a", "~ ~", 4) is not none
  expect misheard("? > a a", "~ ~", 3) is none
}

fn pick<T: Copy>(edit rng: random.Rng, choices: [T]) -> T { choices[rng.below(choices.size)] }

// Wide filters and few kinds of note, so that most habits match and many colors are tied.
fn random_rule(edit rng: random.Rng) -> Rule {
  var rule = Rule { opens: rng.below(4) == 0, left: [], closes: rng.below(4) == 0, right: [] }
  for _ in 0..1 + rng.below(3) {
    mark = pick<Mark?>(edit rng, [none, none, none, :rise, :click, :rest])
    pitch: Pitch? = if mark != :rest and rng.below(8) == 0 { 5 } else { none }
    rule.left.push(Left { mark, pitch, is_held: rng.below(12) == 0, is_run: rng.below(3) > 0 })
  }

  symbols = "{"abc"[..rule.left.size]}a?/!.".char_list()
  for place in 0..rng.below(5) {
    twists = pick<Str>(edit rng, ["", "", "", "", "<", "<", "<<", "%", "+<", "<-", "_", "'<%"])
    rule.right.push(Right { symbol: pick(edit rng, symbols), pitch: none, twists })
    if rng.below(4) == 0 and not rule.sings_a_rest(place) { rule.right[place].pitch = 5 }
  }

  rule
}

fn random_sound(edit rng: random.Rng) -> Sound {
  mark = pick<Mark>(edit rng, [:rise, :rise, :click, :click, :click, :rest])
  Sound(mark, pick<Pitch>(edit rng, [4, 5, 5]), pick<Int>(edit rng, [1, 1, 1, 1, 2]))
}

test "a habit sings the notes and colors that the slow model does" (seed: u64) {
  var rng = random.new(seed)
  for _ in 0..100 {
    rule = random_rule(edit rng)
    taught = List.filled_by(rng.below(9), at => Note { sound: random_sound(edit rng), author: at })
    habit = read_habit(rule.written()) else panic("a rule is never blank")
    version = rule.mishear(taught, 99)
    expect habit.mishear(taught, 99, version.size) == version
    if version.size > 0 { expect habit.mishear(taught, 99, version.size - 1) is none }
  }
}
