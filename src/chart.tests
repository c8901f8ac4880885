import ./song { Mark }

test "a file has a song, islands and comments" {
  chart = read(
    "\u{feff}# a: comment\r\n~3 /\r\n\r\n! # more\r\n Vavaʻu :  / \u{a0}> / / # twice\r\nNiue:\r\n"
  )
  expect chart.song == [Sound(:moan, 3, 1), Sound(:rise, 5, 1), Sound(:click, 5, 1)]
  expect chart.islands.map(island => island.name) == ["Vavaʻu", "Niue"]
  expect chart.islands[0].habit_as_written == "/ > / /"
  expect chart.islands[1].habit is none
}

test "a comment ends at a carriage return" {
  expect read("~ /\r# east\rTonga: / > / /\r").islands.size == 1
}

table LineEnd         | text: Str {
  unix                | "\n"
  windows             | "\r\n"
  old_mac             | "\r"
  vertical_tab        | "\u{b}"
  form_feed           | "\u{c}"
  next_line           | "\u{85}"
  line_separator      | "\u{2028}"
  paragraph_separator | "\u{2029}"
}

test "a file reads the same however each of its lines ends" (ends: [LineEnd; 6]) {
  lines = ["# west", "~3 / # first", "!", "A: / > / / # twice", "B:", "C: ! >"]
  var text = ""
  for at, line in lines { text.add("{line}{ends[at].text}") }
  expect read(text) == read(lines.join("\n"))
  expect read("{text}D: x") fails Mistake { line: 7, column: 4, .. }
}

// This goes by Unicode's tables, so that it can't share a gap with a list of ours.
fn is_line_break(char: Char) -> Bool {
  char.is_space() and char != '\t' and unicode.category(char) is not :space_separator
}

// All of Unicode's white space and control characters are among these.
fn basic_plane() -> List<Char> {
  var chars = List<Char>()
  for code in 0..=0xffff {
    if Char.of(u32(code)) is some(char) { chars.push(char) }
  }

  chars
}

test "every line break ends a comment, and nothing else does" {
  ends = basic_plane().filter(char => read("~ # west{char}Tonga:").islands.size == 1)
  expect ends == basic_plane().filter(is_line_break)
}

test "a mistake is placed by its line and column" {
  expect read("~\n~ x") fails Mistake { line: 2, column: 3, .. }
  expect read("~\nʻEua: / > x") fails Mistake { line: 2, column: 11, .. }
  expect read("~\nTonga:\n~ ~") fails Mistake { line: 3, .. }
}

test "a song has to make a sound" {
  expect read(each("", ". .", "Tonga: . > ~")) fails Mistake { line: 1, column: 1, .. }
}

test "an island's name is its own, and fit for a sign" {
  expect read("~\nTonga:\n{each("", "tonga", "a\u{1b}b", "a\u{ffff}")}:") fails Mistake {
    line: 3,
    ..,
  }
}

// White space, and characters of several kinds that Unicode calls default ignorable.
table Blank          | text: Str   | is_space: Bool {
  space              | " "         | true
  no_break_space     | "\u{a0}"    | true
  ideographic_space  | "\u{3000}"  | true
  soft_hyphen        | "\u{ad}"    | false
  grapheme_joiner    | "\u{34f}"   | false
  zero_width_space   | "\u{200b}"  | false
  hangul_filler      | "\u{3164}"  | false
  variation_selector | "\u{fe0f}"  | false
  byte_order_mark    | "\u{feff}"  | false
  tag                | "\u{e0041}" | false
}

fn spelled(blanks: [Blank]) -> Text { blanks.map(blank => blank.text).join("") }

test "no line that begins with a mark is an island" (indent: [Blank], mark: Mark, rest: [Char]) {
  tail = rest.filter(char => not is_line_break(char)).map(char => "{char}").join("")
  islands = read("~\n{spelled(indent)}{mark.symbol}{tail}:").islands.size catch e {
    expect e.line == 2
    0
  }

  expect islands == 0
}

test "a name can't begin with any of the five marks, and may have them later" {
  message = `a name can't begin with a mark: ~ / \ ! or .`
  marks = basic_plane().filter(char => {
    _ = read("~\n{char}Fiji:") catch e { return e == Mistake { line: 2, column: 1, message } }
    false
  })

  expect marks == `!./\~`.char_list()
  for mark in marks { expect read("~\nSt{mark} Helena {mark}:").islands.size == 1 }
}

test "a name of which nothing shows is no name" (blanks: [Blank]) {
  expect read("~\n{spelled(blanks)}:") fails Mistake(mistake)
    and mistake == Mistake { line: 2, column: 1, message: "an island needs a name" }
}

// Two halves of a name, with blanks before, between and after them.
data Spelling { before: List<Blank>, between: List<Blank>, after: List<Blank> }

fn Spelling.of(self, start: Str, end: Str) -> Text {
  "{spelled(@before)}{start}{spelled(@between)}{end}{spelled(@after)}"
}

fn Spelling.is_two_words(self) -> Bool { @between.any(blank => blank.is_space) }

test "a name is taken exactly when it shows as an earlier one does" (
  first: Spelling,
  second: Spelling,
) {
  names = [first.of("Rapa", "Nui"), "Fiji", second.of("rapa", "NUI")]
  text = "~\n{names.join(":\n")}:"
  if first.is_two_words() == second.is_two_words() {
    expect read(text) fails Mistake { line: 4, column: 1, .. }
  } else {
    expect read(text).islands.map(island => island.name)
      == names.map(name => "{unicode.trim(name)}")
  }
}

test "a name is the humpback's exactly when it shows as Humpback" (spelling: Spelling) {
  text = "~\n{spelling.of("hump", "BACK")}:"
  if spelling.is_two_words() {
    expect read(text).islands.size == 1
  } else {
    expect read(text) fails Mistake { line: 2, column: 1, .. }
  }
}

test "an accent is the same however it's typed, and other look-alikes are different names" {
  accented = "Nume{each("", "\u{34f}", "\u{200b}")}\u{301}a"
  expect read("~\nNUMÉA:\n{accented}:") fails Mistake { line: 3, column: 1, .. }
  expect read("~\nNuméa:\nNumea:\nNum\u{435}a:\nＮumea:").islands.size == 4
}

test "an island may name a color, which isn't part of its habit" {
  color = each(NamedColor.all)
  (habit, gap) = (each("", "(?*) > a<"), each("", " \t "))
  plain = read("~\nTonga: {habit}").islands[0]
  expect plain.color is none
  expect read("~\nTonga:{gap}[{color.name}]{gap}{habit} # [mauve]").islands
    == [Island { ..plain, color }]
}

test "brackets before the colon are part of the name" {
  expect read("~\nNiue [red]:").islands
    == [Island { name: "Niue [red]", color: none, habit: none, habit_as_written: "" }]
}

test "anything else in the brackets, or one that isn't closed, is pointed out at the [" {
  wrong = each(
    "[mauve]",
    "[Red]",
    "[ red]",
    "[red ]",
    "[r ed]",
    "[]",
    "[reds]",
    "[re]",
    "[réd]",
    "[[red]]",
    "[red blue]",
    "[ff2b2b]",
    "[",
    "[red",
    "[red #]",
    "[red\n]",
  )
  expect read("~\nʻEua:  {wrong}{each("", " / > / /")}") fails Mistake {
    line: 2,
    column: 8,
    message: "expected one of the colors [cyan] [pink] [yellow] [green] [violet] [orange] [blue] [red]",
  }
}

test "an island can choose any color but one that's already chosen" {
  (first, second) = (each(NamedColor.all), each(NamedColor.all))
  text = "~\nFiji: [{first.name}]\nTonga:\nSamoa:  [{second.name}] ! >"
  if first != second {
    expect read(text).islands.map(island => island.color) == [first, none, second]
  } else {
    expect read(text) fails Mistake(mistake)
      and mistake == Mistake {
        line: 4,
        column: 9,
        message: "Fiji has already chosen {first.name}, and no two islands share a color",
      }
  }
}

test "a bracket anywhere else is a mistake" {
  (bracket, habit) = (each("[red]", "[", "]"), "(? /*) > b a")
  expect read("~ {bracket}") fails Mistake { line: 1, column: 3, .. }
  expect read("~\nA: ]") fails Mistake { line: 2, column: 4, .. }
  for at in 0..=habit.size {
    text = "{habit[..at]}{bracket}{habit[at..]}"
    expect read("~\nA: [blue]{text}") fails Mistake(mistake) and mistake.column == 10 + at
    if at > 0 {
      expect read("~\nA:{text}") fails Mistake(mistake) and mistake.column == 3 + at
    }
  }
}

test "a damaged file is read or refused, and never crashes" (position: u8, char: Char) {
  var chars = "~3_ / \\ ! .\nA: (? /2_ .) > c+ a%' !3 ?\nB:\nC: [red] ! >\n".char_list()
  chars[Int(position) % chars.size] = char
  _ = read(chars.map(each => "{each}").join("")) catch e {
    expect e.line >= 1 and e.column >= 1
    return
  }
}
