test "a file has a song, islands and comments" {
  chart = read(
    "\u{feff}# a: comment\r\n~3 /\r\n\r\n! # more\r\n Vavaʻu :  / \u{b}> / / # twice\r\nNiue:\r\n"
  )
  expect chart.song == [Sound(:moan, 3, 1), Sound(:rise, 5, 1), Sound(:click, 5, 1)]
  expect chart.islands.map(island => island.name) == ["Vavaʻu", "Niue"]
  expect chart.islands[0].habit_as_written == "/ > / /"
  expect chart.islands[1].habit is none
}

test "a comment ends at a carriage return" {
  expect read("~ /\r# east\rTonga: / > / /\r").islands.size == 1
}

table LineEnd         | text: Str {
  unix                | "\n"
  windows             | "\r\n"
  old_mac             | "\r"
  next_line           | "\u{85}"
  line_separator      | "\u{2028}"
  paragraph_separator | "\u{2029}"
}

test "a file reads the same however each of its lines ends" (ends: [LineEnd; 6]) {
  lines = ["# west", "~3 / # first", "!", "A: / > / / # twice", "B:", "C: ! >"]
  var text = ""
  for at, line in lines { text.add("{line}{ends[at].text}") }
  expect read(text) == read(lines.join("\n"))
  expect read("{text}D: x") fails Mistake { line: 7, column: 4, .. }
}

test "a mistake is placed by its line and column" {
  expect read("~\n~ x") fails Mistake { line: 2, column: 3, .. }
  expect read("~\nʻEua: / > x") fails Mistake { line: 2, column: 11, .. }
  expect read("~\nTonga:\n~ ~") fails Mistake { line: 3, .. }
}

test "a song has to make a sound" {
  expect read(each("", ". .", "Tonga: . > ~")) fails Mistake { line: 1, column: 1, .. }
}

test "an island's name is its own, and fit for a sign" {
  expect read("~\nTonga:\n{each("", "tonga", "a\u{1b}b", "a\u{ffff}")}:") fails Mistake {
    line: 3,
    ..,
  }
}

test "a damaged file is read or refused, and never crashes" (position: u8, char: Char) {
  var chars = "~3_ / \\ ! .\nA: (? /2_ .) > c+ a%' !3 ?\nB:\n".char_list()
  chars[Int(position) % chars.size] = char
  _ = read(chars.map(each => "{each}").join("")) catch e {
    expect e.line >= 1 and e.column >= 1
    return
  }
}
