// Reads a whole file: the humpback's song, and below it the islands from west to east.
import unicode
import ./habit { Habit }
import ./notation { Cursor, Mistake }
import ./palette { NamedColor }
import ./song { Mark, Sound, humpback_name }

pub data Island { name: Text, color: NamedColor?, habit: Habit?, habit_as_written: Text }
pub data Chart { song: List<Sound>, islands: List<Island> }

// XML has no way to write the last two, and a name goes into the score.
fn can_be_on_a_sign(char: Char) -> Bool {
  not char.is_unsafe_to_print() and Int(char) is not (0xfffe | 0xffff)
}

// A name is judged by this, though it's printed and drawn as it was written.
fn what_shows(name: Str) -> Text {
  var visible = ""
  for char in name.chars {
    if not unicode.is_default_ignorable(char) { visible.push_char(char) }
  }

  unicode.words(visible).join(" ")
}

// Names with the same key count as one name.
fn name_key(name: Str) -> Text { unicode.name_key(what_shows(name)) }

fn begins_with_mark(name: Str) -> Bool {
  first = what_shows(name).char_list().first()
  Mark.all.any(mark => mark.symbol == first)
}

fn read_island(label: Str, habit_text: Str, line: Int, choosers: Map<NamedColor, Text>) -> Island {
  claim if succeeds and result.color is some(color) { not choosers.has(color) }
  claim if succeeds {
    not what_shows(result.name).is_empty() and not begins_with_mark(result.name)
  }

  name = unicode.trim(label)
  if what_shows(name).is_empty() {
    fail Mistake { line, column: 1, message: "an island needs a name" }
  }

  // These are probably notes that have lost their line break, and they mustn't vanish into a name.
  if begins_with_mark(name) {
    fail Mistake { line, column: 1, message: `a name can't begin with a mark: ~ / \ ! or .` }
  }

  if not name.char_list().all(can_be_on_a_sign) {
    fail Mistake {
      line,
      column: 1,
      message: "a name can't have a tab or a control character in it",
    }
  }

  var cursor = Cursor(habit_text, line, first_column: label.char_count() + 2)
  color = cursor.color(choosers)
  habit_as_written = unicode.words(cursor.rest()).join(" ")
  Island { name, color, habit: cursor.habit(), habit_as_written }
}

// Whatever an editor shows as a new line has to end a comment, or the islands below would be lost.
fn with_plain_line_ends(text: Str) -> Text {
  var plain = text.replace("\r\n", "\n")
  for end in ["\r", "\u{b}", "\u{c}", "\u{85}", "\u{2028}", "\u{2029}"] {
    plain = plain.replace(end, "\n")
  }

  plain
}

pub fn read(text: Str) -> Chart {
  // No color is chosen twice, so every choice can be met.
  claim if succeeds {
    every at, island in result.islands {
      every west in 0..at {
        island.color is none or island.color != result.islands[west].color
      }
    }
  }

  // Every singer has a name of its own.
  claim if succeeds {
    every at, island in result.islands {
      not what_shows(island.name).is_empty()
        and not begins_with_mark(island.name)
        and name_key(island.name) != name_key(humpback_name)
        and every west in 0..at { name_key(island.name) != name_key(result.islands[west].name) }
    }
  }

  var song = List<Sound>(), islands = List<Island>(), names = Set<Text>()
  var choosers = Map<NamedColor, Text>()
  for index, whole_line in with_plain_line_ends(text).lines() {
    invariant every earlier in islands {
      if earlier.color is some(color) { choosers.has(color) }
    }

    invariant every earlier in islands { names.has(name_key(earlier.name)) }

    line = index + 1
    (content, _) = whole_line.cut('#')
    (label, after_colon) = content.cut(':')
    if after_colon is some(habit_text) {
      island = read_island(label, habit_text, line, choosers)
      key = name_key(island.name)
      if key == name_key(humpback_name) {
        fail Mistake { line, column: 1, message: "the name {island.name} is taken by the whale" }
      }

      if names.has(key) {
        fail Mistake { line, column: 1, message: "there's already an island named {island.name}" }
      }

      names.add(key)
      if island.color is some(color) { choosers[color] = island.name }
      islands.push(island)
    } else if islands.is_empty() {
      var cursor = Cursor(content, line)
      song.append(cursor.sounds())
    } else if not unicode.trim(content).is_empty() {
      fail Mistake { line, column: 1, message: "expected an island, as in 'Tonga: / > / /'" }
    }
  }

  if song.all(sound => sound.is_rest()) {
    fail Mistake {
      line: 1,
      column: 1,
      message: "expected a song, such as '~3_ /5 ! !', above the islands",
    }
  }

  Chart { song, islands }
}
