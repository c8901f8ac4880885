// Reads a whole file: the humpback's song, and below it the islands from west to east.
import unicode
import ./habit { Habit }
import ./notation { Cursor, Mistake }
import ./palette { NamedColor }
import ./song { Mark, Sound, humpback_name }

pub data Island { name: Text, color: NamedColor?, habit: Habit?, habit_as_written: Text }
pub data Chart { song: List<Sound>, islands: List<Island> }

// A mistake that has no place of its own in its line is pointed out at column 1.
fn mistake_in(line: Int, message: Str) -> Mistake { Mistake { line, column: 1, message } }

// A name is judged by this, though it's printed and drawn as it was written.
fn what_shows(name: Str) -> Text {
  var visible = ""
  for char in name.chars {
    if not unicode.is_default_ignorable(char) { visible.push_char(char) }
  }

  unicode.words(visible).join(" ")
}

// Names with the same key count as one name.
fn name_key(name: Str) -> Text { unicode.name_key(what_shows(name)) }

fn begins_with_mark(shown: Str) -> Bool {
  first = shown.char_list().first()
  Mark.all.any(mark => mark.symbol == first)
}

// XML has no way to write the last two, and a name goes into the score.
fn can_be_on_a_sign(char: Char) -> Bool {
  not char.is_unsafe_to_print() and Int(char) is not (0xfffe | 0xffff)
}

spec fn have_their_own_colors(islands: [Island]) -> Bool {
  every at, island in islands {
    every west in 0..at { island.color is none or island.color != islands[west].color }
  }
}

spec fn have_their_own_names(islands: [Island]) -> Bool {
  every at, island in islands {
    not what_shows(island.name).is_empty()
      and not begins_with_mark(what_shows(island.name))
      and name_key(island.name) != name_key(humpback_name)
      and every west in 0..at { name_key(island.name) != name_key(islands[west].name) }
  }
}

// The islands that have been read so far, and the keys of the names that are taken.
type Roster { islands: List<Island>, keys: Set<Text>, humpback_key: Text }
  claim have_their_own_colors(@islands) and have_their_own_names(@islands)
  claim every island in @islands { @keys.has(name_key(island.name)) }
  claim @humpback_key == name_key(humpback_name)

fn Roster.new() -> Roster {
  Roster { islands: [], keys: Set(), humpback_key: name_key(humpback_name) }
}

// Reads an island's line, given what's on each side of its colon. Every rule for such a line is
// here, in the order in which their mistakes are reported.
fn Roster.read_island(edit self, label: Str, after_colon: Str, line: Int) {
  name = unicode.trim(label)
  shown = what_shows(name)
  if shown.is_empty() { fail mistake_in(line, "an island needs a name") }

  // These are probably notes that have lost their line break, and they mustn't vanish into a name.
  if begins_with_mark(shown) {
    fail mistake_in(line, `a name can't begin with a mark: ~ / \ ! or .`)
  }

  if not name.char_list().all(can_be_on_a_sign) {
    fail mistake_in(line, "a name can't have a tab or a control character in it")
  }

  var cursor = Cursor(after_colon, line, first_column: label.char_count() + 2)
  color_column = cursor.upcoming_column()
  color = cursor.color()

  // There are few colors, so the islands are only searched a few times, however many there are.
  if color is some(named) and @islands.first_where(west => west.color == color) is some(chooser) {
    message = "{chooser.name} has already chosen {named.name}, and no two islands share a color"
    fail Mistake { line, column: color_column, message }
  }

  habit_as_written = unicode.words(cursor.rest()).join(" ")
  habit = cursor.habit()

  key = unicode.name_key(shown)  // This is name_key(name), without working out `shown` again.
  if key == @humpback_key {
    fail mistake_in(line, "the name {name} is taken by the whale")
  }

  if @keys.has(key) {
    fail mistake_in(line, "there's already an island named {name}")
  }

  @keys.add(key)
  @islands.push(Island { name, color, habit, habit_as_written })
}

// Whatever an editor shows as a new line has to end a comment, or the islands below would be lost.
fn with_plain_line_ends(text: Str) -> Text {
  var plain = text.replace("\r\n", "\n")
  for end in ["\r", "\u{b}", "\u{c}", "\u{85}", "\u{2028}", "\u{2029}"] {
    plain = plain.replace(end, "\n")
  }

  plain
}

pub fn read(text: Str) -> Chart {
  // No color is chosen twice, so every choice can be met.
  claim if succeeds { have_their_own_colors(result.islands) }

  // Every singer has a name of its own.
  claim if succeeds { have_their_own_names(result.islands) }

  var song = List<Sound>(), roster = Roster()
  for index, whole_line in with_plain_line_ends(text).lines() {
    line = index + 1
    (content, _) = whole_line.cut('#')
    if content.cut(':') is (label, some(after_colon)) {
      roster.read_island(label, after_colon, line)
    } else if roster.islands.is_empty() {
      var cursor = Cursor(content, line)
      song.append(cursor.sounds())
    } else if not unicode.trim(content).is_empty() {
      fail mistake_in(line, "expected an island, as in 'Tonga: / > / /'")
    }
  }

  if song.all(sound => sound.is_rest()) {
    fail mistake_in(1, "expected a song, such as '~3_ /5 ! !', above the islands")
  }

  Chart { song, islands: take roster.islands }
}
