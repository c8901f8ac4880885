// Songs and chains of islands for the tests to draw from.
import ./palette { NamedColor }
import ./song { Mark, Pitch, Sound }

pub table Mishearing | habit: Str {
  faithful           | ""
  doubles            | "/ > / /"
  inverts            | "? ?) > a% b%"
  swaps              | "? ? > b a'"
  rattles            | "~ > ! ."
  forgets            | "? >"
  hushes             | "(? > ."
  fills              | ". > ~2"
  reverses           | "(?*) > a<"
}

pub type Phrase = List<(Mark, Pitch, Bool)> where it.size <= 4
pub type Chain = List<Mishearing> where it.size <= 4

pub fn marks(phrase: Phrase) -> Text {
  phrase
    .map(((mark, pitch, is_held)) => Sound(mark, pitch, if is_held { 2 } else { 1 }).written())
    .join(" ")
}

// Returns a file whose song has at least one sound.
pub fn file(opening: Phrase, ending: Phrase, chain: Chain) -> Text {
  var text = "{marks(opening)} /4 {marks(ending)}"
  for number, mishearing in chain { text.add("\n{number}: {mishearing.habit}") }
  text
}

// Returns a file in which each island names the color that it wishes for, unless that's taken.
pub fn file_with_colors(opening: Phrase, chain: Chain, wishes: [NamedColor?; 4]) -> Text {
  var text = file(opening, [], [])
  for number, mishearing in chain {
    text.add("\n{number}: ")
    if wishes[number] is some(color) and not wishes[..number].has(color) {
      text.add("[{color.name}] ")
    }

    text.add(mishearing.habit)
  }

  text
}

pub const pacific: Str = embed "../examples/pacific.song"
pub const phrases: Str = embed "../examples/phrases.song"
