// Songs and chains of islands for the tests to draw from, and helpers that write them out.
import ./chart
import ./journey { Version }
import ./marks { written }
import ./palette { NamedColor }
import ./song { Mark, Pitch, Sound }

pub table Mishearing | habit: Str {
  faithful           | ""
  doubles            | "/ > / /"
  inverts            | "? ?) > a% b%"
  swaps              | "? ? > b a'"
  rattles            | "~ > ! ."
  forgets            | "? >"
  hushes             | "(? > ."
  fills              | ". > ~2"
  reverses           | "(?*) > a<"
}

pub type Phrase = List<(Mark, Pitch, Bool)> where it.size <= 4
pub type Chain = List<Mishearing> where it.size <= 4

pub fn tune(phrase: Phrase) -> Text {
  written(phrase.map(((mark, pitch, is_held)) => Sound(mark, pitch, if is_held { 2 } else { 1 })))
}

// Returns an island for each habit, numbered from 1, to put after a song. Each starts a new line.
pub fn islands(habits: [Text]) -> Text {
  List.filled_by(habits.size, at => "\n{at + 1}: {habits[at]}").join("")
}

pub fn islands_with(habit: Str, count: Size) -> Text { islands(List.filled(count, "{habit}")) }

// Returns a file whose song has at least one sound.
pub fn file(opening: Phrase, ending: Phrase, chain: Chain) -> Text {
  "{tune(opening)} /4 {tune(ending)}" + islands(chain.map(mishearing => "{mishearing.habit}"))
}

// Returns a file in which each island names the color that it wishes for, unless that's taken.
pub fn file_with_colors(opening: Phrase, chain: Chain, wishes: [NamedColor?; 4]) -> Text {
  var habits = List<Text>()
  for at, mishearing in chain {
    if wishes[at] is some(color) and not wishes[..at].has(color) {
      habits.push("[{color.name}] {mishearing.habit}")
    } else {
      habits.push(mishearing.habit)
    }
  }

  file(opening, [], []) + islands(habits)
}

pub const pacific: Str = embed "../examples/pacific.song"
pub const phrases: Str = embed "../examples/phrases.song"

// Returns the journey of the song in a file.
pub fn journey_of(text: Str) -> List<Version> { journey.travel(chart.read(text)) }
