// Reads the marks that songs are written in.
import ./song { Mark, Pitch, Sound, middle_pitch }

// Lines and columns count from 1, and a column counts characters.
pub data Mistake { line: Int, column: Int, message: Text }

// The part of one line that's still to be read. Spaces between marks mean nothing.
pub type Cursor { chars: List<Char>, line: Int, at: Size }

pub fn Cursor.new(text: Str, line: Int) -> Cursor {
  Cursor { chars: text.char_list(), line, at: 0 }
}

fn Cursor.peek(self) -> Char? { @chars.get(@at) }

// Skips any spaces, and returns the character after them without reading it.
fn Cursor.upcoming(edit self) -> Char? {
  while @peek() is some(char) and char.is_space() { @at += 1 }
  @peek()
}

fn Cursor.accept(edit self, char: Char) -> Bool {
  if @peek() != char { return false }
  @at += 1
  true
}

fn Cursor.mistake(self, message: Str) -> Mistake {
  Mistake { line: @line, column: @at + 1, message }
}

fn Cursor.expected(self, wanted: Str) -> Mistake {
  found = if @peek() is some(char) { "'{char}'" } else { "the end of the line" }
  @mistake("expected {wanted}, but found {found}")
}

fn Cursor.mark(edit self) -> Mark? {
  char = try @peek()
  mark = try Mark.all.first_where(each => each.symbol == char)
  @at += 1
  mark
}

// Reads the digit after a mark, if there is one.
fn Cursor.pitch(edit self, is_rest: Bool) -> Pitch? {
  char = try @peek()
  digit = try char.to_digit(10)
  if is_rest { fail @mistake("a rest has no pitch") }
  is_last_digit = not (@chars.get(@at + 1) is some(next) and next.is_digit())
  if is_last_digit and Pitch.of(digit) is some(pitch) {
    @at += 1
    return pitch
  }

  fail @mistake("a pitch is one digit, from 1 to 9")
}

fn Cursor.holds(edit self) -> Size {
  var holds = 0
  while @accept('_') { holds += 1 }
  holds
}

// Reads the rest of the line as part of a song.
pub fn Cursor.sounds(edit self) -> List<Sound> {
  var sounds = List<Sound>()
  while @upcoming() is not none {
    mark = @mark() else fail @expected(`one of the marks ~ / \ ! .`)
    pitch = @pitch(mark is :rest) else middle_pitch
    sounds.push(Sound(mark, pitch, 1 + @holds()))
  }

  sounds
}
