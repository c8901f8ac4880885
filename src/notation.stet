// Reads the marks that songs and habits are written in.
import ./habit { Echo, Filter, Habit, Twist }
import ./palette { NamedColor }
import ./song { Mark, Pitch, Sound, middle_pitch }

// Lines and columns count from 1, and a column counts characters.
pub data Mistake { line: Int, column: Int, message: Text }

// The part of one line that's still to be read. Spaces between marks mean nothing.
pub type Cursor { chars: List<Char>, line: Int, first_column: Int, at: Size }

pub fn Cursor.new(text: Str, line: Int, first_column: Int = 1) -> Cursor {
  Cursor { chars: text.char_list(), line, first_column, at: 0 }
}

fn Cursor.peek(self) -> Char? { @chars.get(@at) }

pub fn Cursor.rest(self) -> Text {
  var text = ""
  for char in @chars[@at..] { text.push_char(char) }
  text
}

// Skips any spaces, and returns the character after them without reading it.
fn Cursor.upcoming(edit self) -> Char? {
  while @peek() is some(char) and char.is_space() { @at += 1 }
  @peek()
}

// Skips any spaces, and returns the column of what comes after them.
pub fn Cursor.upcoming_column(edit self) -> Int {
  _ = @upcoming()
  @first_column + @at
}

fn Cursor.accept(edit self, char: Char) -> Bool {
  if @peek() != char { return false }
  @at += 1
  true
}

fn Cursor.mistake(self, message: Str) -> Mistake {
  Mistake { line: @line, column: @first_column + @at, message }
}

fn Cursor.expected(self, wanted: Str) -> Mistake {
  found = if @peek() is some(char) { "'{char}'" } else { "the end of the line" }
  @mistake("expected {wanted}, but found {found}")
}

fn Cursor.mark(edit self) -> Mark? {
  char = try @peek()
  mark = try Mark.all.first_where(each => each.symbol == char)
  @at += 1
  mark
}

// Reads the digit after a mark, if there is one.
fn Cursor.pitch(edit self, is_rest: Bool) -> Pitch? {
  char = try @peek()
  digit = try char.to_digit(10)
  if is_rest { fail @mistake("a rest has no pitch") }
  is_last_digit = not (@chars.get(@at + 1) is some(next) and next.is_digit())
  if is_last_digit and Pitch.of(digit) is some(pitch) {
    @at += 1
    return pitch
  }

  fail @mistake("a pitch is one digit, from 1 to 9")
}

fn Cursor.holds(edit self) -> Size {
  var holds = 0
  while @accept('_') { holds += 1 }
  holds
}

// Reads the rest of the line as part of a song.
pub fn Cursor.sounds(edit self) -> List<Sound> {
  var sounds = List<Sound>()
  while @upcoming() is not none {
    mark = @mark() else fail @expected(`one of the marks ~ / \ ! .`)
    pitch = @pitch(mark is :rest) else middle_pitch
    sounds.push(Sound(mark, pitch, 1 + @holds()))
  }

  sounds
}

fn Cursor.filters(edit self) -> List<Filter> {
  var filters = List<Filter>()
  while filters.is_empty() or @upcoming() is not (none | some(')' | '>')) {
    _ = @upcoming()
    mark = @mark()
    if mark is none and not @accept('?') { fail @expected(`a note to listen for: ~ / \ ! . or ?`) }
    pitch = @pitch(mark == :rest)
    min_beats = 1 + @holds()
    filters.push(Filter { mark, pitch, min_beats, is_run: @accept('*') })
  }

  filters
}

fn Cursor.twists(edit self) -> List<Twist> {
  var twists = List<Twist>()
  while Twist.all.first_where(each => @peek() == each.symbol) is some(twist) {
    twists.push(twist)
    @at += 1
  }

  twists
}

// Returns the heard note that a mark on the right of `>` stands for, where none stands for `?`. The
// second `/` on the right is the second `/` on the left, and so on until those run out and the last
// one repeats. A mark that isn't on the left reshapes the note in its own place, or else the last.
fn source_of(mark: Mark?, earlier_uses: Size, place: Size, filters: [Filter]) -> Size {
  require filters.size > 0
  claim result < filters.size

  var source = min(place, filters.size - 1), seen = 0
  for at, filter in filters {
    if filter.mark == mark and seen <= earlier_uses {
      source = at
      seen += 1
    }
  }

  source
}

fn Cursor.echoes(edit self, filters: [Filter]) -> List<Echo> {
  var echoes = List<Echo>(), uses = Map<Char, Int>()
  while @upcoming() is some(symbol) {
    mark = @mark()
    var source = 0, is_on_the_left = true
    if mark is not none or @accept('?') {
      source = source_of(mark, uses.get(symbol) else 0, echoes.size, filters)
      is_on_the_left = filters[source].mark == mark
      uses.increment(symbol)
    } else if symbol is 'a'..='z' {
      source = Int(symbol) - Int('a')
      if source >= filters.size {
        var heard = filters.size.with_noun("note", "notes")
        if filters.any(filter => filter.is_run) { heard.add(", counting a run as one") }
        fail @mistake("'{symbol}' is heard note {source + 1}, but this habit listens for {heard}")
      }

      @at += 1
    } else {
      fail @expected(`a note to sing: ~ / \ ! . ? or a letter`)
    }

    pitch = @pitch((mark else filters[source].mark) == :rest)
    is_run = is_on_the_left and filters[source].is_run
    echoes.push(Echo { source, is_run, mark, pitch, twists: @twists() })
  }

  echoes
}

// Reads a color's name in brackets, if a `[` comes next.
pub fn Cursor.color(edit self) -> NamedColor? {
  if @upcoming() != '[' { return none }
  (inside, after) = @rest()[1..].cut(']')
  if after is not none and NamedColor.from_name(inside) is some(color) {
    @at += inside.char_count() + 2
    return color
  }

  names = NamedColor.all.map(color => "[{color.name}]").join(" ")
  fail @mistake("expected one of the colors {names}")
}

// Reads the rest of the line as a habit, or returns none if it's blank.
pub fn Cursor.habit(edit self) -> Habit? {
  if @upcoming() is none { return none }
  must_open_phrase = @accept('(')
  filters = @filters()
  must_close_phrase = @accept(')')
  _ = @upcoming()
  if not @accept('>') {
    fail @expected("'>', and then what the island sings instead")
  }

  // allow(slow-guard): it runs once for each habit in the file.
  Habit { filters, must_open_phrase, must_close_phrase, echoes: @echoes(filters) }
}
