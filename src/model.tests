// The rules in README.md and NOTES.md, worked out slowly by trying every choice.
import ./marks { digit }
import ./song { Mark, Note, Pitch, Singer, Sound }

// A sung note, and the heard note that it was made from.
pub data Made { sound: Sound, source: Int, can_be_any: Bool }

// Every way for the sung notes to be heard ones, from `first` on and in order. Each sung note in
// turn tries the earliest heard note first, and being none of them last.
fn ways_to_keep(heard: [Note], first: Int, sung: [Made]) -> List<List<Int?>> {
  note = sung.first() else return [[]]
  var ways = List<List<Int?>>()
  for at in first..heard.size {
    if heard[at].sound == note.sound and (note.can_be_any or note.source == at) {
      for rest in ways_to_keep(heard, at + 1, sung[1..]) { ways.push([some(at)] + rest) }
    }
  }

  for rest in ways_to_keep(heard, first, sung[1..]) { ways.push([none] + rest) }
  ways
}

fn merit(way: [Int?], sung: [Made]) -> (Int, Int) {
  var as_made = 0
  for place, note in sung {
    if way[place] == note.source { as_made += 1 }
  }

  (way.count(origin => origin is not none), as_made)
}

pub fn colored(heard: [Note], sung: [Made], island: Singer) -> List<Note> {
  var notes = sung.map(made => Note { sound: made.sound, author: island })
  if sung.size == heard.size {
    for at, note in heard {
      if note.sound == sung[at].sound { notes[at] = note }
    }

    return notes
  }

  ways = ways_to_keep(heard, 0, sung)
  var best = 0
  for number, way in ways {
    if merit(way, sung) > merit(ways[best], sung) { best = number }
  }

  for place, origin in ways[best] {
    if origin is some(at) { notes[place] = heard[at] }
  }

  notes
}

// A note on the left of a habit. With no mark, it's `?`.
pub data Left { mark: Mark?, pitch: Pitch?, is_held: Bool, is_run: Bool }

// A note on the right: a letter, a mark or `?`, and then its pitch and twists.
pub data Right { symbol: Char, pitch: Pitch?, twists: Text }

pub data Rule { opens: Bool, left: List<Left>, closes: Bool, right: List<Right> }

fn Left.symbol(self) -> Char { @mark?.symbol else '?' }

fn only_if(is_wanted: Bool, text: Str) -> Str {
  if is_wanted { text } else { "" }
}

pub fn Rule.written(self) -> Text {
  left = @left.map(note => {
    "{note.symbol()}{digit(note.pitch)}{only_if(note.is_held, "_")}{only_if(note.is_run, "*")}"
  })

  right = @right.map(note => "{note.symbol}{digit(note.pitch)}{note.twists}")
  "{only_if(@opens, "(")}{left.join(" ")}{only_if(@closes, ")")} > {right.join(" ")}"
}

fn Left.hears(self, sound: Sound) -> Bool {
  (if @mark is none { sound.mark != :rest } else { @mark == sound.mark })
    and (@pitch else sound.pitch) == sound.pitch
    and (sound.beats > 1 or not @is_held)
}

// How many notes each place takes from the start of `notes`, trying the longest first.
fn lengths(left: [Left], closes: Bool, notes: [Note]) -> List<Int>? {
  if left.is_empty() {
    return if closes and notes.size > 0 and notes[0].sound.mark != :rest { none } else { [] }
  }

  for length in reverse 1..notes.size + 1 {
    if length > 1 and not left[0].is_run { continue }
    if not notes[..length].all(note => left[0].hears(note.sound)) { continue }
    if lengths(left[1..], closes, notes[length..]) is some(rest) { return [length] + rest }
  }

  none
}

// The place on the left that a note on the right names, if there is one.
fn Rule.named(self, place: Int) -> Int? {
  symbol = @right[place].symbol
  if symbol is 'a'..='z' { return Int(symbol) - Int('a') }
  alike = List.filled_by(@left.size, at => at).filter(at => @left[at].symbol() == symbol)
  last = try alike.last()
  alike.get(@right[..place].count(note => note.symbol == symbol)) else last
}

fn Rule.source(self, place: Int) -> Int { @named(place) else min(place, @left.size - 1) }

fn Right.mark(self) -> Mark? { Mark.all.filter(mark => mark.symbol == @symbol).first() }

pub fn Rule.sings_a_rest(self, place: Int) -> Bool {
  (@right[place].mark() else @left[@source(place)].mark) == :rest
}

fn Right.twisted(self, heard: Sound) -> Sound {
  var mark = @mark() else heard.mark, pitch: Int = @pitch else heard.pitch, beats = heard.beats
  for twist in @twists.chars {
    if twist == '+' and pitch < 9 { pitch += 1 }
    if twist == '-' and pitch > 1 { pitch -= 1 }
    if twist == '_' { beats += 1 }
    if twist == '\'' { beats = 1 }
    if twist == '%' {
      pitch = 10 - pitch
      mark = if mark == :rise { :fall } else if mark == :fall { :rise } else { mark }
    }
  }

  Sound(mark, pitch, beats)
}

fn Rule.answer(self, heard: [Note], taken: [Int]) -> List<Made> {
  var sung = List<Made>()
  for place, note in @right {
    from = @source(place)
    is_run = @named(place) is not none and @left[from].is_run
    var sources = List.filled_by(taken[from], offset => taken[..from].sum() + offset)
    if not is_run { sources = [sources[sources.size - 1]] }
    for twist in note.twists.chars {
      if twist == '<' { sources.reverse() }
    }

    is_bare = note.twists.replace("<", "").is_empty()
    can_be_any = not is_run and note.mark() is not none and (is_bare or note.pitch is not none)
    for source in sources {
      sung.push(Made { sound: note.twisted(heard[source].sound), source, can_be_any })
    }
  }

  sung
}

pub fn Rule.mishear(self, taught: [Note], island: Singer) -> List<Note> {
  var notes = List<Note>(), at = 0
  while at < taught.size {
    can_open = not @opens or at == 0 or taught[at - 1].sound.mark == :rest
    if can_open and lengths(@left, @closes, taught[at..]) is some(taken) {
      heard = taught[at..at + taken.sum()]
      notes.append(colored(heard, @answer(heard, taken), island))
      at += heard.size
    } else {
      notes.push(taught[at])
      at += 1
    }
  }

  notes
}
