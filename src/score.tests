import ./chart
import ./looking { Frame, Point, Sign, signs }
import ./palette { NamedColor }
import ./songs { Chain, Phrase }

test "each note has a tube, in the color of whoever last changed it" {
  [whale, first, second, third] = signs(looking.draw("~3 / . !\nA: / > / \\\nB:\nC: ! > !9"))
    else panic("one sign for each singer")
  expect Set.of([whale.color, first.color, second.color, third.color]).size == 4
  expect second.tubes == first.tubes
  expect third.tubes.map(tube => tube.mark) == ["moan", "rise", "fall", "rest", "click"]
  expect third.tubes.map(tube => tube.color)
    == [whale.color, whale.color, first.color, whale.color, third.color]
}

fn expect_to_read_back(text: Str) {
  versions = songs.journey_of(text)
  expect looking.read_back(text) == versions.map(version => version.notes)
}

test "any score reads back as the notes that were sung" (
  opening: Phrase,
  ending: Phrase,
  chain: Chain,
) {
  expect_to_read_back(songs.file(opening, ending, chain))
}

test "the examples, a long song and a long chain read back from the score as they were sung" {
  expect_to_read_back(songs.pacific)
  expect_to_read_back(songs.phrases)
  expect_to_read_back(growing_and_shrinking(40))
  expect_to_read_back("/1 ~ !9" + songs.islands_with("(? ? > b a%", 40))
}

test "an island that chooses red is red wherever it stands, and its notes can still be traced" {
  var habits: List<Text> = List.filled(12, "(? ? > b a%")
  place = each(0..=11)
  habits[place] = "[red] ?) > a a+"
  text = "/1 ~ !9" + songs.islands(habits)
  all = signs(looking.draw(text))
  expect all.count(sign => sign.color == "#ff2b2b") == 1 and all[place + 1].color == "#ff2b2b"
  expect all[12].tubes.last()?.color == "#ff2b2b"
  expect_to_read_back(text)
}

test "a sign shows the habit without the color" {
  svg = looking.draw("~\nTonga: [red] ? ?) > a% b%\nSamoa: [blue]\nNiue [red]:[pink]! >")
  expect looking.labels(svg, "name") == ["Tonga", "Samoa", "Niue [red]"]
  expect looking.labels(svg, "habit") == ["? ?) > a% b%", "no habit", "! >"]
}

// Puts each singer's number in place of their color, everywhere below the masthead.
fn by_numbers(svg: Str) -> Text {
  (masthead, some(below)) = svg.cut_text(`id="version-0"`) else panic("the humpback always sings")
  var rows = "{below}"
  for singer, sign in signs(svg) { rows = rows.replace(sign.color, "singer {singer}") }
  masthead + rows
}

test "a chosen color is used just where the place's was, and nothing else in the score changes" (
  opening: Phrase,
  chain: Chain,
  wishes: [NamedColor?; 4],
) {
  text = songs.file_with_colors(opening, chain, wishes)
  svg = looking.draw(text)
  expect by_numbers(svg) == by_numbers(looking.draw(songs.file(opening, [], chain)))
  for west, island in chart.read(text).islands {
    if island.color is some(named) { expect signs(svg)[west + 1].color == named.color().hex() }
  }
}

test "a higher pitch is higher on the sign" {
  [low, high, rise] = signs(looking.draw("!1 !9 /5"))[0].tubes else panic("three notes")
  expect high.points[0].y < low.points[0].y
  expect rise.points.map(point => -point.y).is_sorted()
}

test "each sign has its own island's name and habit, and room for them" {
  svg = looking.draw("~\nTonga: / > / /\nSamoa:\nTe Pito o te Henua: ?) > a%")
  expect looking.labels(svg, "name") == ["Tonga", "Samoa", "Te Pito o te Henua"]
  expect looking.labels(svg, "habit") == ["/ > / /", "no habit", "?) > a%"]

  // At these sizes, a letter of a name averages 22 pixels, and one of a habit takes 12.
  frame = signs(svg)[3].frame else panic("an island has a frame")
  expect frame.bottom_right.x - frame.top_left.x > 18.0 * 22.0 + 7.0 * 12.0 + 2.0 * padding
}

test "in any font, any name and its habit are apart and on their sign" (
  name: Text,
  mishearing: songs.Mishearing,
) {
  island = Version { name, habit_as_written: mishearing.habit, notes: [] }
  svg = draw(songs.journey_of("~") + [island])
  frame = signs(svg)[1].frame else panic("an island has a frame")
  (name_start, name_width) = looking.label_places(svg, "name")[0]
  (habit_end, habit_width) = looking.label_places(svg, "habit")[0]
  expect name_start >= 20.0 and (name_width > 0.0 or name.is_empty()) and habit_width > 0.0
  expect name_start + name_width + 20.0 <= habit_end - habit_width
  expect habit_end + 20.0 <= frame.bottom_right.x - frame.top_left.x
}

test "signs of one size stand further right as the song moves east" {
  lefts = signs(looking.draw("~\nA:\nB:\nC:\nD:"))[1..].map(sign => sign.placement.x)
  expect every at in 1..4 { lefts[at] > lefts[at - 1] + 100.0 }
}

test "the first sign is in sight, even if the song grows very long" {
  svg = looking.draw("/3 !7" + songs.islands_with("? > a a%", 8))
  expect signs(svg)[1].placement.x < 1600.0
}

type Length = Int where 1 <= it <= 200

test "scrolling down shows the whole of each sign, or the start of one that's too wide" (
  lengths: [Length; 4],
) {
  text = "!" + songs.islands(lengths.map(beats => "! > !'{"_".repeat(beats - 1)}"))
  for sign in signs(looking.draw(text)) {
    frame = sign.frame else continue
    expect frame.bottom_right.x <= 1600.0 or frame.top_left.x <= 100.0
  }
}

test "a name can't break out of its sign" {
  svg = looking.draw("~\n<b>&\"é: ~ > ~'")
  expect svg.contains("&lt;b&gt;&amp;") and not svg.contains("<b>")
}

test "each puddle reflects the version that its island was taught" {
  all = signs(looking.draw("/\nA: / > / /\nB:\nC: / >\nD:"))
  expect all.size == 5 and Set.of(all.map(sign => sign.id)).size == 5
  expect all[0].puddle is none
  for island in 1..all.size {
    expect all[island].puddle?.reflects == "#{all[island - 1].id}"
  }
}

fn Frame.holds(self, point: Point, room: F64) -> Bool {
  @top_left.x + room <= point.x <= @bottom_right.x - room
    and @top_left.y + room <= point.y <= @bottom_right.y - room
}

// A ray from a point inside an outline crosses it an odd number of times.
fn is_inside(point: Point, outline: [Point]) -> Bool {
  var crossings = 0
  for at, from in outline {
    to = outline[(at + 1) % outline.size]
    if (from.y > point.y) != (to.y > point.y)
        and point.x < from.x + (to.x - from.x) * (point.y - from.y) / (to.y - from.y) {
      crossings += 1
    }
  }

  crossings % 2 == 1
}

fn Sign.points(self) -> List<Point> { @tubes.flat_map(tube => tube.points) }

// The song begins and ends at the edges of the voice. It grows, shrinks to a note, and dies out.
fn growing_and_shrinking(pairs: Int) -> Text {
  "{`\9 \1 `.repeat(pairs)}/9\nA: ? > a a%\nB:\nC: \\ >\nD: /1 >\nE: ? >\nF:"
}

test "tubes stay on their signs, and signs stay in the picture and clear of each other" {
  svg = looking.draw(growing_and_shrinking(each(0, 3, 40)))
  picture = looking.bounds(svg)
  var lowest = 0.0
  for singer, sign in signs(svg) {
    frame = if singer == 0 { picture } else { sign.frame else panic("an island has a frame") }
    tubes = sign.points().map(point => sign.placement.of(point))
    expect tubes.all(point => frame.holds(point, 15.0))
    expect picture.holds(frame.top_left, 0.0) and picture.holds(frame.bottom_right, 0.0)
    if sign.puddle is some(puddle) {
      expect frame.top_left.y > lowest
      expect puddle.shore.all(point => point.y > frame.bottom_right.y and picture.holds(point, 0.0))
    }

    for point in sign.puddle?.shore else tubes { lowest = max(lowest, point.y) }
  }
}

test "a sign shows its tubes upright, and its puddle shows them upside down and big enough to read" {
  for sign in signs(looking.draw(growing_and_shrinking(1))) {
    expect sign.placement.x_scale == 1.0 and sign.placement.y_scale == 1.0
    puddle = sign.puddle else continue
    expect puddle.placement.x == sign.placement.x and puddle.placement.x_scale == 1.0
    expect -1.0 <= puddle.placement.y_scale <= -0.5
  }
}

test "a reflection stays in its puddle, however long the song is" {
  all = signs(looking.draw(growing_and_shrinking(each(0, 3, 15, 100))))
  for island in 1..all.size {
    puddle = all[island].puddle else panic("an island has a puddle")
    for point in all[island - 1].points() {
      expect is_inside(puddle.placement.of(point), puddle.shore)
    }
  }
}

type TuneBeats = Int where 1 <= it <= 89_000

test "every island's shore clears the corners of a reflection" (beats: TuneBeats, island: u16) {
  width = F64(beats) * 24.0 + 2.0 * padding
  shore = looking.outline(street.shore(width, island))
  for x in [padding + 5.0, width - padding - 5.0] {
    for y in [-tubes.reach, tubes.reach] {
      expect is_inside(Point { x, y: puddle_depth / 2.0 + y * foreshortening }, shore)
    }
  }
}
