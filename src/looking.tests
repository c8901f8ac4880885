// Helpers that look at a finished SVG file.
import html
import ./chart
import ./score
import ./song { Mark, Note, Sound }
import ./songs

pub data Point { x: F64, y: F64 }

// The points of a click are the centers of its diamonds.
pub data Tube { mark: Text, color: Text, points: List<Point> }

// Where something's own coordinates land in the picture.
pub data Placement { x: F64 = 0.0, y: F64 = 0.0, x_scale: F64 = 1.0, y_scale: F64 = 1.0 }

pub fn Placement.of(self, point: Point) -> Point {
  Point { x: @x + @x_scale * point.x, y: @y + @y_scale * point.y }
}

// Frames and shores are in the picture's coordinates.
pub data Frame { top_left: Point, bottom_right: Point }
pub data Puddle { shore: List<Point>, reflects: Text, placement: Placement }

// The humpback's has no frame and no puddle.
pub data Sign {
  color: Text,
  id: Text,
  frame: Frame?,
  puddle: Puddle?,
  placement: Placement,
  tubes: List<Tube>,
}

pub fn draw(text: Str) -> Text { score.draw(songs.journey_of(text)) }

fn attribute(tag: html.Tag, name: Str) -> Text { tag.get(name) else panic("no {name} attribute") }
fn number(text: Str) -> F64 { text.to_float() else panic("{text} isn't a number") }

fn points(path: Str) -> List<Point> {
  path.replace("L", "M").split('M').filter(step => not step.is_empty()).map(step => {
    (x, some(y)) = step.cut('m').0.cut(' ') else panic("a point has two numbers")
    Point { x: number(x), y: number(y) }
  })
}

fn numbers(text: Str) -> List<F64> { text.words().map(word => number(word)) }

fn Placement.transformed(self, transform: Str) -> Placement {
  var placement = self
  for step in transform.split(')').filter(step => not step.is_empty()) {
    (name, some(arguments)) = step.trim().cut('(') else panic("a transform has arguments")
    [x, y] = numbers(arguments) else panic("a transform has two numbers")
    match name {
      "translate" => {
        origin = placement.of(Point { x, y })
        placement = Placement { ..placement, x: origin.x, y: origin.y }
      }
      "scale" =>
        (placement.x_scale, placement.y_scale) = (placement.x_scale * x, placement.y_scale * y)
      else => panic("{name} isn't known to these tests")
    }
  }

  placement
}

fn frame_of(tag: html.Tag, placement: Placement) -> Frame {
  (x, y) = (number(tag.get("x") else "0"), number(tag.get("y") else "0"))
  (width, height) = (number(attribute(tag, "width")), number(attribute(tag, "height")))
  Frame {
    top_left: placement.of(Point { x, y }),
    bottom_right: placement.of(Point { x: x + width, y: y + height }),
  }
}

// Returns points along a path of quadratic curves.
pub fn outline(path: Str) -> List<Point> {
  var along = List<Point>(), from = Point { x: 0.0, y: 0.0 }
  for step in path.trim_prefix("M").split('Q') {
    match numbers(step) {
      [x, y] => from = Point { x, y }
      [corner_x, corner_y, x, y] => {
        for eighth in 0..8 {
          (done, left) = (F64(eighth) / 8.0, 1.0 - F64(eighth) / 8.0)
          along.push(Point {
            x: left * left * from.x + 2.0 * left * done * corner_x + done * done * x,
            y: left * left * from.y + 2.0 * left * done * corner_y + done * done * y,
          })
        }

        from = Point { x, y }
      }
      else => panic("a curve has a corner and an end")
    }
  }

  along
}

pub fn bounds(svg: Str) -> Frame {
  :start(tag) = html.tokens(svg)[0] else panic("the file begins with its svg tag")
  [x, y, width, height] = numbers(attribute(tag, "viewBox")) else panic("a box has four numbers")
  Frame { top_left: Point { x, y }, bottom_right: Point { x: x + width, y: y + height } }
}

pub fn signs(svg: Str) -> List<Sign> {
  var found = List<Sign>(), groups: List<Placement> = [Placement {}]
  var color = "", shore = List<Point>(), frame: Frame? = none, puddle: Puddle? = none
  for token in html.tokens(svg) {
    if token is :end("g") { _ = groups.pop() }
    :start(tag) = token else continue
    placement = groups[groups.size - 1].transformed(tag.get("transform") else "")
    if tag.name == "g" { groups.push(placement) }
    class = tag.get("class") else continue
    match class {
      "shore" => shore = outline(attribute(tag, "d")).map(point => placement.of(point))
      "reflection" => puddle = Puddle { shore, reflects: attribute(tag, "href"), placement }
      "frame" => (frame, color) = (frame_of(tag, placement), attribute(tag, "stroke"))
      "whale" => color = attribute(tag, "stroke")
      "name" => expect attribute(tag, "stroke") == color
      "core" => expect found.last()?.tubes.last()?.points == points(attribute(tag, "d"))
      "tubes" => found.push(Sign {
        color,
        id: attribute(tag, "id"),
        frame: frame.take(),
        puddle: puddle.take(),
        placement,
        tubes: [],
      })
      "moan" | "rise" | "fall" | "click" | "rest" => found[found.size - 1].tubes.push(Tube {
        mark: class,
        color: attribute(tag, "stroke"),
        points: points(attribute(tag, "d")),
      })
      else => {}
    }
  }

  found
}

// How many semitones above the middle each step is, from two below pitch 1 to two above pitch 9.
const steps = [-14, -12, -10, -7, -5, -2, 0, 2, 5, 7, 10, 12, 14]

fn Point.step(self) -> Int {
  -1 + (steps.find_where(semitones => @y == -6.0 * F64(semitones)) else panic("it's off the scale"))
}

// Returns the sound that the tube stands for, which has to begin on `first_beat`.
fn Tube.sound(self, first_beat: Int, beat_width: F64) -> Sound {
  (first, last) = (@points[0], @points[@points.size - 1])
  expect (first.x / beat_width).floor() == F64(first_beat)
  end_beat = (last.x / beat_width).ceil().to_int() else panic("x is a number")
  mark = Mark.from_name(@mark) else panic("a tube's class is its mark")
  expect last.step() - first.step() == match mark {
    :rise => 4
    :fall => -4
    :moan | :click | :rest => 0
  }

  if mark is :click { expect @points.size == end_beat - first_beat }
  Sound(mark, (first.step() + last.step()) / 2, end_beat - first_beat)
}

// Draws a song's score, and reads each version back from its tubes' shapes and colors.
pub fn read_back(text: Str) -> List<List<Note>> {
  all = signs(draw(text))

  // The first tube is centered on its beats, which gives the scale of the picture.
  opening = all[0].tubes[0].points
  beat_width = (opening[0].x + opening[opening.size - 1].x) / F64(chart.read(text).song[0].beats)
  all.map(sign => {
    var notes = List<Note>(), beat = 0
    for tube in sign.tubes {
      sound = tube.sound(beat, beat_width)
      author = all.find_where(other => other.color == tube.color) else panic("it's nobody's color")
      notes.push(Note { sound, author })
      beat += sound.beats
    }

    notes
  })
}

// Returns what's written in each text element of this class.
pub fn labels(svg: Str, class: Str) -> List<Text> {
  var found = List<Text>(), is_inside = false
  for token in html.tokens(svg) {
    match token {
      :start(tag) => {
        is_inside = tag.get("class") == class
        if is_inside { found.push("") }
      }
      :text(text) => if is_inside { found[found.size - 1].add(text) }
      :end(_) | :comment(_) => is_inside = false
    }
  }

  found
}

// Returns where each text element of this class is anchored, and the width that it's held to in
// any font.
pub fn label_places(svg: Str, class: Str) -> List<(F64, F64)> {
  var found = List<(F64, F64)>()
  for token in html.tokens(svg) {
    if token is :start(tag) and tag.get("class") == class {
      found.push((number(attribute(tag, "x")), number(attribute(tag, "textlength"))))
    }
  }

  found
}
