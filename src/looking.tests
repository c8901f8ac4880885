// Helpers that look at a finished SVG file.
import html
import ./chart
import ./journey
import ./score

pub data Point { x: F64, y: F64 }

// The points of a click are the centers of its diamonds.
pub data Tube { mark: Text, color: Text, points: List<Point> }
pub data Sign { color: Text, id: Text, reflection: Text?, tubes: List<Tube> }

pub fn draw(text: Str) -> Text { score.draw(journey.travel(chart.read(text))) }

fn attribute(tag: html.Tag, name: Str) -> Text { tag.get(name) else panic("no {name} attribute") }
fn number(text: Str) -> F64 { text.to_float() else panic("{text} isn't a number") }

fn points(path: Str) -> List<Point> {
  path.replace("L", "M").split('M').filter(step => not step.is_empty()).map(step => {
    (x, some(y)) = step.cut('m').0.cut(' ') else panic("a point has two numbers")
    Point { x: number(x), y: number(y) }
  })
}

pub fn signs(svg: Str) -> List<Sign> {
  var found = List<Sign>(), color = "", reflection: Text? = none
  for token in html.tokens(svg) {
    :start(tag) = token else continue
    class = tag.get("class") else continue
    match class {
      "reflection" => reflection = attribute(tag, "href")
      "whale" | "name" => color = attribute(tag, "stroke")
      "tubes" => found.push(Sign {
        color,
        id: attribute(tag, "id"),
        reflection: reflection.take(),
        tubes: [],
      })
      "moan" | "rise" | "fall" | "click" | "rest" => found[found.size - 1].tubes.push(Tube {
        mark: class,
        color: attribute(tag, "stroke"),
        points: points(attribute(tag, "d")),
      })
      else => {}
    }
  }

  found
}
