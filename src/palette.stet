// Gives each singer a color of their own.
import colors as css
import random

pub data Color { red: u8, green: u8, blue: u8 }

pub fn Color.hex(self) -> Text { "#{Int(@red).hex(2)}{Int(@green).hex(2)}{Int(@blue).hex(2)}" }

pub proof fn different_colors_are_spelled_differently(a: Color, b: Color) {
  require a != b
  claim a.hex() != b.hex()
}

fn from_rgb(rgb: Int) -> Color {
  Color { red: u8(rgb >> 16), green: u8.wrap(rgb >> 8), blue: u8.wrap(rgb) }
}

const ice_white = 0xdfe9ff  // the humpback's

// The gases that are easiest to tell apart. An island can choose one by name, and otherwise the
// first eight islands get them in this order.
pub table NamedColor | rgb: Int {
  cyan               | 0x19e3ff
  pink               | 0xff3d9a
  yellow             | 0xffd91f
  green              | 0x3dff62
  violet             | 0xb45cff
  orange             | 0xff7a1a
  blue               | 0x3d6dff
  red                | 0xff2b2b
}

pub fn NamedColor.color(self) -> Color { from_rgb(@rgb) }

// There's no room for more than about this many to look different, so a new color is only compared
// with the latest that many.
const neighbors = 64

// How many random colors are tried for a place. While there's room, a long search finds a gap among
// the neighbors. After that it would gain little, and would make a chain of thousands slow. Neither
// number is exact, but changing these or any_neon's would recolor scores that people already have.
const candidates_while_there_is_room = 1000
const candidates_once_crowded = 12

const dimmest = 0.5  // The deepest blues stand out from the other colors, but not from the night.

// One channel is nearly full, which makes the color bright, and one is at most about half, which
// keeps it far from white. The other, and their order, give the hue. That allows more than a
// million colors, and a WAV has room for far fewer islands.
fn any_neon(edit rng: random.Rng) -> Color {
  var channels = [rng.between(216, 255), rng.between(0, 255), rng.between(0, 130)]
  rng.shuffle(edit channels)
  Color { red: u8(channels[0]), green: u8(channels[1]), blue: u8(channels[2]) }
}

// Where a color lies in Oklab, in which equal distances look about equally different.
data Look { lightness: F64, redness: F64, yellowness: F64 }

fn Color.look(self) -> Look {
  (lightness, redness, yellowness) = css.rgb(@red, @green, @blue).to_oklab()
  Look { lightness, redness, yellowness }
}

fn squared_distance(a: Look, b: Look) -> F64 {
  (a.lightness - b.lightness).powi(2)
    + (a.redness - b.redness).powi(2)
    + (a.yellowness - b.yellowness).powi(2)
}

// Suggests a color for the next place, which stands out from the latest that were handed out.
fn suggest(handed_out: [Color], edit rng: random.Rng) -> Color {
  if handed_out.is_empty() { return from_rgb(ice_white) }
  if NamedColor.all.get(handed_out.size - 1) is some(named) { return named.color() }

  latest = handed_out.last_items(neighbors).map(color => color.look())
  is_crowded = handed_out.size > neighbors
  candidates = if is_crowded { candidates_once_crowded } else { candidates_while_there_is_room }
  var best = any_neon(edit rng), widest_gap = 0.0
  for _ in 0..candidates {
    color = any_neon(edit rng)
    look = color.look()
    if look.lightness < dimmest { continue }
    var gap = F64.infinity()
    for other in latest { gap = min(gap, squared_distance(look, other)) }
    if gap > widest_gap {
      best = color
      widest_gap = gap
    }
  }

  best
}

// Returns the color of each place in a chain, before any island has chosen. `worn` gives those that
// are drawn. Adding places to the end never changes the colors of those before.
pub fn place_colors(count: Size) -> List<Color> {
  claim result.size == count
  claim every a in 0..result.size {
    every b in 0..a { result[a] != result[b] }
  }

  var handed_out = List<Color>(), used = Set<Color>(), rng = random.new(52)
  while handed_out.size < count {
    invariant every taken in handed_out { used.has(taken) }

    color = suggest(handed_out, edit rng)
    if not used.has(color) {
      used.add(color)
      handed_out.push(color)
    }
  }

  handed_out
}

// Returns what each singer wears, given what each chose. One that's wearing a color that another
// chooses trades with it, so that every note can still be traced and nobody else has to change.
pub fn worn(choices: [NamedColor?]) -> List<Color> {
  claim result.size == choices.size
  claim every a in 0..result.size {
    every b in 0..a { result[a] != result[b] }
  }

  // Whoever is alone in choosing a color wears it.
  claim every singer, choice in choices {
    if choice is some(named)
        and every other, rival in choices { other == singer or rival != choice } {
      result[singer] == named.color()
    }
  }

  // Anyone else has the color of their place, unless that was chosen.
  claim every singer, by_place in place_colors(choices.size) {
    if choices[singer] is none and every choice in choices { choice?.color() != by_place } {
      result[singer] == by_place
    }
  }

  var wearing = place_colors(choices.size)
  for singer, choice in choices {
    named = choice else continue
    if wearing.find(named.color()) is some(other) { wearing[other] = wearing[singer] }
    wearing[singer] = named.color()
  }

  wearing
}
