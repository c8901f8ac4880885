// How different two colors look, in Oklab, where 0.02 can just be seen and black to white is 1.
fn seen_difference(one: Color, other: Color) -> F64 {
  (a, b) = (seen(one), seen(other))
  (a.0 - b.0).hypot(a.1 - b.1).hypot(a.2 - b.2)
}

fn seen(color: Color) -> (F64, F64, F64) {
  (css.parse(color.hex()) else panic("a browser can read it")).to_oklab()
}

fn least_seen_difference(count: Size) -> F64 {
  var least = 1.0
  all = place_colors(count)
  for at, color in all {
    for other in all[..at] { least = min(least, seen_difference(color, other)) }
  }

  least
}

test "to the eye, twenty singers are far apart, and no two of sixty are alike" {
  expect least_seen_difference(20) > 0.1
  expect least_seen_difference(60) > 0.05
}

fn channel_difference(a: Color, b: Color) -> Int {
  (Int(a.red) - b.red).abs() + (Int(a.green) - b.green).abs() + (Int(a.blue) - b.blue).abs()
}

test "twenty singers are all easy to tell apart" {
  twenty = place_colors(20)
  for at, color in twenty {
    expect twenty[..at].all(other => channel_difference(color, other) >= 60)
  }
}

test "the fourth island and the ninth aren't both green" {
  ten = place_colors(10)
  expect [ten[4], ten[9]].count(color => color.green > 200 and max(color.red, color.blue) < 110) < 2
}

test "each of sixty singers stands out from the night" {
  expect place_colors(60).all(color => seen(color).0 >= 0.5)
}

test "a longer chain keeps its earlier colors, and has no two spelled alike" {
  many = place_colors(3000)
  expect many[..30] == place_colors(30)
  expect Set.of(many.map(color => color.hex())).size == 3000
}

expect place_colors(2)[1].hex() == "#19e3ff"

test "the eight names have the colors of the first eight islands" {
  expect NamedColor.all.map(named => "{named.name} {named.color().hex()}") == [
    "cyan #19e3ff", "pink #ff3d9a", "yellow #ffd91f", "green #3dff62", "violet #b45cff",
    "orange #ff7a1a", "blue #3d6dff", "red #ff2b2b",
  ]
  expect place_colors(9)[1..] == NamedColor.all.map(named => named.color())
}

test "an island whose color is chosen by another trades with it" {
  [white, cyan, pink, yellow] = place_colors(4) else panic("four colors")
  expect worn([none, none, none, :cyan]) == [white, yellow, pink, cyan]
  expect worn([none, :yellow, none, none]) == [white, yellow, pink, cyan]
  expect worn([none, :pink, :yellow, none]) == [white, pink, yellow, cyan]
  expect worn([none, none, :cyan, :pink]) == [white, yellow, cyan, pink]
  expect worn([none, :pink, :cyan, none]) == [white, pink, cyan, yellow]
}

type Wishes = List<NamedColor?> where it.size <= 12

// The humpback has no choice, and each color goes to the first island that wishes for it.
fn choices_of(wishes: Wishes) -> List<NamedColor?> {
  var choices: List<NamedColor?> = [none]
  for wish in wishes {
    choices.push(if choices.has(wish) { none } else { wish })
  }

  choices
}

test "choices are worn, no color is shared, and nobody changes without need" (wishes: Wishes) {
  choices = choices_of(wishes)
  (by_place, wearing) = (place_colors(choices.size), worn(choices))
  taken = choices.filter_map(choice => choice?.color())
  expect Set.of(wearing).size == choices.size
  for singer, choice in choices {
    if choice is some(named) {
      expect wearing[singer] == named.color()
    } else if not taken.has(by_place[singer]) {
      expect wearing[singer] == by_place[singer]
    }
  }
}

test "one more island changes no earlier color but the one that it chooses" (wishes: Wishes) {
  choices = choices_of(wishes)
  last = choices.size - 1
  longer = worn(choices)
  for singer, color in worn(choices[..last]) {
    expect (longer[singer] != color) == (choices[last]?.color() == color)
  }
}
