// The wet street that the signs stand in. Its streaks are random, and the same on every run.
import markup
import math { tau }
import random

pub const puddle_depth = 160.0

fn between(edit rng: random.Rng, low: F64, high: F64) -> F64 {
  (low + (high - low) * rng.float()).round_to(1)
}

// Returns thin slivers of sheen and shadow, scattered over a stretch of road.
pub fn streaks(width: F64, height: F64, seed: Int) -> List<Html> {
  var rng = random.new(seed), slivers = List<Html>()
  for _ in 0..170 {
    x = between(edit rng, 0.0, width)
    y = between(edit rng, 0.0, height)
    length = between(edit rng, 0.02 * width, 0.14 * width)
    thickness = between(edit rng, 0.5, 3.2)
    shade = if rng.chance(0.45) { "#000" } else { "#28344f" }
    opacity = between(edit rng, 0.2, 0.7)
    slivers.push(
      "<ellipse cx='{x}' cy='{y}' rx='{length}' ry='{thickness}' fill='{shade}' opacity='{opacity}'/>"
    )
  }

  slivers
}

// Returns the path of a ragged pool that's a little wider than `width`, with its top near y = 0.
pub fn shore(width: F64, seed: Int) -> Text {
  var rng = random.new(seed), corners = List<(F64, F64)>()
  raggedness = min(0.05 * width, 28.0)
  radius = width / 2.0 + 20.0

  // A long pool has blunter ends, or it would taper away from the first and last notes in it.
  taper = min(0.45, 100.0 / radius)
  for corner in 0..36 {
    angle = tau * F64(corner) / 36.0
    (across, down) = (angle.cos(), angle.sin())
    x = width / 2.0 + radius * across.abs().pow(taper).copysign(across)
    y = puddle_depth / 2.0 * (1.0 + down.abs().pow(0.8).copysign(down))
    corners.push((x + between(edit rng, -raggedness, raggedness), y + between(edit rng, -5.0, 5.0)))
  }

  // The curve runs through the middle of each side, which rounds the corners off.
  var path = ""
  for at in 0..=corners.size {
    (x, y) = corners[at % corners.size]
    (next_x, next_y) = corners[(at + 1) % corners.size]
    middle = "{((x + next_x) / 2.0).to_fixed(1)} {((y + next_y) / 2.0).to_fixed(1)}"
    path.add(if at == 0 { "M{middle}" } else { "Q{x.to_fixed(1)} {y.to_fixed(1)} {middle}" })
  }

  path
}
