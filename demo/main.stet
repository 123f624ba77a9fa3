// Draws a picture, spoils it with noise and holes, and cleans it again.

import denoise
import random

const width = 38
const height = 20
const noise = 1.0

// A disc and a bar on a dark ground.
fn scene(node: Int) -> F64 {
  (x, y) = (node % width, node / width)
  if F64(x - 11).hypot(F64(y - 10)) < 7.3 {
    8.0
  } else if 23 <= x < 34 and 4 <= y < 16 {
    4.0
  } else {
    0.0
  }
}

fn shade(value: F64?) -> Str {
  shades = ["  ", "..", "++", "**", "##"]
  level = value else return "??"
  shades[(level / 2.0).round().to_int_clamped(0, shades.size - 1)]
}

fn draw(title: Str, values: [F64?]) {
  Console.print(title)
  for row in values.chunks(width) { Console.print("|{row.map(value => shade(value)).join("")}|") }
}

// The root mean square of the differences from the scene, over the nodes that have values.
fn error(values: [F64?]) -> F64 {
  var squares = List<F64>()
  for node, value in values {
    if value is some(level) { squares.push((level - scene(node)).powi(2)) }
  }

  (squares.sum() / F64(squares.size)).sqrt()
}

fn main() {
  var rng = random.new(1), picture = List<F64?>()
  for node in 0..width * height {
    picture.push(if rng.chance(0.05) { none } else { scene(node) + noise * rng.normal() })
  }

  cleaned = denoise.clean(picture, denoise.grid([width, height]), noise)

  draw("Noisy (?? is unknown), with an error of {error(picture).to_fixed(2)}", picture)
  draw("Cleaned, with an error of {error(cleaned.values).to_fixed(2)}", cleaned.values)

  Console.print("{cleaned.regions.size} flat regions, of which the largest are:")
  for region in cleaned.regions.sorted_by(region => -region.nodes.size).first_items(3) {
    Console.print("  {region.nodes.size} nodes at {region.value?.to_fixed(2) else "no value"}")
  }

  for report in cleaned.parts.filter_map(part => part.report) {
    Console.print("Strength {report.strength.to_fixed(2)} removed {report.removed.to_fixed(3)}.")
    Console.print(
      "Score {report.primal_score.to_fixed(1)} is within {report.gap.to_fixed(4)} of the best."
    )
  }
}
