// The shapes of the scenery, which are different on each line and play no part in the rules.
import random { Rng }
import ./geometry { Point, path_through, right_edge }

// The scenery reaches this far to each side, which is enough for a very wide window.
const reach = 1400

pub data Landscape {
  far_range: Text,
  near_range: Text,
  face: Text,
  strata: Text,
  shadows: Text,
  highlights: Text,
  stars: List<Point>,
  summit_pines: List<Pine>,
  valley_pines: List<Pine>,
}

pub data Pine { foot: Point, scale: F64 }

pub fn Landscape.new(seed: Int, floor: F64) -> Landscape {
  var rng = random.new(seed)
  Landscape {
    far_range: mountains(edit rng, -92.0, floor),
    near_range: mountains(edit rng, floor * 0.4, floor),
    face: face(edit rng, floor),
    strata: strata(edit rng, floor),
    shadows: facets(edit rng, floor),
    highlights: facets(edit rng, floor),
    stars: List.filled_by(70, _ => Point {
      x: between(edit rng, -500.0, 1100.0),
      y: between(edit rng, -320.0, -20.0),
    }),
    summit_pines: pines(edit rng, 26, -700.0, right_edge + 30.0, 16.0),
    valley_pines: pines(edit rng, 12, -700.0, -170.0, floor + 8.0)
      + pines(edit rng, 18, right_edge + 70.0, 1300.0, floor + 8.0),
  }
}

fn between(edit rng: Rng, low: F64, high: F64) -> F64 { low + (high - low) * rng.float() }

fn mountains(edit rng: Rng, top: F64, floor: F64) -> Text {
  var ridge = List<Point>()
  for x in -reach..=2 * reach by 240 {
    peak = Point {
      x: F64(x) + between(edit rng, -40.0, 40.0),
      y: top + between(edit rng, 0.0, 60.0),
    }

    ridge.push(peak)
    ridge.push(Point { x: peak.x + 45.0, y: peak.y + 42.0 })
    ridge.push(Point { x: peak.x + 62.0, y: peak.y + between(edit rng, 28.0, 46.0) })
    ridge.push(Point { x: F64(x) + 130.0, y: top + between(edit rng, 100.0, 135.0) })
  }

  "{path_through(ridge)} V{floor} H{-reach} Z"
}

// The cliff runs off to the left, and ends on the right in a ragged drop.
fn face(edit rng: Rng, floor: F64) -> Text {
  var edge = Point { x: right_edge + 52.0, y: 16.0 }
  var outline: List<Point> = [Point { x: F64(-reach), y: edge.y }, edge]
  while edge.y < floor {
    edge = Point {
      x: edge.x + between(edit rng, -6.0, 6.0),
      y: edge.y + between(edit rng, 35.0, 80.0),
    }

    outline.push(edge)
    edge = Point { x: edge.x + between(edit rng, 6.0, 16.0), y: edge.y + 9.0 }
    outline.push(edge)
  }

  "{path_through(outline)} H{-reach} Z"
}

fn strata(edit rng: Rng, floor: F64) -> Text {
  var bands = "", top = 60.0
  while top < floor {
    bottom = top + between(edit rng, 22.0, 50.0)
    bands.add("{path_through(seam(edit rng, top) + seam(edit rng, bottom).reversed())} Z")
    top = bottom + between(edit rng, 30.0, 60.0)
  }

  bands
}

fn seam(edit rng: Rng, y: F64) -> List<Point> {
  List.filled_by(26, i => Point { x: F64(i * 95 - reach), y: y + between(edit rng, -8.0, 8.0) })
}

// Long slivers, which make the face look weathered.
fn facets(edit rng: Rng, floor: F64) -> Text {
  List
    .filled_by(44, _ => {
      top = Point { x: between(edit rng, -600.0, 780.0), y: between(edit rng, -20.0, floor - 40.0) }
      width = rng.between(10, 34)
      "{path_through([top])} l{width} 10 l-6 {rng.between(40, 90)} l{-width / 2} {rng.between(30, 80)} Z"
    })
    .join(" ")
}

fn pines(edit rng: Rng, count: Size, from: F64, to: F64, y: F64) -> List<Pine> {
  List.filled_by(count, _ => Pine {
    foot: Point { x: between(edit rng, from, to), y },
    scale: between(edit rng, 0.6, 1.2).round_to(2),
  })
}
