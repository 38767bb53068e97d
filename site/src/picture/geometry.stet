// Where things go in the picture, whose origin is the spot at the cliff's top left.
import ../cliff { Cliff, Spot }

pub const column_width = 52.0
pub const step_height = 20.0

// A letter's plate hangs from the rail, and rests on the ground where there is any.
pub const plate_radius = 16.0

pub const right_edge = F64(cliff.columns - 1) * column_width

pub data Point { x: F64, y: F64 }

pub fn center(spot: Spot) -> Point {
  Point { x: F64(spot.column) * column_width, y: F64(spot.depth) * step_height }
}

pub fn ground(depth: Int) -> F64 { F64(depth) * step_height + plate_radius }

pub fn Point.toward(self, other: Point, share: F64) -> Point {
  Point { x: @x + (other.x - @x) * share, y: @y + (other.y - @y) * share }
}

pub fn Point.translation(self) -> Text { "translate({@x.round_to(1)} {@y.round_to(1)})" }

pub fn path_through(points: [Point]) -> Text {
  "M" + points.map(point => "{point.x.round_to(1)} {point.y.round_to(1)}").join(" L")
}

// The part of the picture that's always in view. The scenery goes on beyond it, to fill any window.
pub data Frame { left: F64, top: F64, width: F64, height: F64 }

pub fn Frame.around(face: Cliff) -> Frame {
  // A yard's lever is shown over the meadow, and mustn't hide the valley floor.
  lever_room = if face.ledges.any(ledge => ledge.siding is not none) { 70.0 } else { 0.0 }
  Frame {
    left: -66.0,
    top: -100.0,
    width: right_edge + 140.0,
    height: ground(face.valley_depth) + 180.0 + lever_room,
  }
}
