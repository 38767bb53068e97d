// The rail that a shunted car rolls along, between a siding and the track.
import ../cliff { Cliff, Ledge }
import ../journey
import ../slope { Slope }
import ./geometry { Point, column_width, step_height }
import ./train { Pose }

// Any wider, and a car that's coming down would clip the roof of the one below.
const descent_width = 1.8 * column_width

// Where a car stands on a yard's siding, which is behind the track and above the train's roof.
pub fn stand(yard: Ledge) -> Point {
  Point {
    x: F64(yard.from + yard.to) * column_width / 2.0,
    y: F64(yard.depth) * step_height - 62.0,
  }
}

// It runs level from `top` to the first of `points`, for `level_share` of its way across. The
// points make a Bézier curve, which meets the track at the track's own angle.
pub data Spur { top: Point, level_share: F64, points: List<Point> } where points.size == 4

pub fn Spur.new(face: Cliff, shunt: Slope) -> Spur {
  top = stand(face.ledges[face.yard_at(shunt.spots[0]) else panic("a shunt starts from a yard")])
  foot = train.pose_on(shunt, F64(journey.junction(shunt)))

  // Over the train it stays level, and comes down only at the train's far end.
  (brow, level_share) = if journey.passes_over_train(shunt) {
    x = foot.point.x + descent_width
    (Point { ..top, x }, (x - top.x) / (foot.point.x - top.x))
  } else {
    (top, 0.0)
  }

  reach = F64(shunt.heading.step) * max((foot.point.x - brow.x).abs() * 0.4, 8.0)
  rise = reach * foot.degrees.to_radians().tan()
  Spur {
    top,
    level_share,
    points: [
      brow,
      Point { ..brow, x: brow.x + reach },
      Point { x: foot.point.x - reach, y: foot.point.y - rise },
      foot.point,
    ],
  }
}

pub fn Spur.path(self) -> Text {
  places = @points.map(point => "{point.x.round_to(1)} {point.y.round_to(1)}")
  "M{@top.x} {@top.y} L{places[0]} C{places[1..].join(" ")}"
}

// A car that's this share of the way down from the siding.
pub fn Spur.pose(self, share: F64) -> Pose {
  if share < @level_share {
    return Pose { point: @top.toward(@points[0], share / @level_share), degrees: 0.0 }
  }

  along = (share - @level_share) / (1.0 - @level_share)
  [from, to] = narrow(narrow(@points, along), along) else panic("two steps leave two points")
  Pose {
    point: from.toward(to, along),
    degrees: ((to.y - from.y) / (to.x - from.x)).atan().to_degrees(),
  }
}

// One step of De Casteljau's method.
fn narrow(points: [Point], share: F64) -> List<Point> {
  List.filled_by(points.size - 1, i => points[i].toward(points[i + 1], share))
}
