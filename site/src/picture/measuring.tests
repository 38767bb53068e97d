// What the picture's tests share. Sizes are written out here, and not taken from the drawing's
// code.
import ../journey
import ../route { Route }
import ./geometry { Point }
import ./spur
import ./train { Pose }

// The room that something takes up in the picture, with its outline.
pub data Extent { left: F64, right: F64, top: F64, bottom: F64 }

pub fn Extent.overlaps(self, other: Extent) -> Bool {
  @left < other.right and other.left < @right and @top < other.bottom and other.top < @bottom
}

// This includes the height of a hop.
pub fn person_at(feet: Point) -> Extent {
  Extent { left: feet.x - 9.0, right: feet.x + 9.0, top: feet.y - 41.0, bottom: feet.y }
}

pub fn buffers(route: Route) -> List<Extent> {
  route.slopes.map(slope => {
    (x, y) = (F64(52 * slope.end().column), F64(20 * slope.end().depth))
    left = if slope.heading == :right { x + 12.0 } else { x - 30.0 }
    Extent { left, right: left + 18.0, top: y - 32.0, bottom: y - 2.0 }
  })
}

// The train's cars from the engine back, with any that's rolling on a spur.
pub fn train_at(route: Route, time: F64) -> List<Pose> {
  List.filled_by(journey.position(route, time).cars(route), car => train.pose(route, time, car))
}

// The cars that stand on the sidings.
pub fn spares_at(route: Route, time: F64) -> List<Pose> {
  var spares = List<Pose>()
  for i, siding in journey.position(route, time).sidings(route) {
    if siding != :spare { continue }
    spares.push(Pose { point: spur.stand(route.puzzle.cliff.ledges[i]), degrees: 0.0 })
  }

  spares
}
