import ./line { Line }
import ./route { Route }
import ./solver
import ./stamps { Stamp }

// To earn the stamp, take up this many words and then lay this one.
pub data Hint { stamp: Stamp, take_up: Int, word: Text }

// Aims for the first stamp that's missing, and keeps as much of the track as it can. It's none if
// the route earns that stamp as it is.
pub fn hint(opened: Line, route: Route, earned: [Stamp]) -> Hint? {
  stamp = Stamp.all.first_where(stamp => not earned.has(stamp)) else :arrived
  (targets, laid) = (opened.targets(), route.words())
  descents = solver.descents(opened.start()).filter(descent => targets.awards(stamp, descent))
  nearest = try descents.max_by(descent => descent.words.common_prefix(laid).size)
  kept = nearest.words.common_prefix(laid).size
  Hint { stamp, take_up: laid.size - kept, word: try nearest.words.get(kept) }
}
