import ./cliff { Siding }
import ./line { Line }
import ./move { Move }
import ./route { Route }
import ./solver
import ./stamps { Stamp }

// To earn the stamp, take up this many words and then make this move. It has a siding if the word
// leaves a yard.
pub data Hint { stamp: Stamp, take_up: Int, move: Move, siding: Siding? }

// Whether `goal` has the moves that the hint leaves in place, and then the one that it names.
spec fn Hint.leads_to(self, goal: Route, route: Route) -> Bool {
  kept = route.slopes.size - @take_up
  1 <= kept <= route.slopes.size
    and kept < goal.slopes.size
    and every i in 1..kept {
      goal.slopes[i].is_laid_by(route.slopes[i].word, route.slopes[i].shunt())
    }
    and goal.slopes[kept].is_laid_by(@move.word, @move.shunt)
    and @siding == route.puzzle.cliff.siding_at(route.slopes[kept - 1].end())
}

// Aims for the first stamp that's missing, and keeps as much of the track as it can. It's none if
// the route earns that stamp as it is.
pub fn hint(opened: Line, route: Route, earned: [Stamp]) -> Hint? {
  // A hint never sends the player where its stamp can't be earned.
  claim if result is some(advice) {
    any goal: Route {
      opened.rewards(goal, advice.stamp) and advice.leads_to(goal, route)
    }
  }

  stamp = Stamp.all.first_where(stamp => not earned.has(stamp)) else :arrived
  (targets, laid) = (opened.targets(), route.moves())
  descents = solver.descents(opened.start()).filter(descent => targets.awards(stamp, descent))
  nearest = try descents.max_by(descent => descent.moves.common_prefix(laid).size)
  kept = nearest.moves.common_prefix(laid).size
  siding = route.puzzle.cliff.siding_at(route.slopes[kept].end())
  found = Hint { stamp, take_up: laid.size - kept, move: try nearest.moves.get(kept), siding }

  prove targets.awards(stamp, nearest)
  prove every goal: Route {
    if opened.is_solved_by(goal) and nearest.records(goal) {
      opened.rewards(goal, stamp) and found.leads_to(goal, route)
    }
  }

  found
}
