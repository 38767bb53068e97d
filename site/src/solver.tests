import ./sample { route_on, sample_route, written }
import ./shunters_drop { shunters_puzzle }

test "both ways down are found, and only the longer has the passenger" {
  expect descents(sample_route("")).map(descent => (written(descent.moves), descent.passengers))
    == [("REWARD DRIFTING", 0), ("REWARD DRIVER RELAY", 1)]
}

expect descents(sample_route("REINDEER")).is_empty()
expect luck(sample_route("")) == 1.0 and luck(sample_route("REINDEER")) == 0.0

test "the ways down are found with and without shunts" {
  ways_down = descents(route_on(shunters_puzzle(), "")).map(descent => written(descent.moves))
  expect ways_down.has(
    each("REVELER RECEIVER RETIRED", "REVELER REPEATED -DEEPEN", "+REPEATED DETERMINES -SENSIBLE")
  )
}
