import ./sample { sample_route }

test "the train runs each slope, rests at its buffer, and stays in the valley" {
  route = sample_route(["REWARD", "DRIFTING"])
  expect position(route, 0.0) == Position { leg: 0, distance: 0.0 }
  expect position(route, 0.75) == Position { leg: 0, distance: 2.0 }
  expect position(route, 1.9) == Position { leg: 0, distance: 4.0 }
  expect position(route, 2.75) == Position { leg: 1, distance: 2.0 }
  expect duration(route) == 6.5
  expect position(route, 99.0) == Position { leg: 2, distance: 6.0 }
}

test "the engine stops on the R of WINTER, and leaves from the R of REWARD" {
  route = sample_route(["REWARD"])
  expect Position { leg: 0, distance: 4.0 }.of_car(route, 0) == 5.0
  expect Position { leg: 1, distance: 0.0 }.of_car(route, 0) == 0.0
}
