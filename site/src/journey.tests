import ./sample { route_on, sample_route }
import ./shunters_drop { shunters_puzzle }

test "the train runs each slope, rests at its buffer, and stays in the valley" {
  route = sample_route("REWARD DRIFTING")
  expect position(route, 0.0) == Position { leg: 0, distance: 0.0 }
  expect position(route, 0.75) == Position { leg: 0, distance: 2.0 }
  expect position(route, 1.9) == Position { leg: 0, distance: 4.0 }
  expect position(route, 2.75) == Position { leg: 1, distance: 2.0 }
  expect duration(route) == 6.5
  expect position(route, 99.0) == Position { leg: 2, distance: 6.0 }
}

test "the engine stops on the R of WINTER, and leaves from the R of REWARD" {
  route = sample_route("REWARD")
  expect Position { leg: 0, distance: 4.0 }.of_car(route, 0) == 5.0
  expect Position { leg: 1, distance: 0.0 }.of_car(route, 0) == 0.0
}

test "the train sets off from a yard as it came, and halts while the car rolls" {
  // SHUNTER takes 2.25 seconds with its rest, and the train then backs one letter in 0.75.
  // It's heading left, so the car rolls for 2.
  route = route_on(shunters_puzzle(), "+REPORTER")
  (time, distance, shunting, cars, siding): (F64, F64, Shunting, Cars, Siding) = each(
    (2.625, 0.5, :not_yet, 2, :spare),
    (4.0, 1.0, :rolling(0.5), 3, :empty),
    (5.75, 3.0, :done, 3, :empty),
    (99.0, 5.0, :done, 3, :empty),
  )
  at = position(route, time)
  expect at == Position { leg: 1, distance, shunting }
  expect at.cars(route) == cars and at.sidings(route) == [siding, :spare, none, none, :empty]
}
