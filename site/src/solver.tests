import ./sample { sample_route }

test "both ways down are found, and only the longer has the passenger" {
  expect descents(sample_route([])) == [
    Descent { words: ["REWARD", "DRIFTING"], passengers: 0 },
    Descent { words: ["REWARD", "DRIVER", "RELAY"], passengers: 1 },
  ]
}

expect descents(sample_route(["REINDEER"])).is_empty()
expect luck(sample_route([])) == 1.0 and luck(sample_route(["REINDEER"])) == 0.0
