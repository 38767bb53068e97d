import ./solver
import ./spelling
import ./stamps { Stamp }

fn check_line(number: LineNumber) {
  found = find(number)
  (puzzle, targets) = (found.puzzle, found.targets())
  descents = solver.descents(found.start())
  expect found.number == number and targets.passengers >= 2
  expect Stamp.all.all(stamp => descents.any(descent => targets.awards(stamp, descent)))

  // No word could follow another with more reversed letters than there are cars.
  for word in puzzle.words {
    others = (puzzle.words + [puzzle.opening]).filter(other => other != word)
    expect others.size == puzzle.words.size
    expect not others.any(other => spelling.follows(word, other, puzzle.cars + 1))
  }

  // A rock is drawn two steps tall, so track just above or below one would seem to cross it.
  for route in solver.routes_from(found.start()) {
    for spot in route.last().spots {
      expect not puzzle.cliff.rocks.any(
        rock => rock.column == spot.column and (rock.depth - spot.depth).abs() < 2
      )
    }
  }
}

test "on every line, each stamp can be earned, overlaps are exact, and track is clear of rock" {
  set_time_limit(10m)
  for number in 1..=last_number { check_line(number) }
}

// Saved games and shared links name a line by its number, so a change to the dictionary or the
// surveyor changes what they mean.
test "a line's number goes on meaning the same puzzle" {
  expect charted.map(listing => find(listing.number).puzzle.opening).join(" ")
    == "WINTER SHELTER RAVINE ZEBRA DROPLETS STRANGER DANGLED FALCON TERMINAL"
}

test "an uncharted line has the train that was asked for" {
  cars: Cars = each(1, 2, 3)
  numbers = uncharted_numbers(cars)
  expect numbers.size == 330 and numbers[0] == 9 + cars and find(numbers[7]).puzzle.cars == cars
}
