import ./cliff { Cliff, Ledge }
import ./puzzle { Puzzle }
import ./sample { route_on }
import ./shunters_drop { shunters_puzzle }
import ./slope { Cars }

// No line has such a word, but the rules allow one.
test "a word that's just twice as long as the train has a mark" {
  (cars, opening, word): (Cars, Str, Str) =
    each((1, "GO", "ON"), (2, "OVER", "REST"), (3, "WINTER", "RETIRE"))
  ledge = Ledge { depth: 1, from: cars, to: 2 * cars - 1 }
  face = Cliff { valley_depth: 2, ledges: [ledge], rocks: [] }
  var route = Route.begin(Puzzle { cars, summit_column: 0, opening, words: [word], cliff: face })
    else panic("the opening doesn't fit")
  spot = Spot { column: cars - 1, depth: 2 }
  expect ahead_of(route, none) == [Peg { length: word.size, spot, has_ledge: true }]
  route.lay(word)
  expect route.has_arrived() and ahead_of(route, none).is_empty()
}

test "the marks follow the lever" {
  route = route_on(shunters_puzzle(), "")
  spot = Spot { column: 4, depth: 8 }
  expect ahead_of(route, none).filter(peg => peg.has_ledge)
    == [Peg { length: 7, spot, has_ledge: true }]
  expect ahead_of(route, :couple).filter(peg => peg.has_ledge)
    == [Peg { length: 8, spot, has_ledge: true }]
}
