import ./cliff { Ledge }

fn places(slope: Slope) -> List<(Int, Int)> { slope.spots.map(spot => (spot.column, spot.depth)) }

const top = Spot { column: 6, depth: 0 }

test "a word is level for a train's length at each end, and drops in between" {
  expect places(Slope("SNOW", top, :right, 1, 1)) == [(6, 0), (7, 1), (8, 2), (9, 3)]
  expect places(Slope("WINTER", top, :left, 2, 2))
    == [(6, 0), (5, 0), (4, 1), (3, 2), (2, 3), (1, 3)]
  expect places(Slope("RETIRED", top, :left, 3, 3))
    == [(6, 0), (5, 0), (4, 0), (3, 1), (2, 2), (1, 2), (0, 2)]
}

// WINTER ends on columns 10 and 11, at depth 3.
fn winter_meets(ledges: List<Ledge>, rocks: List<Spot> = [], valley_depth: Int = 9) -> Obstacle? {
  Slope("WINTER", top, :right, 2, 2).obstacle(Cliff { valley_depth, ledges, rocks })
}

const shelf = Ledge { depth: 3, from: 10, to: 11 }

test "every car needs a ledge under it" {
  expect winter_meets([shelf]) is none
  expect winter_meets([Ledge { ..shelf, to: 10 }]) == :no_ledge(Spot { column: 11, depth: 3 })
  expect winter_meets([Ledge { ..shelf, from: 11 }]) == :no_ledge(Spot { column: 10, depth: 3 })
  expect winter_meets([Ledge { ..shelf, depth: 4 }]) == :no_ledge(Spot { column: 10, depth: 3 })
}

test "rock under any letter stops the word" {
  rock = Slope("WINTER", top, :right, 2, 2).spots[each(0..6)]
  expect winter_meets([shelf], rocks: [rock]) == :rock(rock)
}

test "the valley floor holds a train, and track can't go under it" {
  expect winter_meets([], valley_depth: 3) is none
  expect winter_meets([], valley_depth: 2) == :rock(Spot { column: 10, depth: 3 })
}

test "a word can't leave the cliff, or be too short for the train to clear the switch" {
  bare = Cliff { valley_depth: 20, ledges: [], rocks: [] }
  expect Slope("MOUNTAIN", top, :right, 2, 2).obstacle(bare) == :edge(Spot { column: 13, depth: 5 })
  expect Slope("MOUNTAIN", top, :left, 2, 2).obstacle(bare) == :edge(Spot { column: -1, depth: 5 })
  expect Slope(each("", "RED"), top, :left, 2, 2).obstacle(bare) == :too_short
}

test "a shunt begins level for the old length, and ends level for the new" {
  expect places(Slope("REPORTER", Spot { column: 9, depth: 4 }, :left, 2, 3))
    == [(9, 4), (8, 4), (7, 5), (6, 6), (5, 7), (4, 8), (3, 8), (2, 8)]
  expect places(Slope("DEEPEN", Spot { column: 10, depth: 13 }, :left, 2, 1))
    == [(10, 13), (9, 13), (8, 14), (7, 15), (6, 16), (5, 17)]
}

test "a shunt needs as many letters as both lengths together" {
  (before, after): (Cars, Cars) = each((1, 2), (2, 3), (3, 2), (2, 1))
  floor = Cliff { valley_depth: 1, ledges: [], rocks: [] }
  expect Slope("A".repeat(before + after), top, :left, before, after).obstacle(floor) is none
  expect Slope("A".repeat(before + after - 1), top, :left, before, after).obstacle(floor)
    == :too_short
}

test "after a shunt, just the cars that the train then has need a ledge" {
  face = Cliff { valley_depth: 9, ledges: [Ledge { depth: 3, from: 11, to: 12 }], rocks: [] }
  expect Slope("RETIRED", top, :right, 3, 2).obstacle(face) is none
  expect Slope("RETIRED", top, :right, 2, 3).obstacle(face)
    == :no_ledge(Spot { column: 10, depth: 3 })
}
