import ../move { Move, Shunt }
import ../route { Route }

fn winter_draft() -> Draft {
  var draft = Draft { cars: 2, cliff: Cliff { valley_depth: 20, ledges: [], rocks: [] } }
  draft.add(Slope("WINTER", Spot { column: 4, depth: 0 }, :right, 2, 2))
  draft
}

test "a branch gets a ledge, so the rules let it be laid" (seed: u32) {
  var draft = winter_draft(), rng = random.new(seed)
  branch = draft.branch_from(draft.slopes[0], Dictionary([2]), edit rng) else panic("no branch")
  draft.add(branch)
  start = Route.begin(draft.puzzle()) else panic("WINTER doesn't fit")
  expect start.ways_out() == [Move { word: branch.word }]
}

test "a blocked word has a ledge to aim for, and a rock in its way" {
  var draft = winter_draft()
  draft.add_blocked(Slope("RESERVOIR", Spot { column: 9, depth: 3 }, :left, 2, 2))
  expect draft.cliff.ledges.last() == Ledge { depth: 9, from: 1, to: 2 }
  expect draft.cliff.rocks == [Spot { column: 6, depth: 5 }]
}

expect winter_draft().can_list("REWARD")
expect not winter_draft().can_list(each("WINTER", "RETURN"))

test "a shunt makes a yard of the ledge that it leaves, so the rules let it be laid" {
  (cars, shunt): (Cars, Shunt) = each((3, :couple), (1, :leave))
  var draft = winter_draft()
  draft.add(draft.slopes[0].then("REPORTER", cars))
  start = Route.begin(draft.puzzle()) else panic("WINTER doesn't fit")
  expect start.ways_out() == [Move { word: "REPORTER", shunt }]
}
