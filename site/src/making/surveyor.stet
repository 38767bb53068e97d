// Makes puzzles. It drafts them at random, and keeps the first that the solver finds worth playing.
import random { Rng }
import ../cliff { Cliff, Ledge, Spot }
import ../puzzle { Puzzle }
import ../route { Route }
import ../slope { Cars, Slope }
import ../solver
import ./dictionary { Dictionary }
import ./draft { Draft, crosses_siding, is_clear_of }

pub data Recipe { cars: Cars, valley_depth: Int, words: Int, has_yards: Bool = false }

// This many of the words are saved for running into rock, or stopping in midair.
const misfits = 5
const most_luck = 0.5

// The same recipe and seed always give the same puzzle.
pub fn make_puzzle(recipe: Recipe, seed: Int) -> Puzzle {
  dictionary = if recipe.has_yards { Dictionary([1, 2, 3]) } else { Dictionary([recipe.cars]) }
  var rng = random.new(seed)
  loop {
    var draft = open_draft(recipe, dictionary, edit rng) else continue
    if not add_descent(edit draft, 0, dictionary, edit rng) { continue }
    if not add_descent(edit draft, rng.below(2), dictionary, edit rng) { continue }
    if recipe.has_yards and draft.yards() < 2 { continue }
    add_branches(edit draft, recipe.words - misfits, dictionary, edit rng)
    add_misfits(edit draft, recipe.words, dictionary, edit rng)
    if draft.words.size <= recipe.words { continue }
    scatter_rocks(edit draft, edit rng)
    puzzle = with_passengers(draft.puzzle(), edit rng) else continue
    if recipe.has_yards and not yards_matter(puzzle) { continue }
    if is_worth_playing(puzzle) { return puzzle }
  }
}

fn open_draft(recipe: Recipe, dictionary: Dictionary, edit rng: Rng) -> Draft? {
  cars = recipe.cars
  word = try rng.choice(dictionary.words(cars))
  if word.size < 2 * cars + 2 or dictionary.followers(word, cars, cars).size < 8 { return none }
  summit = Spot { column: rng.between(1, cliff.columns - word.size), depth: 0 }
  bare = Cliff { valley_depth: recipe.valley_depth, ledges: [], rocks: [] }
  var draft = Draft { cars, cliff: bare, has_yards: recipe.has_yards }
  draft.add(Slope(word, summit, :right, cars, cars))
  draft
}

// Adds a way to the valley from the end of the slope at index `fork`, if it can find one.
fn add_descent(edit draft: Draft, fork: Int, dictionary: Dictionary, edit rng: Rng) -> Bool {
  for _ in 0..20 {
    var trial = draft, last = draft.slopes[fork]
    while trial.branch_from(last, dictionary, edit rng) is some(next) {
      trial.add(next)
      last = next
    }

    if trial.is_in_valley(last) {
      draft = trial
      return true
    }
  }

  false
}

// Branches are words that can be laid, and that mostly lead nowhere. Each runs on for a few words,
// so that it doesn't give itself away at once.
fn add_branches(edit draft: Draft, most_words: Int, dictionary: Dictionary, edit rng: Rng) {
  for _ in 0..40 {
    var last = draft.slopes[rng.below(draft.slopes.size)]
    for _ in 0..3 {
      if draft.words.size > most_words { return }
      last = draft.branch_from(last, dictionary, edit rng) else break
      if not draft.is_in_valley(last) { draft.add(last) }
    }
  }
}

fn add_misfits(edit draft: Draft, most_words: Int, dictionary: Dictionary, edit rng: Rng) {
  for attempt in 0..80 {
    if draft.words.size > most_words { return }
    stop = draft.slopes[rng.below(draft.slopes.size)]
    word = rng.choice(dictionary.followers(stop.word, stop.end_cars, stop.end_cars)) else continue
    if not draft.can_list(word) { continue }
    if attempt < 60 and draft.cliff.rocks.size < 3 {
      draft.add_blocked(stop.then(word, stop.end_cars))
    } else {
      draft.words.push(word)
    }
  }
}

fn scatter_rocks(edit draft: Draft, edit rng: Rng) {
  for _ in 0..60 {
    if draft.cliff.rocks.size >= draft.cliff.valley_depth / 3 { return }
    rock = Spot { column: rng.below(cliff.columns), depth: rng.below(draft.cliff.valley_depth) }
    if draft.has_room_for_rock(rock) { draft.cliff.rocks.push(rock) }
  }
}

// Puts three passengers along the longest way down, away from the yards, where no express can pick
// them all up.
fn with_passengers(take puzzle: Puzzle, edit rng: Rng) -> Puzzle? {
  routes = solver.routes_from(try Route.begin(puzzle)).filter(route => route.has_arrived())
  longest = try routes.max_by(route => route.slopes.size)
  fewest = try routes.map(route => route.slopes.size).min()
  stops = puzzle.cliff.ledges.filter(ledge => longest.calls_at(ledge))
  chosen = rng.sample(stops[1..].filter(ledge => ledge.siding is none), 3)
  if routes.any(
    route => route.slopes.size == fewest and chosen.all(ledge => route.calls_at(ledge))
  ) {
    return none
  }

  for edit ledge in puzzle.cliff.ledges { ledge.has_passenger = chosen.has(ledge) }
  puzzle
}

// There's a choice from the start, guessing often fails, and rock is in the way of a word. Words
// also join up in ways that weren't planned, and those mustn't graze a rock either.
fn is_worth_playing(puzzle: Puzzle) -> Bool {
  start = Route.begin(puzzle) else return false
  routes = solver.routes_from(start)
  start.ways_out().size >= 2
    and solver.luck(start) <= most_luck
    and routes.any(is_blocked_by_rock)
    and routes.all(route => puzzle.cliff.rocks.all(rock => is_clear_of(rock, route.last())))
}

fn is_blocked_by_rock(route: Route) -> Bool {
  route.puzzle.words.any(word => {
    route.refusal(word) is some(:blocked(:rock(spot))) and route.puzzle.cliff.rocks.has(spot)
  })
}

// Nobody can pick everyone up without shunting, and the train can arrive with different lengths.
// Somewhere, words can leave with the lever either way. Words that join up in ways that weren't
// planned have to keep off the sidings too.
fn yards_matter(puzzle: Puzzle) -> Bool {
  routes = solver.routes_from(Route.begin(puzzle) else return false)
  ways_down = routes.filter(route => route.has_arrived())
  waiting = puzzle.cliff.ledges.count(ledge => ledge.has_passenger)
  waiting >= 2
    and routes.any(
      route => route.can_shunt() and route.lever_settings().all(shunt => route.has_way_out(shunt))
    )
    and ways_down.any(route => route.cars() != ways_down[0].cars())
    and ways_down.all(
      route => route.passengers() < waiting or route.slopes.any(slope => slope.shunt() is not none)
    )
    and not routes.any(route => puzzle.cliff.ledges.any(yard => crosses_siding(route.last(), yard)))
}
