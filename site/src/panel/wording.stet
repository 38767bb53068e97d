// What the signal box tells the player.
import ../hints { Hint }
import ../move { Shunt }
import ../route { Refusal, Route }
import ../spelling

pub fn situation(route: Route, shunt: Shunt?) -> Text {
  letters = beginning(route)
  if route.has_arrived() {
    return "The track reaches the valley, and the line is clear!"
  }

  if route.is_dead_end() {
    has_match =
      route.puzzle.words.any(word => route.refusal(word) is some(:too_many_letters | :blocked(_)))
    why = if has_match { "that begins {letters} can reach a ledge" } else { "begins {letters}" }
    either_way = if has_match and route.can_shunt() { ", with the lever on or off" } else { "" }
    return "Dead end! No unused word {why}{either_way}. Take up some track, and try another way."
  }

  if only_other_way(route, shunt) is some(advice) {
    return "{advice} Work the lever, and pick one that begins {letters}."
  }

  if route.moves().is_empty() {
    return "The train backs out over its last letters. Pick a word that begins {letters} and stops on a ledge, and zigzag on down to the valley."
  }

  "Pick a word that begins {letters} and stops on a ledge, or on the valley floor."
}

// There's track only if the save went bad while the page was open.
pub fn unreadable_save(route: Route) -> Text {
  if not route.moves().is_empty() {
    return "Your saved game couldn't be read, so only this track is left."
  }

  "Your saved game couldn't be read, so this is a fresh start. Pick a word that begins {route.next_letters()}."
}

// What to say at a yard that words can leave, but not with the lever as it stands.
fn only_other_way(route: Route, shunt: Shunt?) -> Text? {
  other = if shunt is none { some(try route.lever()) } else { none }
  if route.has_way_out(shunt) or not route.has_way_out(other) { return none }
  match other {
    none => "A word can leave only with the lever off."
    some(:couple) => "A word can leave only if the car is coupled."
    some(:leave) => "A word can leave only if a car is left."
  }
}

// How the next word has to begin, and how it mustn't, if an unused word does begin that way.
fn beginning(route: Route) -> Text {
  if not route.puzzle.words.any(word => route.refusal(word) is some(:too_many_letters)) {
    return route.next_letters()
  }

  too_many = spelling.reversed_ending(route.last().word, route.cars() + 1)
  "{route.next_letters()} (but not {too_many})"
}

pub fn refusal(word: Str, why: Refusal, route: Route, shunt: Shunt?) -> Text {
  said = reason(word, why, route)
  if route.is_dead_end() { return "{said} This is a dead end, so take up some track." }
  if only_other_way(route, shunt) is some(advice) { "{said} {advice}" } else { said }
}

fn reason(word: Str, why: Refusal, route: Route) -> Text {
  match why {
    :arrived => "The track has reached the valley already."
    :cannot_shunt => "{word} can't be shunted that way here."
    :unlisted => "{word} isn't on this line's list."
    :used => "{word} is in the track already. Each word can be laid once."
    :wrong_letters => "{word} doesn't begin {route.next_letters()}, which is the end of {route.last().word} read backward."
    :too_many_letters => "{word} begins with {spelling.overlap(word, route.last().word)} of {route.last().word}'s letters reversed, and the train has just {route.cars().with_noun("car", "cars")}."
    :blocked(:too_short) => "{word} is too short for the train to clear the switch."
    :blocked(:edge(_)) => "{word} would run off the side of the cliff."
    :blocked(:rock(spot)) if spot.depth > route.puzzle.cliff.valley_depth =>
      "{word} is too long, and would dig into the valley floor."
    :blocked(:rock(_)) => "{word} would run into rock."
    :blocked(:no_ledge(_)) => "{word} would stop in midair. Every car needs a ledge under it."
  }
}

pub table why_disabled(shunt: Shunt) -> Str {
  :couple => "Three cars can't couple another."
  :leave  => "One car has none to leave."
}

pub fn hint(advice: Hint) -> Text {
  goal = if advice.stamp == :arrived {
    "To reach the valley"
  } else {
    "For the {advice.stamp.title} stamp"
  }

  (shunt, no_shunt): (Str, Str) = match (advice.move.shunt, advice.siding) {
    (some(:couple), _) => ("couple the car and ", "")
    (some(:leave), _) => ("leave a car and ", "")
    (none, some(:spare)) => ("", ", without coupling the car")
    (none, some(:empty)) => ("", ", without leaving a car")
    (none, none) => ("", "")
  }

  step = "{shunt}lay {advice.move.word}"
  if advice.take_up == 0 { return "{goal}, {step} next{no_shunt}." }
  then = if shunt.is_empty() { " and" } else { "," }
  "{goal}, take up {advice.take_up.with_noun("word", "words")}{then} {step} instead{no_shunt}."
}
