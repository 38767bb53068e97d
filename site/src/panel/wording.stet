// What the signal box tells the player.
import ../hints { Hint }
import ../move { Shunt }
import ../route { Refusal, Route }
import ../spelling

pub fn situation(route: Route) -> Text {
  letters = beginning(route)
  if route.has_arrived() {
    return "The track reaches the valley, and the line is clear!"
  }

  if route.is_dead_end() {
    has_match =
      route.puzzle.words.any(word => route.refusal(word) is some(:too_many_letters | :blocked(_)))
    why = if has_match { "that begins {letters} can reach a ledge" } else { "begins {letters}" }
    return "Dead end! No unused word {why}. Take up some track, and try another way."
  }

  if route.moves().is_empty() {
    return "The train backs out over its last letters. Pick a word that begins {letters} and stops on a ledge, and zigzag on down to the valley."
  }

  "Pick a word that begins {letters} and stops on a ledge, or on the valley floor."
}

// How the next word has to begin, and how it mustn't, if an unused word does begin that way.
fn beginning(route: Route) -> Text {
  if not route.puzzle.words.any(word => route.refusal(word) is some(:too_many_letters)) {
    return route.next_letters()
  }

  too_many = spelling.reversed_ending(route.last().word, route.cars() + 1)
  "{route.next_letters()} (but not {too_many})"
}

pub fn refusal(word: Str, why: Refusal, route: Route) -> Text {
  warning = if route.is_dead_end() { " This is a dead end, so take up some track." } else { "" }
  reason(word, why, route) + warning
}

fn reason(word: Str, why: Refusal, route: Route) -> Text {
  match why {
    :arrived => "The track has reached the valley already."
    :cannot_shunt => "{word} can't be shunted that way here."
    :unlisted => "{word} isn't on this line's list."
    :used => "{word} is in the track already. Each word can be laid once."
    :wrong_letters => "{word} doesn't begin {route.next_letters()}, which is the end of {route.last().word} read backward."
    :too_many_letters => "{word} begins with {spelling.overlap(word, route.last().word)} of {route.last().word}'s letters reversed, and the train has just {route.cars().with_noun("car", "cars")}."
    :blocked(:too_short) => "{word} is too short for the train to clear the switch."
    :blocked(:edge(_)) => "{word} would run off the side of the cliff."
    :blocked(:rock(spot)) if spot.depth > route.puzzle.cliff.valley_depth =>
      "{word} is too long, and would dig into the valley floor."
    :blocked(:rock(_)) => "{word} would run into rock."
    :blocked(:no_ledge(_)) => "{word} would stop in midair. Every car needs a ledge under it."
  }
}

pub table why_disabled(shunt: Shunt) -> Str {
  :couple => "Three cars can't couple another."
  :leave  => "One car has none to leave."
}

pub fn hint(advice: Hint) -> Text {
  goal = if advice.stamp == :arrived {
    "To reach the valley"
  } else {
    "For the {advice.stamp.title} stamp"
  }

  if advice.take_up == 0 { return "{goal}, lay {advice.move.word} next." }
  "{goal}, take up {advice.take_up.with_noun("word", "words")} and lay {advice.move.word} instead."
}
