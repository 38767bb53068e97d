// The line's words. They keep their places all through a game, and those that could be next light
// up.
import ../game
import ../spelling

pub view WordList() {
  <div class="words" role="group" aria-label="Words">
    for word in game.route.puzzle.words { <Word word={word}/> }
  </div>
}

view Word(word: Str) {
  live cars = game.route.puzzle.cars
  live is_used = game.route.has_used(word)
  live is_next = not @is_used and spelling.follows(word, game.route.last().word, @cars)

  <button
    class="plain word"
    class.used={@is_used}
    class.next={@is_next}
    aria-label={word}
    aria-description="{word.size} letters{if @is_used { ", laid already" } else { "" }}"
    on.click={game.lay(word)}
  >
    <span>{word[..word.size - @cars]}<u>{word[word.size - @cars..]}</u></span>
    <small>"{word.size}"</small>
  </button>
}
