// Shows how the next word has to begin, and what came of the last move.
import ../game
import ./wording

pub view SignalBox() {
  live route = game.route
  live message = match game.notice {
    :nothing if game.phase == :riding => "The train is on its way down."
    :nothing => wording.situation(@route, game.shunt)
    :unreadable_save => wording.unreadable_save(@route)
    :hint(advice) => wording.hint(advice)
    :refused(word, why) => wording.refusal(word, why, @route, game.shunt)
  }

  <section
    class="signal-box"
    class.clear={@route.has_arrived()}
    class.stop={@route.is_dead_end() or game.notice is :refused(_, _)}
  >
    if not @route.has_arrived() {
      <Reversal word={@route.last().word} letters={@route.next_letters()}/>
    }
    <p role="status">{@message}</p>
  </section>
}

// The message says the same thing in words, so screen readers skip this.
view Reversal(word: Str, letters: Str) {
  stem = word.size - letters.size

  <div class="reversal" aria-hidden="true">
    <span class="last-word">{word[..stem]}<u>{word[stem..]}</u></span>
    <small>"backs out on"</small>
    <span class="next-letters" key={word}>
      for i in 0..letters.size { <b>"{Char(letters[i])}"</b> }
    </span>
  </div>
}
