// The line's words. Those that begin with the right letters turn gold.
import icons { Icon }
import ../game
import ../pointer
import ../spelling

// The order and nesting of these parts matter, as panel.css explains.
pub view WordList() {
  <div class="word-list">
    <MoreWords side={:above}/>
    <div class="cover above"></div>
    <div class="words" role="group" aria-label="Words">
      for word in game.route.puzzle.words { <Word word={word}/> }
    </div>
    <div class="cover below"></div>
  </div>
  <MoreWords side={:below}/>
}

type Side = above | below

// It's seen only while that end of the list is out of sight.
view MoreWords(side: Side) {
  <p class="more-words {side.name}" aria-hidden="true">
    <span>"More words {side.name}"</span>
    <Icon name={if side == :above { icons.chevrons_up } else { icons.chevrons_down }}/>
  </p>
}

view Word(word: Str) {
  live cars = game.route.cars_after(game.shunt)
  live is_used = game.route.has_used(word)
  live is_next =
    not @is_used and spelling.follows_exactly(word, game.route.last().word, game.route.cars())
  live has_sign = @is_next and game.dead_ends_seen.has_sign(word, game.route, game.shunt)
  live remark = if @is_used { ", laid already" } else if @has_sign { ", dead end" } else { "" }
  live would_follow = game.considered is some(other)
    and other != word
    and not @is_used
    and spelling.follows_exactly(word, other, @cars)

  <button
    class="plain word"
    class.used={@is_used}
    class.next={@is_next}
    class.would-follow={@would_follow}
    class.hinted={game.notice is :hint(advice) and advice.take_up == 0 and advice.move.word == word}
    aria-label={word}
    aria-description="{word.size} letters{@remark}"
    on.click={game.act(:lay(word))}
    on.pointerenter={if not event.touch { pointer.point_at(word) }}
    on.pointerleave={pointer.point_at_focus(game.route)}
    on.focus={pointer.point_at(word)}
    on.blur={pointer.point_at(none)}
  >
    <span>{word[..word.size - @cars]}<u>{word[word.size - @cars..]}</u></span>
    <small>"{word.size}"</small>
    if @has_sign { <b class="sign">"DEAD END"</b> }
  </button>
}
