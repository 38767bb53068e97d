// Everything beside the picture.
import icons { Icon }
import ../game
import ./ride { Ride }
import ./signal_box { SignalBox }
import ./stamp_card { StampCard }
import ./ticket { Ticket }
import ./word_list { WordList }

pub view Panel() {
  <div id="panel" class="panel" tabindex="-1">
    <hgroup>
      <h2>{game.line.name}</h2>
      <p>"Line {game.line.number} · {game.route.cars().with_noun("car", "cars")}"</p>
    </hgroup>
    if game.phase == :finished {
      <Ticket/>
    } else {
      <StampCard targets={game.targets} earned={game.log.stamps(game.line.number)}/>
      <SignalBox/>
    }
    if game.route.has_arrived() { <Ride/> } else { <WordList/> }
    <Tools/>
  </div>
}

view Tools() {
  live is_bare = game.route.moves().is_empty()

  <div class="tools">
    <button disabled={@is_bare} on.click={game.act(:take_up)}>
      <Icon name={icons.undo_2}/>"Take up"
    </button>
    <button disabled={@is_bare} on.click={game.act(:start_over)}>
      <Icon name={icons.rotate_ccw}/>"Start over"
    </button>
    if not game.route.has_arrived() {
      <button on.click={game.act(:ask_for_hint)}><Icon name={icons.lightbulb}/>"Hint"</button>
    }
  </div>
}
