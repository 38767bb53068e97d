// The panel once the track has reached the valley.
import icons { Icon }
import ../game
import ../journey
import ../stamps { Stamp }

pub view Ride() {
  live leg = if game.phase == :riding {
    some(journey.position(game.route, game.ride_time).leg)
  } else {
    none
  }

  if game.phase == :riding {
    <button class="go" autofocus on.click={game.act(:end_ride)}>
      <Icon name={icons.fast_forward}/>"Skip to the valley"
    </button>
  } else if game.phase == :finished {
    <div class="choices">
      <button class="go" on.click={game.act(:send_train)}>
        <Icon name={icons.play}/>"Ride again"
      </button>
      <button class="primary go" autofocus on.click={game.act(:open_next)}>
        "Next line"<Icon name={icons.arrow_right}/>
      </button>
    </div>
  } else {
    <button class="primary go send" autofocus on.click={game.act(:send_train)}>
      <Icon name={icons.play}/>"Send the train"
    </button>
  }
  if game.phase == :finished and game.log.stamps(game.line.number).size < Stamp.all.size {
    <p class="more">"Another way down would earn another stamp."</p>
  }
  <ol class="stops" aria-label="The route">
    for number, slope in game.route.slopes key slope.word {
      <li class.current={@leg == number}>{slope.word}</li>
    }
  </ol>
}
