// The record of a ride that has just ended.
import ../game
import ../solver { Descent }
import ./stamp_card { StampCard }

pub view Ticket() {
  live descent = Descent.of(game.route)

  <section class="ticket" role="status">
    <small>"One way · Summit to valley"</small>
    <h3>"Safely down!"</h3>
    <p>
      "{@descent.moves.size} words laid · {@descent.passengers} of {game.targets.passengers} passengers"
    </p>
    <StampCard targets={game.targets} earned={game.stamps}/>
  </section>
}
