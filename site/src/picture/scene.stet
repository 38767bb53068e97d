// The whole picture, from back to front.
import ../game
import ../journey
import ./dead_end_sign { DeadEndSign }
import ./fireworks { Fireworks }
import ./geometry { Frame, Point, ground }
import ./passengers { Passengers }
import ./scenery { Scenery }
import ./sidings { Sidings }
import ./survey { Outline, Pegs }
import ./terrain { Rock, Shelf }
import ./track { Track }
import ./train { Smoke, Train }

// The camera closes in on the engine as it sets off, and draws back as it arrives. It zooms about
// the engine itself, which therefore never leaves the frame.
live camera = {
  time = game.ride_time
  closeness = journey.ease(min(time, journey.duration(game.route) - time) / 1.6)
  zoom = if game.is_motion_reduced { 0.0 } else { 0.3 * closeness }
  engine = train.pose(game.route, time, 0).point
  shift = Point { x: -zoom * engine.x, y: -zoom * engine.y }
  "{shift.translation()} scale({(1.0 + zoom).round_to(4)})"
}

pub view Scene() {
  live face = game.line.puzzle.cliff
  live frame = Frame.around(@face)

  <svg
    key={game.line.number}
    class="sky-{game.line.sky.name}"
    viewBox="{@frame.left} {@frame.top} {@frame.width} {@frame.height}"
    role="img"
    aria-label="A cliff, with track that spells {game.route.slopes.map(slope => slope.word).join(", ")}"
  >
    <g class="camera" transform={@camera}>
      <Scenery seed={game.line.number} floor={ground(@face.valley_depth)}/>
      for i, ledge in @face.ledges key i {
        is_missed = ledge.depth <= game.route.last().end().depth and not game.route.calls_at(ledge)
        <Shelf ledge={ledge} is_missed={is_missed}/>
      }
      for i, spot in @face.rocks key i { <Rock spot={spot}/> }
      <Sidings route={game.route} time={game.ride_time}/>
      <Pegs route={game.route} shunt={game.shunt}/>
      <Track route={game.route}/>
      if game.considered is some(word) {
        <Outline route={game.route} word={word} shunt={game.shunt}/>
      }
      <Passengers route={game.route} time={game.ride_time}/>
      if game.route.is_dead_end() { <DeadEndSign slope={game.route.last()}/> }
      if game.phase == :finished { <Fireworks slope={game.route.last()}/> }
      <Train route={game.route} time={game.ride_time}/>
      if game.phase == :riding { <Smoke route={game.route} time={game.ride_time}/> }
    </g>
  </svg>
}
