// The whole picture, from back to front.
import ../game
import ./geometry { Frame, ground }
import ./scenery { Scenery }
import ./survey { Outline, Pegs }
import ./terrain { Rock, Shelf }
import ./track { Track }

pub view Scene() {
  live face = game.line.puzzle.cliff
  live frame = Frame.around(@face)

  <svg
    class="sky-{game.line.sky.name}"
    viewBox="{@frame.left} {@frame.top} {@frame.width} {@frame.height}"
    role="img"
    aria-label="A cliff, with track that spells {game.route.slopes.map(slope => slope.word).join(", ")}"
  >
    <Scenery seed={game.line.number} floor={ground(@face.valley_depth)}/>
    for i, ledge in @face.ledges key i { <Shelf ledge={ledge}/> }
    for i, spot in @face.rocks key i { <Rock spot={spot}/> }
    <Pegs route={game.route}/>
    <Track route={game.route}/>
    if game.considered is some(word) { <Outline route={game.route} word={word}/> }
  </svg>
}
