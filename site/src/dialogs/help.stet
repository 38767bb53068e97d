import widgets/shortcuts
import ../keys
import ../picture/terrain { Shelf }
import ../picture/track { Track }
import ../picture/train { Train }
import ../journey
import ../route { Route }
import ../winter_halt { winter_halt }
import ./poster { Poster }

pub view Help(on.close) {
  <Poster title="How to play" on.close={on.close()}>
    <Example/>
    <ol>
      <li>
        <b>"Back out."</b>
        " The train stops with a letter under each car, and leaves over them in reverse. So two cars that finish WINTER need a word that begins RE. It has to be exactly that many letters, so RETURN won't do. The words that will do turn gold."
      </li>
      <li>
        <b>"Find a ledge."</b>
        " A longer word runs farther. It can pass ledges but never rock, and has to stop on a ledge or the valley floor. The numbers on the cliff are the lengths that do."
      </li>
      <li>
        <b>"Think ahead."</b>
        " Each word can be laid once, and many lead nowhere. The shortest way down earns one stamp, and stopping for every passenger earns another."
      </li>
      <li>
        <b>"Heed the signs."</b>
        " When you take up a word that led to a dead end, it gets a red DEAD END sign, which shows wherever it would lead to one again. You can still lay it. Opening a line or reloading forgets the signs."
      </li>
      <li>
        <b>"Shunt at a yard."</b>
        " From line 1000 on, some ledges have a siding. Put the lever on there, and your next word couples the spare car, or leaves a car if the siding is empty. That word begins with a letter for each car that came, and ends level for the new train, which has one to three cars."
      </li>
    </ol>
    <div class="wide-only"><shortcuts.Sheet commands={keys.commands}/></div>
  </Poster>
}

fn example_route() -> Route {
  var route = winter_halt().start()
  route.lay("REWARD") catch _ { panic("the example breaks the rules") }
  route
}

view Example() {
  route = example_route()

  <svg
    class="sky-noon"
    viewBox="150 -34 380 214"
    role="img"
    aria-label="WINTER runs right, and REWARD runs back from its R and E"
  >
    for i, ledge in route.puzzle.cliff.ledges key i {
      if route.calls_at(ledge) { <Shelf ledge={ledge}/> }
    }
    <Track route={route}/>
    <Train route={route} time={journey.arrival(route, 0)}/>
  </svg>
}
