import icons { Icon }
import ./dialogs/line_map { LineMap }
import ./panel/panel { Panel }
import ./picture/scene { Scene }

view Page() {
  var shows_map = false

  <div class="app light">
    <header>
      <h1>"Switchback " <span>"Spelling Railway"</span></h1>
      <button class="ghost" on.click={@shows_map = true}><Icon name={icons.map}/>"Lines"</button>
    </header>
    <main>
      <div class="stage"><Scene/></div>
      <Panel/>
    </main>
    if @shows_map { <LineMap on.close={@shows_map = false}/> }
  </div>
}
