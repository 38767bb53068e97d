import ./panel/panel { Panel }
import ./picture/scene { Scene }

view Page() {
  <div class="app light">
    <header><h1>"Switchback " <span>"Spelling Railway"</span></h1></header>
    <main>
      <div class="stage"><Scene/></div>
      <Panel/>
    </main>
  </div>
}
