import ./picture/scene { Scene }

view Page() {
  <div class="app">
    <header><h1>"Switchback " <span>"Spelling Railway"</span></h1></header>
    <main>
      <div class="stage"><Scene/></div>
    </main>
  </div>
}
