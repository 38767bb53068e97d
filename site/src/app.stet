import icons { Icon }
import ./dialogs/help { Help }
import ./dialogs/line_map { LineMap }
import ./game
import ./keys
import ./panel/lever { Lever }
import ./panel/panel { Panel }
import ./picture/scene { Scene }
import ./sound

// Nothing else writes to the browser's storage, where it could get around the logbook's claims.
claim never uses Storage.set except [game.save_track, game.save_stamps, sound.toggle]

view Page() {
  var shows_map = false
  var shows_help = false

  <div class="app light" on.keydown={keys.press(event)}>
    <header>
      <h1>"Switchback " <span>"Spelling Railway"</span></h1>
      <button class="ghost" on.click={@shows_map = true}><Icon name={icons.map}/>"Lines"</button>
      <button class="ghost icon" aria-label="Help" on.click={@shows_help = true}>
        <Icon name={icons.circle_question_mark}/>
      </button>
      <button
        class="ghost icon"
        aria-label="Sound"
        aria-pressed={sound.is_on}
        on.click={sound.toggle()}
      >
        <Icon name={if sound.is_on { icons.volume_2 } else { icons.volume_x }}/>
      </button>
    </header>
    <main>
      <div class="stage"><Scene/><Lever/></div>
      <Panel/>
    </main>
    if @shows_help { <Help on.close={@shows_help = false}/> }
    if @shows_map { <LineMap on.close={@shows_map = false}/> }
  </div>
}
