// A line opens scrolled to the top, and takes no press until it's on the screen.
//
// Making a line freezes the page, and the browser keeps whatever is pressed in the meantime. That
// was aimed at another screen, so it's dropped here before any button can hear it.
import browser

// When the line came on the screen, by the events' clock. It's none until then.
var shown_at: F64? = none

// When a finger or the mouse's button went down, which may be long before its click.
var pressed_at: F64? = none

pub fn begin() {
  @shown_at = none
  show_line.restart()
}

task show_line {
  await next_draw()
  for scroller in ["panel", "html"] { Window.scroll(scroller, 0, 0) }

  // The line is drawn in the first frame, so it's on the screen by the second.
  for _ in 0..2 { _ = await Window.next_frame() }

  // A frame's own time can be from before the freeze.
  @shown_at = window.performance.now()
}

task drop_early_presses {
  window.on_pointerdown(event => @pressed_at = event.time_stamp, capture: true)

  // This one would move the focus.
  window.on_mousedown(event => drop_if_early(event), capture: true)
  window.on_click(event => hear_click(event), capture: true)
  window.on_keydown(event => hear_key(event), capture: true)
}

fn is_early(time: F64) -> Bool {
  if @shown_at is some(shown) { time < shown } else { true }
}

fn drop_if_early(event: MouseEvent) {
  // A click that a key makes has no count, and no pointer went down for it.
  began_early = event.detail > 0 and @pressed_at is some(time) and is_early(time)
  if not began_early and not is_early(event.time_stamp) { return }
  event.prevent_default()
  event.stop_immediate_propagation()
}

fn hear_click(event: MouseEvent) {
  drop_if_early(event)
  @pressed_at = none
}

// The browser's own shortcuts still work.
fn hear_key(event: KeyboardEvent) {
  if is_early(event.time_stamp) { event.stop_immediate_propagation() }
}
