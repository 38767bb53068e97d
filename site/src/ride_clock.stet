// The time since the train was sent. It changes at every frame, so it's kept apart from the game.

pub var seconds = 0.0

pub fn reset() { @seconds = 0.0 }

pub fn run_until(end: F64) {
  var last_frame = await Window.next_frame()
  while @seconds < end {
    now = await Window.next_frame()

    // A hidden tab gets no frames, and the train should wait until it's watched again.
    @seconds += min(now - last_frame, 100.0) / 1000.0
    last_frame = now
  }
}
