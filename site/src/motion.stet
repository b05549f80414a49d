// The clocks of the two animations. The round never waits for them: they only show what has
// already been decided.

// How far into its route the ball on the large green is, in seconds, while it's rolling.
pub var stroke_time: F64? = none

// The same for all the balls on the wall, while they're being replayed.
pub var replay_time: F64? = none

pub action roll_stroke(from: F64, to: F64) {
  restart if running

  await run_clock(from, to, time => @stroke_time = time)
}

pub action replay_wall(seconds: F64) {
  restart if running

  await run_clock(0.0, seconds, time => @replay_time = time)
}

pub fn stop() {
  roll_stroke.stop()
  replay_wall.stop()
  (@stroke_time, @replay_time) = (none, none)
}

fn run_clock(from: F64, to: F64, show: fn(F64?)) {
  if Window.matches_media("(prefers-reduced-motion: reduce)") { return }

  var time = from
  show(time)
  start = await Window.next_frame()
  while time < to {
    show(time)
    time = from + (await Window.next_frame() - start) / 1000.0
  }

  show(none)
}
