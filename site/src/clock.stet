// The clock in the box, which runs a frame at a time, at any speed.
import ./stop { first_moment }

// The moment of the stop that's on the screen, in hundredths.
pub var now = F64(first_moment)

pub fn set(time: Int) { @now = F64(time) }

// Runs `slowdown` times slower than life. The end is asked for at each frame, since a shout can
// change it. `on_step` is told of each move, from one moment to the next, just before it's made.
pub fn run_until(end: fn() -> Int, slowdown: F64, on_step: fn(F64, F64)) {
  var last_frame = await Window.next_frame()
  while @now < F64(end()) {
    frame = await Window.next_frame()

    // Frame times are in milliseconds. A hidden tab gets no frames, so a long gap is cut short.
    hundredths = min(frame - last_frame, 100.0) / 10.0
    next = min(@now + hundredths / slowdown, F64(end()))
    on_step(@now, next)
    @now = next
    last_frame = frame
  }
}
