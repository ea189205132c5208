// The state of the page: which crew is in the box, and how far its stop has got.
import ./crew { Team }
import ./debrief { debrief_of }
import ./shouts { coach_stop }
import ./stages { tick }
import ./stop { Stop, Time, first_moment, last_moment }

// A stop is `stalled` if it ran out of time before it had all been called.
pub type Phase = ready | calling | reviewing | stalled

// The picture runs on for this long after the car starts to leave, until it's out of sight.
const driving_off = 45

const slowdown = 6.0

pub var team = Team.metronome
pub var phase = Phase.ready
pub var current = Stop(Team.metronome.crew())

// The moment of the stop that's on the screen, in hundredths.
pub var clock = F64(first_moment)

pub live coach = coach_stop(@team.crew())
pub live coach_time = @coach.leaving_time() else panic("the coach always finishes")
pub live review = if @phase == :reviewing { debrief_of(@current) } else { none }

pub fn start() {
  @current = Stop(@team.crew())
  @clock = F64(first_moment)
  @phase = :calling
}

pub fn shout() {
  if @phase == :calling and Time.of(tick(@clock)) is some(now) { @current.shout(now) }
}

task run_clock {
  run while @phase == :calling

  var last_frame = await Window.next_frame()
  while @clock < F64(end_of(@current)) {
    frame = await Window.next_frame()
    @clock += hundredths_between(last_frame, frame) / slowdown
    last_frame = frame
  }

  @clock = F64(end_of(@current))
  @phase = if @current.leaving_time() is none { :stalled } else { :reviewing }
}

pub fn end_of(stop: Stop) -> Int {
  stop.leaving_time().map(time => time + driving_off) else last_moment
}

// Frame times are in milliseconds. A hidden tab gets no frames, so a long gap counts as a short
// one.
fn hundredths_between(last_frame: F64, frame: F64) -> F64 { min(frame - last_frame, 100.0) / 10.0 }
