// The state of the page: which crew is in the box, and how far its stop has got.
import ./clock
import ./coach { coach_stop }
import ./crew { Team }
import ./cues { cues_between }
import ./logbook { outcome_of }
import ./practice { Practice }
import ./records
import ./review { review_of }
import ./run { Run }
import ./scrolling
import ./settings
import ./sound
import ./stages { tick }
import ./stop { Time, first_moment, last_moment }

// A stop is `stalled` if it ran out of time before it had all been called.
pub type Phase = ready | calling | reviewing | stalled

pub table Caller | label: Str {
  player         | "Your stop"
  coach          | "The coach's stop"
}

// The picture runs on for this long after the car starts to leave, until it's out of sight.
const driving_off = 45
const driving_off_slowdown = 3.0

// For this long after a stop starts, a press may just be the second half of a double click.
const double_click_time = 500ms

pub var team = Team.metronome
pub var phase = Phase.ready
var run = Run(Team.metronome.crew())
live own_stop = @run.stop
pub live practice = @run.practice
pub live is_waiting = @run.is_waiting()
pub live is_handed_over = @run.handover is not none
pub live is_players_turn = @phase == :calling and @run.is_players_turn()

// When the latest stop started, in real time.
var started_at = Clock.monotonic()

// The rings are settled as a stop starts, so switching them off near the end can't win a star.
pub var has_rings = false

// Whose stop is on the screen.
pub var caller = Caller.player

pub live record = records.logbook.record(@team)
pub live coach = coach_stop(@team.crew())
pub live coach_time = @coach.leaving_time() else panic("the coach always finishes")

pub live own_review = if @phase == :reviewing {
  review_of(
    @own_stop,
    kept: @practice?.kept.size else 0,
    first_coached: @run.handover?.first_shout(),
  )
} else {
  none
}

// The review that's on the board, if there is one, and the stop that's in the box.
pub live review = if @caller == :coach { review_of(@coach) } else { @own_review }
pub live shown = @review?.stop else @own_stop

pub live is_all_called = @own_stop.leaving_time() is not none
pub live is_replaying = replay.running

// These hold between any two events, and every page test checks them.
tested claim @phase == :ready or @own_stop.crew == @team.crew()
tested claim @phase == :reviewing or (@caller == :player and not @is_replaying)
tested claim if @phase == :reviewing { @is_all_called }
tested claim if @phase == :stalled { not @is_all_called and clock.now == 1000.0 }
tested claim if @phase == :ready { @practice is none and not @is_handed_over }

// Choosing another crew gives up any stop that's under way, and ends any practice.
pub fn choose(chosen: Team) {
  if chosen == @team { return }
  start.stop()
  replay.stop()
  @team = chosen
  @run = Run(chosen.crew())
  @caller = :player
  @phase = :ready
  Window.focus("start")
}

// Repeats the practice if there is one, and otherwise starts an ordinary stop.
pub fn start_again() { start(@practice) }

pub action start(wanted: Practice?) {
  restart if running

  begin(wanted)
  await play_live()
  if not @is_all_called { return end_in(:stalled) }

  // The time is logged at once, since the player may start again while the car is still in sight.
  if outcome_of(@run, @has_rings) is some(outcome) { records.log(@team, outcome) }
  await play_out(driving_off_slowdown)
  end_in(:reviewing)
  replay()
}

fn begin(wanted: Practice?) {
  replay.stop()

  // News of the stop before would cover the box, and take its presses.
  records.dismiss_news()
  @run = Run(@team.crew(), wanted)
  @caller = :player
  @has_rings = settings.wants_rings and @record.knows_crew()
  @phase = :calling
  @started_at = Clock.monotonic()
  clock.set(@run.start_time())
  @run.catch_up(@run.start_time())
  scrolling.show_box()
}

fn end_in(phase: Phase) {
  @phase = phase
  scrolling.show_box(with_result: true)
}

// Plays the stop as it's called, until the car starts to leave or time is up.
fn play_live() {
  slowdown = settings.pace.slowdown
  await clock.run_until(() => @own_stop.leaving_time() else last_moment, slowdown, step_live)
}

fn step_live(from: F64, to: F64) {
  // Catching up counts as a change to the run, so every live value that reads it would be worked
  // out again in each frame. It's only needed while kept shouts or the coach's are still to come.
  if @is_waiting or (@is_handed_over and not @is_all_called) { @run.catch_up(tick(to)) }
  play_sounds(from, to)
}

// Plays a stop that has all been called, from where the clock is until the car is out of sight.
fn play_out(slowdown: F64) {
  await clock.run_until(() => leaving_time() + driving_off, slowdown, play_sounds)
}

fn leaving_time() -> Int {
  @shown.leaving_time() else panic("only a finished stop is played out")
}

fn play_sounds(from: F64, to: F64) {
  for cue in cues_between(@shown, from, to) { sound.play(cue) }
}

pub fn shout() {
  if @is_players_turn and @run.shout(time_shown()) { sound.play(:voice) }
}

pub fn hand_over() {
  if @is_players_turn { @run.hand_over(time_shown()) }
}

fn time_shown() -> Time {
  Time.of(tick(clock.now)) else panic("a stop is given up once its time runs out")
}

pub fn has_just_started() -> Bool { Clock.monotonic() - @started_at < double_click_time }

// A pointer has come down on the big button or the box.
pub fn press(event: PointerEvent) {
  if event.button == 0 and not has_just_started() { shout() }
}

// Plays the stop at full speed, and then rests on the moment that the car was released.
pub action replay() {
  restart if running

  clock.set(first_moment)
  await play_out(1.0)
  await sleep(500ms)
  clock.set(leaving_time())
}

pub fn seek(time: Int) {
  replay.stop()
  clock.set(time)
}

pub fn watch(chosen: Caller) {
  @caller = chosen
  replay()
}
