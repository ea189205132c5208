// The state of the page: which crew is in the box, and how far its stop has got.
import storage
import widgets/toasts
import ./coach { coach_stop }
import ./crew { Team }
import ./cues { cues_between }
import ./logbook { Logbook, Outcome, outcome_of }
import ./practice { Practice }
import ./review { review_of }
import ./run { Run }
import ./settings
import ./sound
import ./stages { tick }
import ./stop { Time, first_moment, last_moment }

// A stop is `stalled` if it ran out of time before it had all been called.
pub type Phase = ready | calling | reviewing | stalled

pub table Caller | label: Str {
  player         | "Your stop"
  coach          | "The coach's stop"
}

// The picture runs on for this long after the car starts to leave, until it's out of sight.
const driving_off = 45
const driving_off_slowdown = 3.0

// For this long after a stop starts, a press may just be the second half of a double click.
const double_click_time = 500ms

// style.css puts the board under the box in these windows, and beside it in the rest.
const one_column = "(max-width: 900px)"

pub var team = Team.metronome
pub var phase = Phase.ready
var run = Run(Team.metronome.crew())
live own_stop = @run.stop
pub live practice = @run.practice
pub live is_waiting = @run.is_waiting()
pub live is_handed_over = @run.handover is not none
pub live is_players_turn = @phase == :calling and @run.is_players_turn()

// When the latest stop started, in real time.
var started_at = Clock.monotonic()

// The rings are settled as a stop starts, so switching them off near the end can't win a star.
pub var has_rings = false

// Whose stop is on the screen, and which moment of it, in hundredths.
pub var caller = Caller.player
pub var clock = F64(first_moment)

live saved = storage.slot("two-second-stop.logbook", Logbook {})
pub live logbook = @saved.value
pub live record = @logbook.record(@team)

pub live coach = coach_stop(@team.crew())
pub live coach_time = @coach.leaving_time() else panic("the coach always finishes")

pub live own_review = if @phase == :reviewing {
  review_of(
    @own_stop,
    kept: @practice?.kept.size else 0,
    first_coached: @run.handover?.first_shout(),
  )
} else {
  none
}

// The review that's on the board, if there is one, and the stop that's in the box.
pub live review = if @caller == :coach { review_of(@coach) } else { @own_review }
pub live shown = @review?.stop else @own_stop

pub live is_all_called = @own_stop.leaving_time() is not none
pub live is_replaying = replay.running

// These hold between any two events, and every page test checks them.
tested claim @phase == :ready or @own_stop.crew == @team.crew()
tested claim @phase == :reviewing or (@caller == :player and not @is_replaying)
tested claim if @phase == :reviewing { @is_all_called }
tested claim if @phase == :stalled { not @is_all_called and @clock == 1000.0 }
tested claim if @phase == :ready { @practice is none and not @is_handed_over }

// Choosing another crew gives up any stop that's under way, and ends any practice.
pub fn choose(chosen: Team) {
  if chosen == @team { return }
  start.stop()
  replay.stop()
  @team = chosen
  @run = Run(chosen.crew())
  @caller = :player
  @phase = :ready
  Window.focus("start")
}

// Repeats the practice if there is one, and otherwise starts an ordinary stop.
pub fn start_again() { start(@practice) }

pub action start(wanted: Practice?) {
  restart if running

  replay.stop()
  dismiss_toasts()
  @run = Run(@team.crew(), wanted)
  @caller = :player
  @has_rings = settings.wants_rings and @record.knows_crew()
  @phase = :calling
  @started_at = Clock.monotonic()
  @clock = F64(@run.start_time())
  @run.catch_up(tick(@clock))
  show_box()
  await run_clock(settings.pace.slowdown)
  if not @is_all_called {
    @phase = :stalled
    show_box()
    return
  }

  // The time is logged at once, since the player may start again while the car is still in sight.
  if outcome_of(@run, @has_rings) is some(outcome) { log(outcome) }
  await run_clock(driving_off_slowdown, beyond: driving_off)
  @phase = :reviewing
  show_box()
  replay()
}

// The big button is scrolled to as it takes the focus, which can push the box out of the window.
// Beside the board the box stays in view however far down the page is, but a result is at the top.
action show_box() {
  restart if running

  await next_draw()
  if @phase != :calling and not Window.matches_media(one_column) {
    Window.scroll_into_view("masthead")
  }

  Window.scroll_into_view("controls")
  Window.scroll_into_view("pit")
}

fn log(outcome: Outcome) {
  (before, for_team) = (@record, @team)
  @saved.change(it => it.add(for_team, outcome))
  :called(score) = outcome else return

  // The news goes in one toast, since a stack of them would cover the replay.
  var news = @record.stars().filter(star => not before.has(star)).map(star => "★ {star.label}.")
  if before.best is some(best) and score.time < best { news.push("Your best yet!") }
  if not news.is_empty() { toasts.show(news.join(" "), kind: :success) }
}

// News of the stop before would cover the box, and take its presses. widgets/toasts has no call for
// this, so each toast's own × is pressed.
fn dismiss_toasts() {
  buttons = ".toast button"
  for index in reverse 0..Window.find(buttons, "").size { Window.click_match(buttons, index) }
}

pub fn shout() {
  if @is_players_turn and @run.shout(time_shown()) { sound.play(:voice) }
}

pub fn hand_over() {
  if @is_players_turn { @run.hand_over(time_shown()) }
}

fn time_shown() -> Time {
  Time.of(tick(@clock)) else panic("a stop is given up once its time runs out")
}

pub fn has_just_started() -> Bool { Clock.monotonic() - @started_at < double_click_time }

// A pointer has come down on the big button or the box.
pub fn press(event: PointerEvent) {
  if event.button == 0 and not has_just_started() { shout() }
}

// Plays the stop at full speed, and then rests on the moment that the car was released.
pub action replay() {
  restart if running

  @clock = F64(first_moment)
  await run_clock(1.0, beyond: driving_off)
  await sleep(500ms)
  @clock = F64(@shown.leaving_time() else panic("only a finished stop is replayed"))
}

pub fn seek(time: Int) {
  replay.stop()
  @clock = F64(time)
}

pub fn watch(chosen: Caller) {
  @caller = chosen
  replay()
}

// Runs the clock until `beyond` hundredths after the car leaves, or else until time is up.
fn run_clock(slowdown: F64, beyond: Int = 0) {
  var last_frame = await Window.next_frame()
  while @clock < end_time(beyond) {
    frame = await Window.next_frame()

    // Frame times are in milliseconds. A hidden tab gets no frames, so a long gap is cut short.
    hundredths = min(frame - last_frame, 100.0) / 10.0
    next = min(@clock + hundredths / slowdown, end_time(beyond))
    if @is_waiting or (@is_handed_over and not @is_all_called) { @run.catch_up(tick(next)) }
    for cue in cues_between(@shown, @clock, next) { sound.play(cue) }
    @clock = next
    last_frame = frame
  }
}

fn end_time(beyond: Int) -> F64 {
  F64(@shown.leaving_time().map(time => time + beyond) else last_moment)
}
