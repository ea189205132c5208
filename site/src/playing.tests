// Helpers that play the page as a person would, by watching its clock.
import test_tabs { BrowserTab, css, open_tab, wait }
import ./crew { Team }

pub fn clock(tab: BrowserTab) -> Text { tab.texts(css(".clock")).join("") }
pub fn final_time(tab: BrowserTab) -> Text { tab.texts(css(".final-time")).join("") }

// The totals for work, late shouts, hold-ups and fumbles.
pub fn totals(tab: BrowserTab) -> List<Text> { tab.texts(css(".totals dd")) }

// What the list of crews gives as each one's best time.
pub fn best_times(tab: BrowserTab) -> List<Text> { tab.texts(css(".best")) }

// A hundredth lasts 60 ms in slow motion, so this many frames still show every one. The sound is
// off, since only Chromium can make it, and a test takes far longer there.
pub fn open_game() -> BrowserTab {
  tab = open_tab("/")
  tab.set_frame_rate(20)
  tab.store(:local, "two-second-stop.choices", `{"wants_sound": false}`)
  tab
}

// The same, for a player who has timed Metronome once, with a slow stop that won no star.
pub fn open_game_with_metronome_timed() -> BrowserTab {
  tab = open_game()
  tab.store(:local, "two-second-stop.logbook", `{"records": {"metronome": {"best": 300}}}`)
  tab
}

pub fn choose_crew(tab: BrowserTab, team: Team) { tab.click(css(".crews .team-{team.name}")) }

// At the quickest pace a hundredth lasts 30 ms, so it takes 40 frames a second to show every one.
pub fn set_quick_pace(tab: BrowserTab, frame_rate: Int = 10) {
  tab.type("Slow motion", "3× slower")
  tab.set_frame_rate(frame_rate)
}

fn hundredths(time: Str) -> Int {
  time.replace("−", "-").replace(".", "").to_int() else panic("{time} isn't a time")
}

// `frame` has to be shorter than a hundredth is at the chosen pace.
pub fn wait_until(tab: BrowserTab, time: Str, frame: Duration = 50ms) {
  while clock(tab) != time {
    left = hundredths(time) - hundredths(clock(tab))
    expect left > 0
    wait(frame * left)
  }
}

pub fn shout_at(tab: BrowserTab, times: [Str], frame: Duration = 50ms) {
  for time in times {
    wait_until(tab, time, frame: frame)
    tab.press("space")
  }
}

// The names of the mechanics who are at one stage.
pub fn who_is(tab: BrowserTab, stage: Str) -> List<Text> {
  tab.texts(css(".tag[data-stage={stage}] .name"))
}

pub type Column = number | verdict | par | cost

// What one column of the list of shouts says, from the first shout to the last.
pub fn shouts_column(tab: BrowserTab, column: Column) -> List<Text> {
  tab.texts(css(".shouts tbody tr > :nth-child({Int(column) + 1})"))
}

// The numbers of the shouts that have a mark.
pub fn marked(tab: BrowserTab, mark: Str) -> List<Text> {
  tab.texts(css(".shouts tr:has(.{mark}) > :first-child"))
}

// The numbers in an attribute, such as those of a transform.
pub fn numbers(tab: BrowserTab, selector: Str, name: Str) -> List<F64> {
  text = (tab.attribute(css(selector), name) else "").replace("(", " ").replace(")", " ")
  text.words().list().filter_map(word => word.to_float())
}

// Starts a stop, shouts at the given times and waits for the car to go.
pub fn run_stop(tab: BrowserTab, times: [Str]) {
  tab.click(css(".big:not(.go)"))
  finish(tab, times)
}

// The same, for a stop or a practice that's under way.
pub fn finish(tab: BrowserTab, times: [Str], frame: Duration = 50ms) {
  shout_at(tab, times, frame: frame)
  for _ in 0..20 {
    if tab.is_visible("Full speed") { return }
    wait(1s)
  }

  panic("the stop never ended")
}

// With Metronome, this has a late shout, a fumble and a hold-up, and the car leaves at 2.39.
pub const messy_stop: List<Text> = ["−0.16", "0.30", "0.70", "1.00", "2.00"]

// With Metronome, this is the coach's 1.72.
pub const tidy_stop: List<Text> = ["−0.16", "0.10", "0.37", "0.99", "1.33"]

// With Scratch, each of these is spot on, and yet the car leaves at 2.14.
const spot_on_stop: List<Text> = ["−0.22", "0.11", "0.45", "1.17", "1.63"]

// From shout 3 of the spot-on stop, these take 1.90.
pub const better_ending: List<Text> = ["0.25", "0.46", "1.02", "1.31", "1.48"]

pub fn open_game_after_tidy_stop() -> BrowserTab {
  tab = open_game()
  run_stop(tab, tidy_stop)
  tab
}

// A game in which the spot-on stop has just been called.
pub fn open_game_after_spot_on_stop() -> BrowserTab {
  tab = open_game()
  choose_crew(tab, :scratch)
  run_stop(tab, spot_on_stop)
  tab
}

// Shouting all the time makes for many shouts, and the longest verdicts.
pub fn shout_to_the_end(tab: BrowserTab) {
  for _ in 0..100 {
    if tab.is_visible("Full speed") { return }
    tab.press("space")
    wait(200ms)
  }
}

pub fn open_game_on_phone_after_many_shouts() -> BrowserTab {
  tab = open_game()
  tab.resize(340, 740)
  set_quick_pace(tab)
  choose_crew(tab, :crosswind)
  tab.click("Bring the car in")
  wait(1700ms)
  shout_to_the_end(tab)
  tab
}
