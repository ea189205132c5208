// Helpers that play the page as a person would, by watching its clock.
import test_tabs { BrowserTab, becomes_true, css, wait }

pub fn clock(tab: BrowserTab) -> Text { tab.texts(css(".clock")).join("") }

pub fn wait_until(tab: BrowserTab, time: Str) {
  for _ in 0..2000 {
    if clock(tab) == time { return }
    wait(40ms)
  }

  panic("the clock never read {time}")
}

pub fn shout_at(tab: BrowserTab, times: [Str]) {
  for time in times {
    wait_until(tab, time)
    tab.press("space")
  }
}

// The names of the mechanics who are at one stage.
pub fn who_is(tab: BrowserTab, stage: Str) -> List<Text> {
  tab.texts(css(".name-tag[data-stage={stage}]"))
}

// Starts a stop, shouts at the given times and waits for the car to go.
pub fn run_stop(tab: BrowserTab, times: [Str]) {
  tab.click(css(".big"))
  shout_at(tab, times)
  expect becomes_true(20s, () => tab.is_visible("Run it again"))
}

// With Metronome, this has a late shout, a fumble and a hold-up, and the car leaves at 2.39.
pub const messy_stop: List<Text> = ["−0.16", "0.30", "0.70", "1.00", "2.00"]
