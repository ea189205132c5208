// Helpers that play the page as a person would, by watching its clock.
import test_tabs { BrowserTab, css, wait }

pub fn clock(tab: BrowserTab) -> Text { tab.texts(css(".clock")).join("") }

pub fn wait_until(tab: BrowserTab, time: Str) {
  for _ in 0..2000 {
    if clock(tab) == time { return }
    wait(40ms)
  }

  panic("the clock never read {time}")
}

pub fn shout_at(tab: BrowserTab, times: [Str]) {
  for time in times {
    wait_until(tab, time)
    tab.press("space")
  }
}

// The names of the mechanics who are at one stage.
pub fn who_is(tab: BrowserTab, stage: Str) -> List<Text> {
  tab.texts(css(".name-tag[data-stage={stage}]"))
}
