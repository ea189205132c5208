import test_tabs { css, open_tab, wait }
import ./playing { clock, messy_stop, open_game, run_stop, shout_at, tidy_stop, wait_until }

with test_tabs

test "a first stop has no rings or delays, and later ones have rings that turn green one by one" {
  tab = open_game()
  tab.click("Bring the car in")
  expect tab.count(css(".timing-ring")) == 0 and tab.count(css(".delay")) == 0
  shout_at(tab, messy_stop)
  wait(10s)
  tab.click("Run it again")
  expect tab.texts(css(".delay"))[..4] == ["0.17", "0.19", "0.16", "0.18"]
  for (time, safe) in [("−0.20", 0), ("−0.19", 1), ("−0.17", 3), ("−0.16", 4)] {
    wait_until(tab, time)
    expect tab.count(css(".timing-ring")) == 4 and tab.count(css(".is-safe")) == safe
  }
}

test "a stop with rings doesn't win the last star, even if another tab switches them off" {
  tab = open_game()
  run_stop(tab, messy_stop)
  tab.click("Run it again")
  expect tab.is_disabled("Timing rings")
  open_game().click("Timing rings")
  shout_at(tab, tidy_stop)
  wait(10s)
  expect tab.count(css(".goals li.is-won")) == 2 and not tab.is_checked("Timing rings")
  tab.click("Run it again")
  expect tab.count(css(".timing-ring")) == 0
}

test "the pace is remembered, and sets how fast the clock runs" {
  tab = open_game()
  tab.type("Slow motion", "3× slower")
  tab.reload()
  tab.click("Bring the car in")
  wait(3020ms)
  expect clock(tab) == "0.40"
}

test "each pace is as much slower than life as its name says" {
  slowdown = each(3, 6, 10)
  tab = open_game()
  tab.type("Slow motion", "{slowdown}× slower")
  tab.click("Bring the car in")
  expect tab.is_disabled("Slow motion")
  wait(1s * slowdown + 20ms)
  expect clock(tab) == "0.40"
}

test "the sound can be switched off in the middle of a stop, and stays off" {
  set_time_limit(120s)
  tab = open_tab("/")
  tab.click("Bring the car in")
  tab.press("space")
  expect tab.is_visible("Shout 1: 0.44 too early") and tab.is_checked("Sound")
  tab.click("Sound")

  // The switch now has the focus, but Space is still a shout.
  tab.press("space")
  expect not tab.is_checked("Sound")
  tab.reload()
  expect not tab.is_checked("Sound") and tab.is_checked("Timing rings")
}
