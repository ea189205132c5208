import test_tabs { css, open_tab, wait }
import ./playing {
  choose_crew, clock, final_time, finish, messy_stop, open_game, open_game_with_metronome_timed,
  run_stop, shout_at, tidy_stop, wait_until,
}

with test_tabs

test "a first stop has no rings or delays, and later ones have rings that turn green one by one" {
  tab = open_game()
  tab.click("Bring the car in")
  expect tab.count(css(".timing-ring")) == 0 and tab.count(css(".delay")) == 0
  shout_at(tab, messy_stop)
  wait(10s)
  tab.click("Run it again")
  expect tab.texts(css(".delay"))[..4] == ["0.17", "0.19", "0.16", "0.18"]
  for (time, safe) in [("−0.20", 0), ("−0.19", 1), ("−0.17", 3), ("−0.16", 4)] {
    wait_until(tab, time)
    expect tab.count(css(".timing-ring")) == 4 and tab.count(css(".is-safe")) == safe
  }
}

test "the guns' rings turn green as each wheel's jacks allow, and the replay has no rings" {
  // Farah and Emil can be called from 0.06 and 0.07, Gus from 0.08 and Hana from 0.10.
  tab = open_game_with_metronome_timed()
  tab.click("Bring the car in")
  shout_at(tab, tidy_stop[..1])
  for (time, safe) in [("0.05", 0), ("0.06", 1), ("0.07", 2), ("0.09", 3), ("0.10", 4)] {
    wait_until(tab, time)
    expect tab.count(css(".timing-ring")) == 4 and tab.count(css(".is-safe")) == safe
  }

  shout_at(tab, tidy_stop[1..])
  wait(5s)
  tab.type("Moment of the stop", "5")
  expect tab.count(css(".tag[data-stage=poised]")) == 4 and tab.count(css(".timing-ring")) == 0
}

test "timing one crew shows its delays with the rings off, and gives nothing away about another" {
  tab = open_game_with_metronome_timed()
  choose_crew(tab, :hare)
  tab.click("Bring the car in")
  expect tab.count(css(".timing-ring")) == 0 and tab.count(css(".delay")) == 0
  choose_crew(tab, :metronome)
  tab.click("Timing rings")
  tab.click("Bring the car in")
  expect tab.count(css(".timing-ring")) == 0 and tab.count(css(".delay")) == 12
}

test "the hint beside the rings' switch follows the crew, and shows only while the switch is on" {
  hint = css(".settings small")
  tab = open_game()
  expect tab.texts(hint) == ["They appear once you've timed this crew."]
  tab.click("Timing rings")
  expect tab.count(hint) == 0

  tab.click("Timing rings")
  tab.click("Bring the car in")
  tab.press("c")
  finish(tab, [])
  expect tab.texts(hint) == ["Shout when they're all green."]
  tab.click("Timing rings")
  expect tab.count(hint) == 0
}

test "the slowest pace can win every star" {
  tab = open_game()
  tab.set_frame_rate(12)
  tab.type("Slow motion", "10× slower")
  run_stop(tab, tidy_stop)
  expect final_time(tab) == "1.72" and tab.count(css(".goals li.is-won")) == 3
}

test "a stop with rings doesn't win the last star, even if another tab switches them off" {
  tab = open_game()
  run_stop(tab, messy_stop)
  tab.click("Run it again")
  expect tab.is_disabled("Timing rings")
  open_game().click("Timing rings")
  shout_at(tab, tidy_stop)
  wait(10s)
  expect tab.count(css(".goals li.is-won")) == 2 and not tab.is_checked("Timing rings")
  tab.click("Run it again")
  expect tab.count(css(".timing-ring")) == 0
}

test "the pace is remembered, and sets how fast the clock runs" {
  tab = open_game()
  tab.type("Slow motion", "3× slower")
  tab.reload()
  tab.click("Bring the car in")
  wait(3020ms)
  expect clock(tab) == "0.40"
}

test "each pace is as much slower than life as its name says" {
  slowdown = each(3, 6, 10)
  tab = open_game()
  tab.type("Slow motion", "{slowdown}× slower")
  tab.click("Bring the car in")
  expect tab.is_disabled("Slow motion")
  wait(1s * slowdown + 20ms)
  expect clock(tab) == "0.40"
}

test "the sound can be switched off in the middle of a stop, and stays off" {
  set_time_limit(120s)
  tab = open_tab("/")
  tab.click("Bring the car in")
  tab.press("space")
  expect tab.is_visible("Shout 1: 0.44 too early") and tab.is_checked("Sound")
  tab.click("Sound")

  // The switch now has the focus, but Space is still a shout.
  tab.press("space")
  expect not tab.is_checked("Sound")
  tab.reload()
  expect not tab.is_checked("Sound") and tab.is_checked("Timing rings")
}
