import test_tabs { BrowserTab, css, wait }
import ./playing {
  choose_crew, clock, final_time, messy_stop, open_game, open_game_after_tidy_stop, run_stop,
  shout_at, tidy_stop, totals, wait_until, who_is,
}

with test_tabs

test "a finished stop is replayed at full speed, and rests on its last moment" {
  tab = open_game()
  run_stop(tab, messy_stop)
  expect tab.is_visible("Replay")
  wait(5s)
  expect clock(tab) == "2.39" and not tab.is_visible("Replay")

  // Two seconds take the clock from −0.60 to 1.40.
  tab.click("Full speed")
  wait(2s)
  expect clock(tab) == "1.40" and who_is(tab, "fumbling") == ["Emil", "Farah", "Gus", "Hana"]
}

test "the slider and the chain's links stop the replay at a moment" {
  tab = open_game()
  run_stop(tab, messy_stop)
  tab.type("Moment of the stop", "60")
  wait(5s)
  expect clock(tab) == "0.60" and who_is(tab, "poised") == ["Ivo", "Jun", "Kofi", "Lena"]
  expect tab.attribute(css(".playhead"), "x1") == some("60")
  tab.click("Gus tightens the rear left")
  expect clock(tab) == "1.47" and tab.value("Moment of the stop") == "147"
}

test "the coach's stop can be watched, and the player's is still there afterward" {
  tab = open_game()
  run_stop(tab, messy_stop)
  tab.click("The coach's stop")
  wait(5s)
  expect clock(tab) == "1.72" and totals(tab) == ["1.60", "0.00", "0.12", "0.00"]
  expect final_time(tab) == "2.39"
  tab.click("Your stop")
  expect totals(tab) == ["1.60", "0.37", "0.12", "0.30"]
}

test "a new stop in the middle of the coach's replay is the player's own, in slow motion" {
  tab = open_game()
  run_stop(tab, messy_stop)
  tab.click("The coach's stop")
  wait(1s)
  tab.click("Run it again")
  wait(6075ms)
  expect clock(tab) == "0.41" and who_is(tab, "poised").size == 4
  expect tab.count(css(".attempt")) == 0 and tab.count(css(".totals")) == 0
}

test "a restart forgets the shouts so far, and Space then shouts and doesn't restart again" {
  tab = open_game()
  tab.click("Bring the car in")
  shout_at(tab, ["−0.16", "0.10"])
  tab.click("Restart")
  expect clock(tab) == "−0.60" and tab.count(css(".attempt")) == 0
  wait_until(tab, "−0.10")
  tab.press("space")
  expect clock(tab) == "−0.10" and tab.is_visible("Shout 1: 0.06 late")
}

test "a double click on the big button starts a stop, and doesn't shout" {
  set_time_limit(120s)
  tab = open_game()
  for label in ["Bring the car in", "Run it again"] {
    tab.click(label)
    wait(150ms)
    tab.click("Go!")
    expect tab.count(css(".shout")) == 0 and who_is(tab, "poised").size == 4
    shout_at(tab, tidy_stop)
    wait(5s)
    expect final_time(tab) == "1.72" and tab.count(css(".shouts tbody tr")) == 5
  }
}

type Start = big_button | restart_button | key

fn start_by(tab: BrowserTab, start: Start) {
  match start {
    :big_button => {
      choose_crew(tab, :hare)
      choose_crew(tab, :metronome)
      tab.click("Bring the car in")
    }
    :restart_button => tab.click("Restart")
    :key => tab.press("r")
  }
}

test "a click or a tap is a shout from half a second after any start, at any pace" {
  set_time_limit(120s)
  tab = open_game()
  tab.type("Slow motion", "{each(3, 6, 10)}× slower")
  for start in Start.all {
    for target in ["Go!", css(".scene")] {
      start_by(tab, start)
      for pause in [0ms, 150ms, 340ms] {
        wait(pause)
        tab.click(target)
        tab.tap(target)
        expect tab.count(css(".shout")) == 0
      }

      wait(20ms)
      if start == :key { tab.tap(target) } else { tab.click(target) }
      expect tab.count(css(".shout")) == 1
    }
  }
}

test "the keyboard shouts at once, after any start" {
  set_time_limit(120s)
  pause = each(0ms, 150ms)
  tab = open_game()
  for start in Start.all {
    for key in ["space", "enter"] {
      start_by(tab, start)
      wait(pause)
      tab.press_in("Go!", key)
      expect tab.count(css(".shout")) == 1
    }
  }
}

test "after “Run it again”, Space shouts at 0.15 s, and a click at 0.6 s" {
  tab = open_game_after_tidy_stop()
  tab.click("Run it again")
  wait(150ms)
  if each(true, false) {
    tab.press("space")
  } else {
    wait(450ms)
    tab.click(css(".scene"))
  }

  expect tab.count(css(".shout")) == 1
}

test "a click on the box during a replay isn't a shout" {
  tab = open_game()
  run_stop(tab, messy_stop)
  tab.click(css(".scene"))
  expect tab.count(css(".shouts tbody tr")) == 5 and final_time(tab) == "2.39"
}

test "the coach's button ignores a click for half a second, but not the keyboard" {
  tab = open_game()
  tab.click("Bring the car in")
  wait(490ms)
  tab.click("Coach, finish it")
  expect tab.is_visible("Go!")
  wait(20ms)
  tab.click("Coach, finish it")
  expect tab.is_visible("The coach has it")

  // Enter has to shout in the next stop, and not hand that over too.
  tab.press("r")
  expect tab.is_focused("Go!")
  tab.press_in("Coach, finish it", "enter")
  expect tab.is_visible("The coach has it")
}
