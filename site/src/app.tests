import test_tabs { BrowserTab, css, wait }
import ./playing {
  best_times, clock, final_time, numbers, open_game, open_game_after_tidy_stop, shout_at, tidy_stop,
  wait_until, who_is,
}

with test_tabs

fn car_x(tab: BrowserTab) -> F64 { numbers(tab, ".car", "transform")[0] }

test "five good shouts send the car away in 1.72" {
  tab = open_game()
  tab.click("Bring the car in")
  expect clock(tab) == "−0.60" and who_is(tab, "poised") == ["Ada", "Bruno", "Chen", "Dara"]
  shout_at(tab, tidy_stop)
  expect tab.is_visible("0 of 4 tight") and tab.count(css(".is-lit")) == 0
  wait_until(tab, "1.48")
  expect tab.is_visible("2 of 4 tight") and tab.count(css(".is-lit")) == 2
  expect tab.count(css(".is-clear")) == 0
  wait_until(tab, "1.72")
  expect tab.is_visible("4 of 4 tight") and tab.count(css(".is-clear")) == 1
  wait(3s)
  expect tab.is_visible("Run it again")
}

test "the car stands until its last jack is down, though the rear one was down long before" {
  tab = open_game()
  tab.click("Bring the car in")
  expect car_x(tab) < 0.0

  // The rear jack is down at 1.71, but Chen and Ada fumble, and Ada isn't done until 2.00.
  shout_at(tab, ["−0.16", "0.10", "0.37", "0.99", "1.32"])
  for time in ["1.32", "1.72", "1.85", "1.99"] {
    wait_until(tab, time)
    expect car_x(tab) == 0.0 and tab.count(css(".is-clear")) == 0
  }

  // The clock stops as the car goes.
  wait(500ms)
  expect car_x(tab) > 0.0 and tab.count(css(".is-clear")) == 1 and clock(tab) == "2.00"
}

test "a dial fills as the work goes on" {
  tab = open_game()
  tab.click("Bring the car in")
  shout_at(tab, ["−0.16"])

  // Only Bruno is still lifting, with one of his twenty hundredths to go.
  wait_until(tab, "0.22")
  (filled, _) = (tab.attribute(css(".dial-fill"), "stroke-dasharray") else "").cut(' ')
  expect filled.to_float() is some(part) and 0.95 <= part <= 1.0
}

test "the stop plays six times slower than life" {
  tab = open_game()
  tab.click("Bring the car in")
  wait(6075ms)
  expect clock(tab) == "0.41"
}

test "whoever is called too early fumbles, and the rest get to work" {
  tab = open_game()
  tab.click("Bring the car in")
  shout_at(tab, ["−0.16", "0.09"])
  wait_until(tab, "0.30")
  expect tab.is_visible("Shout 2: 0.01 too early")
  expect who_is(tab, "fumbling") == ["Hana"] and tab.is_visible("Fumble!")
  expect who_is(tab, "working") == ["Emil", "Farah", "Gus"]
  expect who_is(tab, "poised") == ["Ivo", "Jun", "Kofi"]
}

test "a shout that's put off by as much as it was too early is spot on" {
  // At 0.02 only Emil and Farah are poised, and they could be called from 0.07. But by then Gus and
  // Hana are poised too, and Hana would fumble until 0.10.
  tab = open_game()
  tab.click("Bring the car in")
  shout_at(tab, ["−0.16", "0.02"])
  expect tab.texts(css(".latest-shout")) == ["Shout 2: 0.08 too early"]
  tab.click("Restart")
  shout_at(tab, ["−0.16", "0.10"])
  expect tab.texts(css(".latest-shout")) == ["Shout 2: spot on"]
}

test "a press shouts once, as it goes down" {
  set_time_limit(120s)
  tab = open_game()
  tab.click("Bring the car in")
  wait_until(tab, "−0.16")
  tab.point_at("Go!", 20.0, 20.0)
  tab.pointer_down()
  expect who_is(tab, "reacting").size == 4
  wait_until(tab, "0.05")
  tab.pointer_up()
  expect who_is(tab, "poised") == ["Emil", "Farah", "Gus", "Hana"]
}

test "Enter on the button shouts, and so does a click on the box" {
  tab = open_game()
  tab.press("space")
  wait_until(tab, "−0.16")
  tab.press("enter")
  wait_until(tab, "0.10")
  tab.click(css(".scene"))
  expect who_is(tab, "reacting") == ["Emil", "Farah", "Gus", "Hana"]
}

test "a click of the mouse's right button isn't a shout" {
  tab = open_game()
  tab.click("Bring the car in")
  wait(1s)
  tab.right_click(css(".scene"))
  tab.right_click("Go!")
  expect who_is(tab, "poised").size == 4
}

test "between stops, Space works the control that has the focus, and otherwise starts one" {
  tab = open_game()
  tab.press_in("Timing rings", "space")
  expect not tab.is_checked("Timing rings") and tab.is_visible("Bring the car in")
  tab.click(css(".scene"))
  tab.press("space")
  expect tab.is_visible("Go!")
}

test "a car that's never called stays in the box, and the next stop starts afresh" {
  tab = open_game()
  tab.set_frame_rate(10)
  tab.click("Bring the car in")
  tab.press("space")
  wait(70s)
  expect clock(tab) == "10.00"
    and tab.attribute(css(".car"), "transform") == some("translate(0.0 0.0)")
  expect tab.is_visible("The car is still in the box")

  // It's too late to shout now, and a stop that's given up isn't logged.
  tab.click(css(".scene"))
  expect who_is(tab, "poised") == ["Emil", "Farah", "Gus", "Hana"]
  expect best_times(tab)[0] == "new" and tab.count(css(".notebook")) == 0
  tab.click("Run it again")
  expect clock(tab) == "−0.60" and who_is(tab, "poised").size == 4
}

test "a stop that's called in its last hundredth is played to its end, and counts" {
  set_time_limit(120s)
  tab = open_game()
  tab.click("Bring the car in")
  shout_at(tab, ["−0.16", "0.10", "0.37", "0.99", "9.99"])
  wait_until(tab, "10.37")
  expect car_x(tab) == 0.0 and best_times(tab)[0] == "new"
  wait(3s)
  expect final_time(tab) == "10.38" and best_times(tab)[0] == "10.38"
  expect not tab.is_visible("The car is still in the box")
}

test "R starts the stop over, but the browser keeps its own Ctrl+R" {
  tab = open_game()
  tab.click("Bring the car in")
  shout_at(tab, ["−0.16"])
  tab.press("ctrl+r")
  expect clock(tab) == "−0.16"
  tab.press("r")
  expect clock(tab) == "−0.60" and who_is(tab, "poised").size == 4
}

test "a hidden tab holds the stop where it was" {
  tab = open_game()
  tab.click("Bring the car in")
  wait_until(tab, "−0.30")
  tab.hide()
  wait(1m)
  tab.show()
  shout_at(tab, ["−0.16"])
  expect tab.is_visible("Shout 1: spot on")
}

test "holding Space down is one shout" {
  tab = open_game()
  tab.click("Bring the car in")
  wait_until(tab, "−0.16")
  tab.key_down("space")
  wait_until(tab, "0.05")
  tab.key_repeat("space")
  tab.key_up("space")
  expect who_is(tab, "poised") == ["Emil", "Farah", "Gus", "Hana"]
}

test "nothing breaks under random use after a stop" {
  set_time_limit(120s)
  tab = open_game_after_tidy_stop()
  tab.run_random_steps(60)
}
