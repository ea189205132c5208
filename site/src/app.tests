import test_tabs { BrowserTab, css, wait }
import ./playing {
  best_times, better_ending, clock, final_time, finish, numbers, open_game,
  open_game_after_spot_on_stop, open_game_after_tidy_stop, open_game_with_metronome_timed, run_stop,
  set_quick_pace, shout_at, tidy_stop, wait_until, who_is,
}

with test_tabs

fn car_x(tab: BrowserTab) -> F64 { numbers(tab, ".car", "transform")[0] }

test "five good shouts send the car away in 1.72" {
  tab = open_game()
  tab.click("Bring the car in")
  expect clock(tab) == "−0.60" and who_is(tab, "poised") == ["Ada", "Bruno", "Chen", "Dara"]
  shout_at(tab, tidy_stop)
  expect tab.is_visible("0 of 4 tight") and tab.count(css(".is-lit")) == 0
  wait_until(tab, "1.48")
  expect tab.is_visible("2 of 4 tight") and tab.count(css(".is-lit")) == 2
  expect tab.count(css(".is-clear")) == 0
  wait_until(tab, "1.72")
  expect tab.is_visible("4 of 4 tight") and tab.count(css(".is-clear")) == 1
  wait(3s)
  expect tab.is_visible("Run it again")
}

test "the car stands until its last jack is down, though the rear one was down long before" {
  tab = open_game()
  tab.click("Bring the car in")
  expect car_x(tab) < 0.0

  // The rear jack is down at 1.71, but Chen and Ada fumble, and Ada isn't done until 2.00.
  shout_at(tab, ["−0.16", "0.10", "0.37", "0.99", "1.32"])
  for time in ["1.32", "1.72", "1.85", "1.99"] {
    wait_until(tab, time)
    expect car_x(tab) == 0.0 and tab.count(css(".is-clear")) == 0
  }

  // The clock stops as the car goes.
  wait(500ms)
  expect car_x(tab) > 0.0 and tab.count(css(".is-clear")) == 1 and clock(tab) == "2.00"
}

test "a dial fills as the work goes on" {
  tab = open_game()
  tab.click("Bring the car in")
  shout_at(tab, ["−0.16"])

  // Only Bruno is still lifting, with one of his twenty hundredths to go.
  wait_until(tab, "0.22")
  (filled, _) = (tab.attribute(css(".dial-fill"), "stroke-dasharray") else "").cut(' ')
  expect filled.to_float() is some(part) and 0.95 <= part <= 1.0
}

test "the stop plays six times slower than life" {
  tab = open_game()
  tab.click("Bring the car in")
  wait(6075ms)
  expect clock(tab) == "0.41"
}

test "whoever is called too early fumbles, and the rest get to work" {
  tab = open_game()
  tab.click("Bring the car in")
  shout_at(tab, ["−0.16", "0.09"])
  wait_until(tab, "0.30")
  expect tab.is_visible("Shout 2: 0.01 too early")
  expect who_is(tab, "fumbling") == ["Hana"] and tab.is_visible("Fumble!")
  expect who_is(tab, "working") == ["Emil", "Farah", "Gus"]
  expect who_is(tab, "poised") == ["Ivo", "Jun", "Kofi"]
}

test "a shout that's put off by as much as it was too early is spot on" {
  // At 0.02 only Emil and Farah are poised, and they could be called from 0.07. But by then Gus and
  // Hana are poised too, and Hana would fumble until 0.10.
  tab = open_game()
  tab.click("Bring the car in")
  shout_at(tab, ["−0.16", "0.02"])
  expect tab.texts(css(".latest-shout")) == ["Shout 2: 0.08 too early"]
  tab.click("Restart")
  shout_at(tab, ["−0.16", "0.10"])
  expect tab.texts(css(".latest-shout")) == ["Shout 2: spot on"]
}

test "a press shouts once, as it goes down" {
  set_time_limit(120s)
  tab = open_game()
  tab.click("Bring the car in")
  wait_until(tab, "−0.16")
  tab.point_at("Go!", 20.0, 20.0)
  tab.pointer_down()
  expect who_is(tab, "reacting").size == 4
  wait_until(tab, "0.05")
  tab.pointer_up()
  expect who_is(tab, "poised") == ["Emil", "Farah", "Gus", "Hana"]
}

test "Enter on the button shouts, and so does a click on the box" {
  tab = open_game()
  tab.press("space")
  wait_until(tab, "−0.16")
  tab.press("enter")
  wait_until(tab, "0.10")
  tab.click(css(".scene"))
  expect who_is(tab, "reacting") == ["Emil", "Farah", "Gus", "Hana"]
}

test "the right button isn't a shout" {
  tab = open_game()
  tab.click("Bring the car in")
  wait(1s)
  tab.right_click(css(".scene"))
  tab.right_click("Go!")
  expect who_is(tab, "poised").size == 4
}

test "between stops, Space works the control that has the focus, and otherwise starts one" {
  tab = open_game()
  tab.press_in("Timing rings", "space")
  expect not tab.is_checked("Timing rings") and tab.is_visible("Bring the car in")
  tab.click(css(".scene"))
  tab.press("space")
  expect tab.is_visible("Go!")
}

test "a car that's never called stays in the box, and the next stop starts afresh" {
  tab = open_game()
  tab.set_frame_rate(10)
  tab.click("Bring the car in")
  tab.press("space")
  wait(70s)
  expect clock(tab) == "10.00"
    and tab.attribute(css(".car"), "transform") == some("translate(0.0 0.0)")
  expect tab.is_visible("The car is still in the box")

  // It's too late to shout now, and a stop that's given up isn't logged.
  tab.click(css(".scene"))
  expect who_is(tab, "poised") == ["Emil", "Farah", "Gus", "Hana"]
  expect best_times(tab)[0] == "new" and tab.count(css(".notebook")) == 0
  tab.click("Run it again")
  expect clock(tab) == "−0.60" and who_is(tab, "poised").size == 4
}

test "a stop that's called in its last hundredth is played to its end, and counts" {
  set_time_limit(120s)
  tab = open_game()
  tab.click("Bring the car in")
  shout_at(tab, ["−0.16", "0.10", "0.37", "0.99", "9.99"])
  wait_until(tab, "10.37")
  expect car_x(tab) == 0.0 and best_times(tab)[0] == "new"
  wait(3s)
  expect final_time(tab) == "10.38" and best_times(tab)[0] == "10.38"
  expect not tab.is_visible("The car is still in the box")
}

test "R starts the stop over, but the browser keeps its own Ctrl+R" {
  tab = open_game()
  tab.click("Bring the car in")
  shout_at(tab, ["−0.16"])
  tab.press("ctrl+r")
  expect clock(tab) == "−0.16"
  tab.press("r")
  expect clock(tab) == "−0.60" and who_is(tab, "poised").size == 4
}

test "every screen fits a phone" {
  set_time_limit(120s)
  tab = open_game()
  tab.resize(360, 740)
  expect not tab.overflows_horizontally(css("html"))
  run_stop(tab, tidy_stop)
  expect not tab.overflows_horizontally(css("html"))
  tab.click("Run it again")
  expect not tab.overflows_horizontally(css("html"))
}

fn is_in_view(tab: BrowserTab, selector: Str, window_height: Int) -> Bool {
  box = tab.bounding_box(css(selector))
  box.y >= -1.0 and box.y + box.height <= F64(window_height) + 1.0
}

test "a phone on its side shows the whole crew during a stop" {
  set_time_limit(120s)
  tab = open_game()
  tab.resize(844, 390)
  tab.click("Bring the car in")
  expect is_in_view(tab, ".scene", 390)
}

// Phones either way up, tablets and laptops, and each side of the widths where the layout changes.
const windows = [
  (320, 480), (360, 640), (568, 320), (667, 331), (844, 390), (900, 600), (901, 400), (932, 430),
  (768, 1024), (1024, 500), (1280, 560), (1366, 650), (1920, 950),
]

test "a stop starts with the box and its button in view, in any window and from anywhere in it" {
  set_time_limit(120s)
  tab = open_game()
  for (width, height) in windows {
    tab.resize(width, height)
    for distance in [-5000.0, 5000.0] {
      tab.scroll_by(css("main"), 0.0, distance)
      tab.press("r")
      expect is_in_view(tab, ".pit", height) and is_in_view(tab, ".go", height)
      expect not tab.overflows_horizontally(css("html"))
    }
  }
}

test "so does a practice, from its button far down the page, and no toast covers the box" {
  set_time_limit(120s)
  tab = open_game_after_spot_on_stop()
  tab.resize(667, 331)
  expect tab.is_visible("★ A stop with no fumbles.")
  tab.press_in("Practice from shout 3", "enter")
  expect is_in_view(tab, ".pit", 331) and not tab.is_visible("★ A stop with no fumbles.")
  for (width, height) in windows {
    tab.resize(width, height)
    tab.scroll_by(css("main"), 0.0, 5000.0)
    tab.press("r")
    expect is_in_view(tab, ".pit.is-practice", height) and is_in_view(tab, ".go", height)
    expect not tab.overflows_horizontally(css("html"))
  }
}

test "a toast about the last stop doesn't cover the next, which gets its own as the car leaves" {
  set_time_limit(120s)
  tab = open_game()
  tab.resize(667, 331)
  run_stop(tab, ["−0.16", "0.09", "0.63", "1.25", "1.59"])
  expect tab.is_visible("★ Under two seconds. ★ Under two seconds without timing rings.")
  tab.tap("Run it again")
  wait_until(tab, "−0.16")
  expect not tab.is_visible(css(".toast"))
  tab.finger_down(css(".pit"), 105.0, 75.0)
  tab.finger_up()
  expect tab.is_visible("Shout 1: spot on")
  shout_at(tab, tidy_stop[1..])
  wait_until(tab, "1.72")
  wait(100ms)
  expect tab.is_visible("★ A stop with no fumbles. Your best yet!")
    and tab.is_visible("That's everyone")
}

test "the coach's button fits any window, and the buttons stay put whoever's turn it is" {
  set_time_limit(120s)
  tab = open_game_after_spot_on_stop()
  set_quick_pace(tab)
  tab.press_in("Practice from shout 3", "enter")
  for (width, height) in windows {
    tab.resize(width, height)
    tab.scroll_by(css("main"), 0.0, 5000.0)
    tab.press("r")
    expect is_in_view(tab, ".hand-over", height)
    buttons = tab.bounding_boxes(css(".controls button"))
    expect tab.is_visible("Wait for shout 2") and buttons.size == 3
    expect buttons.all(button => button.x >= 0.0 and button.x + button.width <= F64(width))
    wait(1100ms)
    expect tab.is_visible("Go!") and tab.bounding_boxes(css(".controls button")) == buttons
    tab.press("c")
    expect tab.is_visible("The coach has it")
    expect tab.bounding_boxes(css(".controls button")) == buttons
    expect not tab.overflows_horizontally(css(".go"))
  }
}

test "the replay starts with the box in view on a phone on its side" {
  set_time_limit(120s)
  tab = open_game()
  tab.resize(667, 331)
  set_quick_pace(tab)
  tab.click("Bring the car in")
  while tab.count(css(".go[aria-disabled=true]")) == 0 {
    wait(1500ms)
    tab.press("space")
  }

  wait(3s)
  expect tab.is_visible("Replay") and is_in_view(tab, ".pit", 331)
}

fn expect_end_in_view(tab: BrowserTab, window_height: Int) {
  for selector in [".board > [role=status]", ".pit", "#start"] {
    expect is_in_view(tab, selector, window_height)
  }

  button = tab.bounding_box(css("#start"))
  expect button.x + button.width <= tab.bounding_box(css(".board")).x - 10.0
}

test "on a laptop, a practice from far down the page ends with its result in view, as does a stop" {
  set_time_limit(180s)
  (width, height) = each((1536, 730), (1366, 650))
  tab = open_game_after_spot_on_stop()
  tab.resize(width, height)
  tab.scroll_by(css("main"), 0.0, 5000.0)
  tab.click("Practice from shout 3")
  finish(tab, better_ending)
  expect tab.texts(css(".final-time, .comparison b")) == ["1.90", "1.84", "2.14"]
  expect_end_in_view(tab, height)

  tab.click("Whole stop")
  tab.press("c")
  tab.set_frame_rate(10)
  tab.scroll_by(css("main"), 0.0, 5000.0)
  finish(tab, [])
  expect final_time(tab) == "1.84"
  expect_end_in_view(tab, height)
}

// A practice's review has the most controls, and the tallest result if it was handed over.
test "so does a practice in the smallest windows that have the board beside the box" {
  set_time_limit(180s)
  (width, height) = each((901, 316), (901, 340), (901, 621), (1024, 500))
  tab = open_game_after_spot_on_stop()
  tab.resize(width, height)
  set_quick_pace(tab)
  tab.press_in("Practice from shout 5", "enter")
  wait(1100ms)
  tab.press("c")
  tab.scroll_by(css("main"), 0.0, 5000.0)
  finish(tab, [])
  expect_end_in_view(tab, height)
  expect tab.bounding_box("Moment of the stop").width >= 60.0
}

test "and so does a stop that's given up" {
  set_time_limit(180s)
  tab = open_game_with_metronome_timed()
  tab.resize(1280, 560)
  set_quick_pace(tab)
  tab.click("Bring the car in")
  tab.scroll_by(css("main"), 0.0, 5000.0)
  wait(33s)
  expect tab.is_visible("The car is still in the box")
  expect_end_in_view(tab, 560)
}

test "a hidden tab holds the stop where it was" {
  tab = open_game()
  tab.click("Bring the car in")
  wait_until(tab, "−0.30")
  tab.hide()
  wait(1m)
  tab.show()
  shout_at(tab, ["−0.16"])
  expect tab.is_visible("Shout 1: spot on")
}

test "holding Space down is one shout" {
  tab = open_game()
  tab.click("Bring the car in")
  wait_until(tab, "−0.16")
  tab.key_down("space")
  wait_until(tab, "0.05")
  tab.key_repeat("space")
  tab.key_up("space")
  expect who_is(tab, "poised") == ["Emil", "Farah", "Gus", "Hana"]
}

test "nothing breaks under random use after a stop" {
  set_time_limit(120s)
  tab = open_game_after_tidy_stop()
  tab.run_random_steps(60)
}
