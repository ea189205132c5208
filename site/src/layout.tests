// What fits and what's in view, in windows of many sizes.
import test_tabs { BrowserTab, css, wait }
import ./playing {
  better_ending, final_time, finish, open_game, open_game_after_spot_on_stop,
  open_game_on_phone_after_many_shouts, open_game_with_metronome_timed, run_stop, set_quick_pace,
  tidy_stop,
}

with test_tabs

test "every screen fits a phone" {
  set_time_limit(120s)
  tab = open_game()
  tab.resize(360, 740)
  expect not tab.overflows_horizontally(css("html"))
  run_stop(tab, tidy_stop)
  expect not tab.overflows_horizontally(css("html"))
  tab.click("Run it again")
  expect not tab.overflows_horizontally(css("html"))
}

fn is_in_view(tab: BrowserTab, selector: Str, window_height: Int) -> Bool {
  box = tab.bounding_box(css(selector))
  box.y >= -1.0 and box.y + box.height <= F64(window_height) + 1.0
}

test "a phone on its side shows the whole crew during a stop" {
  set_time_limit(120s)
  tab = open_game()
  tab.resize(844, 390)
  tab.click("Bring the car in")
  expect is_in_view(tab, ".scene", 390)
}

// Phones either way up, tablets and laptops, and each side of the widths where the layout changes.
const windows = [
  (320, 480), (360, 640), (568, 320), (667, 331), (844, 390), (900, 600), (901, 400), (932, 430),
  (768, 1024), (1024, 500), (1280, 560), (1366, 650), (1920, 950),
]

test "a stop starts with the box and its button in view, in any window and from anywhere in it" {
  set_time_limit(120s)
  tab = open_game()
  for (width, height) in windows {
    tab.resize(width, height)
    for distance in [-5000.0, 5000.0] {
      tab.scroll_by(css("main"), 0.0, distance)
      tab.press("r")
      expect is_in_view(tab, ".pit", height) and is_in_view(tab, ".go", height)
      expect not tab.overflows_horizontally(css("html"))
    }
  }
}

test "a practice starts with the box and its button in view, in any window and from far down it" {
  set_time_limit(120s)
  tab = open_game_after_spot_on_stop()
  tab.resize(667, 331)
  tab.press_in("Practice from shout 3", "enter")
  expect is_in_view(tab, ".pit", 331)
  for (width, height) in windows {
    tab.resize(width, height)
    tab.scroll_by(css("main"), 0.0, 5000.0)
    tab.press("r")
    expect is_in_view(tab, ".pit.is-practice", height) and is_in_view(tab, ".go", height)
    expect not tab.overflows_horizontally(css("html"))
  }
}

test "the coach's button fits any window, and the buttons stay put whoever's turn it is" {
  set_time_limit(120s)
  tab = open_game_after_spot_on_stop()
  set_quick_pace(tab)
  tab.press_in("Practice from shout 3", "enter")
  for (width, height) in windows {
    tab.resize(width, height)
    tab.scroll_by(css("main"), 0.0, 5000.0)
    tab.press("r")
    expect is_in_view(tab, ".hand-over", height)
    buttons = tab.bounding_boxes(css(".controls button"))
    expect tab.is_visible("Wait for shout 2") and buttons.size == 3
    expect buttons.all(button => button.x >= 0.0 and button.x + button.width <= F64(width))
    wait(1100ms)
    expect tab.is_visible("Go!") and tab.bounding_boxes(css(".controls button")) == buttons
    tab.press("c")
    expect tab.is_visible("The coach has it")
    expect tab.bounding_boxes(css(".controls button")) == buttons
    expect not tab.overflows_horizontally(css(".go"))
  }
}

test "on a narrow phone, “Go!” stays put as a practice's last kept shout is made" {
  set_time_limit(120s)
  tab = open_game_on_phone_after_many_shouts()
  tab.click("Practice from shout 9")
  waiting = tab.bounding_box(css(".go.is-waiting"))
  wait(1100ms)
  expect tab.bounding_box("Go!") == waiting
}

test "the replay starts with the box in view on a phone on its side" {
  set_time_limit(120s)
  tab = open_game()
  tab.resize(667, 331)
  set_quick_pace(tab)
  tab.click("Bring the car in")
  while tab.count(css(".go[aria-disabled=true]")) == 0 {
    wait(1500ms)
    tab.press("space")
  }

  wait(3s)
  expect tab.is_visible("Replay") and is_in_view(tab, ".pit", 331)
}

fn expect_end_in_view(tab: BrowserTab, window_height: Int) {
  for selector in [".board > [role=status]", ".pit", "#start"] {
    expect is_in_view(tab, selector, window_height)
  }

  button = tab.bounding_box(css("#start"))
  expect button.x + button.width <= tab.bounding_box(css(".board")).x - 10.0
}

test "on a laptop, a practice from far down the page ends with its result in view, as does a stop" {
  set_time_limit(180s)
  (width, height) = each((1536, 730), (1366, 650))
  tab = open_game_after_spot_on_stop()
  tab.resize(width, height)
  tab.scroll_by(css("main"), 0.0, 5000.0)
  tab.click("Practice from shout 3")
  finish(tab, better_ending)
  expect tab.texts(css(".final-time, .comparison b")) == ["1.90", "1.84", "2.14"]
  expect_end_in_view(tab, height)

  tab.click("Whole stop")
  tab.press("c")
  tab.set_frame_rate(10)
  tab.scroll_by(css("main"), 0.0, 5000.0)
  finish(tab, [])
  expect final_time(tab) == "1.84"
  expect_end_in_view(tab, height)
}

// A practice's review has the most controls, and the tallest result if it was handed over.
test "a practice ends with its result in view, in the smallest windows with the board beside it" {
  set_time_limit(180s)
  (width, height) = each((901, 316), (901, 340), (901, 621), (1024, 500))
  tab = open_game_after_spot_on_stop()
  tab.resize(width, height)
  set_quick_pace(tab)
  tab.press_in("Practice from shout 5", "enter")
  wait(1100ms)
  tab.press("c")
  tab.scroll_by(css("main"), 0.0, 5000.0)
  finish(tab, [])
  expect_end_in_view(tab, height)
  expect tab.bounding_box("Moment of the stop").width >= 60.0
}

test "a stop that's given up ends with its result, the box and the big button in view" {
  set_time_limit(180s)
  tab = open_game_with_metronome_timed()
  tab.resize(1280, 560)
  set_quick_pace(tab)
  tab.click("Bring the car in")
  tab.scroll_by(css("main"), 0.0, 5000.0)
  wait(33s)
  expect tab.is_visible("The car is still in the box")
  expect_end_in_view(tab, 560)
}
