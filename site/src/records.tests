// The toasts that tell of new stars and best times.
import test_tabs { becomes_true, css, wait }
import ./playing {
  choose_crew, finish, open_game, open_game_after_spot_on_stop, run_stop, set_quick_pace, shout_at,
  tidy_stop, wait_until,
}

with test_tabs

test "a toast about the last stop doesn't cover the next, which gets its own as the car leaves" {
  set_time_limit(120s)
  tab = open_game()
  tab.resize(667, 331)
  run_stop(tab, ["−0.16", "0.09", "0.63", "1.25", "1.59"])
  expect tab.is_visible("★ Under two seconds. ★ Under two seconds without timing rings.")
  tab.tap("Run it again")
  wait_until(tab, "−0.16")
  expect not tab.is_visible(css(".toast"))
  tab.finger_down(css(".pit"), 105.0, 75.0)
  tab.finger_up()
  expect tab.is_visible("Shout 1: spot on")
  shout_at(tab, tidy_stop[1..])
  wait_until(tab, "1.72")
  wait(100ms)
  expect tab.is_visible("★ A stop with no fumbles. Your best yet!")
    and tab.is_visible("That's everyone")
}

test "a toast about the last stop doesn't cover a practice, on a phone on its side" {
  set_time_limit(120s)
  tab = open_game_after_spot_on_stop()
  tab.resize(667, 331)
  expect tab.is_visible("★ A stop with no fumbles.")
  tab.press_in("Practice from shout 3", "enter")
  expect not tab.is_visible("★ A stop with no fumbles.")
}

type NextStop = key_as_car_leaves | big_button | practice | another_crew

test "no toast outlasts the start of the next stop, however that starts or the toast is held" {
  (next, is_pointed_at) = (each(NextStop.all), each(false, true))
  tab = open_game()
  set_quick_pace(tab)
  tab.click("Bring the car in")
  while tab.is_visible("Go!") {
    wait(2s)
    tab.press("space")
  }

  expect becomes_true(3s, () => tab.is_visible(css(".toast")))
  if next != :key_as_car_leaves { finish(tab, []) }
  if next == :another_crew { choose_crew(tab, :hare) }
  if is_pointed_at { tab.hover(css(".toast button")) }
  match next {
    :key_as_car_leaves => tab.press("r")
    :big_button | :another_crew => tab.press_in(css("#start"), "enter")
    :practice => tab.press_in("Practice from shout 5", "enter")
  }

  // The coach finishes this one, so it has no toast of its own.
  expect tab.is_focused(css(".go"))
  always(
    () => not tab.is_visible(css(".toast")),
    () => {
      wait(2s)
      tab.press("c")
      finish(tab, [])
    },
  )
}
