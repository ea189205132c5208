import test_tabs { css, wait }
import ./playing {
  best_times, choose_crew, clock, final_time, messy_stop, open_game, open_game_after_tidy_stop,
  run_stop, shout_at, tidy_stop, totals, wait_until, who_is,
}

with test_tabs

test "a crew's delays are secret until one stop with them is finished" {
  tab = open_game()
  expect tab.count(css(".notebook")) == 0 and tab.count(css(".unmet")) == 1
  run_stop(tab, messy_stop)
  expect tab.texts(css(".notebook li")) == [
    "Ada 0.17", "Bruno 0.19", "Chen 0.16", "Dara 0.18",
    "Emil 0.14", "Farah 0.16", "Gus 0.15", "Hana 0.13",
    "Ivo 0.21", "Jun 0.19", "Kofi 0.22", "Lena 0.20",
  ]

  choose_crew(tab, :espresso)
  expect tab.count(css(".notebook")) == 0
    and tab.is_visible("Eleven of them have had their coffee.")
}

test "the best time and the stars outlast a worse stop and a reload" {
  set_time_limit(120s)
  tab = open_game()
  run_stop(tab, messy_stop)
  expect best_times(tab) == ["2.39", "new", "new", "new", "new"]
  expect tab.count(css(".goals li.is-won")) == 0
  tab.click("Timing rings")
  run_stop(tab, tidy_stop)
  expect tab.is_visible(
    "★ A stop with no fumbles. ★ Under two seconds. ★ Under two seconds without timing rings. Your best yet!"
  ) and tab.count(css(".toast")) == 1
  run_stop(tab, messy_stop)
  expect tab.count(css(".toast")) == 0
  tab.reload()
  expect best_times(tab) == ["1.72", "new", "new", "new", "new"]
  expect tab.attribute(css(".crews .team-metronome .stars"), "aria-label") == some("3 of 3 stars")
}

test "a clean stop of exactly two seconds wins only the first star" {
  tab = open_game()
  run_stop(tab, ["−0.16", "0.10", "0.37", "0.99", "1.61"])
  expect tab.is_visible("Two seconds dead. So close.") and tab.count(css(".is-under")) == 0
  expect tab.texts(css(".goals li.is-won")) == ["A stop with no fumbles (won)"]
}

test "a fumble that isn't on the chain still costs the star for no fumbles" {
  // Hana fumbles at the second shout. The chain passes her by, though the third had to wait for
  // her.
  tab = open_game()
  run_stop(tab, ["−0.16", "0.09", "0.75", "1.40", "1.80"])
  expect final_time(tab) == "2.19" and totals(tab)[3] == "0.30"
  expect tab.count(css(".attempt .fumble")) == 1
  expect best_times(tab)[0] == "2.19" and tab.count(css(".goals li.is-won")) == 0
}

test "a fumble that cost no time still costs the star for no fumbles" {
  tab = open_game()
  choose_crew(tab, :crosswind)
  run_stop(tab, ["−0.08", "0.23", "0.30", "0.71", "1.66", "2.09"])
  expect final_time(tab) == "2.52" and totals(tab)[3] == "0.00"
  expect tab.count(css(".attempt .fumble")) == 1
  expect best_times(tab)[3] == "2.52" and tab.count(css(".goals li.is-won")) == 0
}

test "a first stop has no rings even with their switch on, so it can win all three stars" {
  tab = open_game()
  expect tab.is_checked("Timing rings")
  run_stop(tab, tidy_stop)
  expect tab.count(css(".goals li.is-won")) == 3
  expect tab.count(css(".crews .star.is-won")) == 3
    and tab.count(css(".crews .team-metronome .star.is-won")) == 3

  // Equaling it is no news.
  run_stop(tab, tidy_stop)
  expect tab.count(css(".toast")) == 0
}

test "changing crews in the middle of a stop gives it up, and logs it for neither" {
  tab = open_game()
  tab.click("Bring the car in")
  shout_at(tab, tidy_stop[..4])
  choose_crew(tab, :metronome)
  expect tab.is_visible("Go!")
  choose_crew(tab, :hare)
  wait(80s)
  expect tab.is_visible("Bring the car in")
  expect best_times(tab) == ["new", "new", "new", "new", "new"]
  tab.press("space")
  expect clock(tab) == "−0.60" and who_is(tab, "poised") == ["Mabel", "Ned", "Otis", "Pearl"]
}

test "changing crews in the middle of the coach's replay leaves nothing of it behind" {
  tab = open_game_after_tidy_stop()
  tab.click("The coach's stop")
  expect tab.is_visible("Replay") and tab.count(css(".replay")) == 1
  choose_crew(tab, :hare)
  expect not tab.is_visible("Replay") and tab.count(css(".replay")) == 0
}

test "Space brings the car in straight after a crew is chosen" {
  tab = open_game()
  choose_crew(tab, :scratch)
  tab.press("space")
  expect who_is(tab, "poised") == ["Moss", "Nia", "Omar", "Pip"]
}

test "a time counts even if the player restarts as the car pulls away" {
  tab = open_game()
  tab.click("Bring the car in")
  shout_at(tab, tidy_stop)
  expect tab.is_visible("That's everyone")
  wait_until(tab, "1.72")
  wait(200ms)
  tab.press("r")
  expect clock(tab) == "−0.60" and best_times(tab)[0] == "1.72"
}

test "two tabs that finish together both keep their times" {
  set_time_limit(120s)
  (first, second) = (open_game(), open_game())
  choose_crew(second, :crosswind)
  for tab in [first, second] { tab.press("space") }
  for _ in 0..150 {
    for tab in [first, second] {
      if tab.is_visible("Go!") { tab.press("space") }
    }

    wait(200ms)
  }

  expect best_times(first).map(best => best == "new") == [false, true, true, false, true]
  expect best_times(first) == best_times(second)
}

test "each crew keeps its own time" {
  tab = open_game()
  choose_crew(tab, :crosswind)
  expect tab.texts(css(".crews [aria-pressed=true] .crew-name")) == ["Crosswind"]
  run_stop(tab, ["−0.16", "0.15", "0.22", "0.40", "1.05", "1.43"])
  expect best_times(tab) == ["new", "new", "new", "1.86", "new"]
  expect tab.is_visible("That's as quick as the coach.") and tab.count(css(".is-under")) == 1
}

test "a damaged logbook is treated as an empty one" {
  tab = open_game()
  tab.store(:local, "two-second-stop.logbook", "\{\"records\": 7")
  tab.reload()
  expect best_times(tab) == ["new", "new", "new", "new", "new"]
}
