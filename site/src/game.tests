// Practices and handovers, played on the page.
import test_tabs { BrowserTab, css, wait }
import ./playing {
  best_times, better_ending, choose_crew, clock, final_time, finish, marked, open_game,
  open_game_after_spot_on_stop, open_game_after_tidy_stop, run_stop, set_quick_pace, shout_at,
  shouts_column, tidy_stop, totals, wait_until, who_is,
}

with test_tabs

fn flag(tab: BrowserTab) -> List<Text> { tab.texts(css(".practice-flag span")) }
fn comparison(tab: BrowserTab) -> List<Text> { tab.texts(css(".comparison dd")) }
fn shouts_on_chart(tab: BrowserTab) -> Int { tab.count(css(".shout")) }

// The times of the shouts so far, read from where the chart's reactions begin.
fn shout_times(tab: BrowserTab) -> List<Int> {
  starts = List.filled_by(tab.count(css(".attempt")), index => {
    tab.attribute(css(":nth-child({index + 1} of .attempt) .reacting"), "x")?.to_int()
      else panic("no x")
  })

  Set.of(starts).keys().sorted()
}

fn open_game_after_practice() -> BrowserTab {
  tab = open_game_after_spot_on_stop()
  tab.click("Practice from shout 3")
  finish(tab, better_ending)
  tab
}

test "a practice starts as things stood, and makes its kept shouts before the player can" {
  tab = open_game_after_spot_on_stop()
  expect tab.texts(css(".shouts tr:has(button) > :first-child")) == ["2", "3", "4", "5"]
  expect tab.texts(css(".shouts button")).all(label => label == "Practice") and flag(tab).is_empty()
  tab.click("Practice from shout 3")
  expect clock(tab) == "−0.19" and flag(tab) == ["Practice from shout 3", "Par 1.84"]
  expect who_is(tab, "reacting") == ["Moss", "Nia", "Omar", "Pip"] and shouts_on_chart(tab) == 1

  wait_until(tab, "0.05")
  tab.press("space")
  tab.press("enter")
  tab.click(css(".scene"))
  expect who_is(tab, "poised") == ["Sol", "Uri"] and tab.count(css(".timing-ring")) == 2
  wait_until(tab, "0.10")
  expect tab.texts(css(".go[aria-disabled=true]")) == ["Wait for shout 2"]
  expect shouts_on_chart(tab) == 1
  wait_until(tab, "0.11")
  expect tab.texts(css(".go[aria-disabled=false]")) == ["Go!"]
  expect shouts_on_chart(tab) == 2 and tab.is_visible("Shout 2: spot on")

  finish(tab, better_ending)
  expect final_time(tab) == "1.90" and totals(tab) == ["1.60", "0.01", "0.29", "0.00"]
  expect flag(tab) == ["Practice from shout 3", "Par 1.84"] and tab.is_visible("Replay")
}

test "a practice's review compares its time, marks its kept shouts and leaves the coach's alone" {
  tab = open_game_after_spot_on_stop()
  expect tab.count(css(".verdict h2, .advice")) == 2 and tab.count(css(".no-prize, .kept")) == 0
  tab.click("Practice from shout 3")
  expect tab.is_visible("A practice wins nothing. Best times and stars come from whole stops.")
  finish(tab, better_ending)
  expect tab.texts(css(".comparison dt")) == ["Par", "The stop it came from"]
  expect comparison(tab) == ["1.84 missed by 0.06", "2.14 beaten by 0.24"]
  expect tab.count(css(".verdict h2, .advice")) == 0 and tab.count(css(".no-prize")) == 1
  expect marked(tab, "kept") == ["1", "2"] and shouts_column(tab, :number).size == 7

  tab.click("The coach's stop")
  expect clock(tab) == "−0.60" and flag(tab) == ["Practice from shout 3", "Par 1.84"]
  wait(5s)
  expect clock(tab) == "1.84" and shout_times(tab) == [-22, 0, 11, 24, 40, 96, 125, 142]
  expect marked(tab, "kept").is_empty() and final_time(tab) == "1.90"
  tab.click("Your stop")
  expect marked(tab, "kept") == ["1", "2"]
}

test "a practice under two seconds wins nothing" {
  tab = open_game_after_spot_on_stop()
  before = tab.stored(:local, "two-second-stop.logbook")
  expect tab.count(css(".toast")) == 1
  tab.click("Practice from shout 3")
  finish(tab, better_ending)
  expect tab.count(css(".toast")) == 0 and tab.stored(:local, "two-second-stop.logbook") == before
  tab.reload()
  expect tab.texts(css(".team-scratch .best")) == ["2.14"] and flag(tab).is_empty()
  expect tab.attribute(css(".crews .team-scratch .stars"), "aria-label") == some("1 of 3 stars")
}

test "the big button, R, Restart and Space all repeat the same practice" {
  set_time_limit(120s)
  tab = open_game_after_practice()
  for again in ["button", "restart", "r", "space on the page", "r", "space on the button"] {
    match again {
      "button" => tab.click("Practice again")
      "restart" => tab.click("Restart")
      "r" => tab.press("r")
      "space on the page" => {
        finish(tab, better_ending)
        tab.click(css(".scene"))
        tab.press("space")
      }
      else => {
        finish(tab, better_ending)
        tab.press("space")
      }
    }

    expect clock(tab) == "−0.19" and flag(tab) == ["Practice from shout 3", "Par 1.84"]
    wait_until(tab, "0.20")
    expect shout_times(tab) == [-22, 11]
  }

  finish(tab, better_ending)
  expect comparison(tab) == ["1.84 missed by 0.06", "2.14 beaten by 0.24"]
}

test "a practice can be practiced in turn" {
  tab = open_game_after_practice()
  tab.click("Practice from shout 5")
  expect clock(tab) == "0.16" and flag(tab) == ["Practice from shout 5", "Par 1.90"]
  wait_until(tab, "1.00")
  expect shout_times(tab) == [-22, 11, 25, 46]
  finish(tab, better_ending[2..])
  expect comparison(tab) == ["1.90 matched", "1.90 matched"]
  expect marked(tab, "kept") == ["1", "2", "3", "4"]
}

test "a whole stop with a practice's shouts turns out the same, and counts" {
  set_time_limit(120s)
  tab = open_game_after_practice()
  (waits, pars) = (tab.texts(css(".waits li")), shouts_column(tab, :par))
  tab.click("Whole stop")
  expect clock(tab) == "−0.60" and flag(tab).is_empty() and shouts_on_chart(tab) == 0
  shout_at(tab, ["−0.22", "0.11"])
  finish(tab, better_ending)
  expect final_time(tab) == "1.90" and totals(tab) == ["1.60", "0.01", "0.29", "0.00"]
  expect tab.texts(css(".waits li")) == waits and shouts_column(tab, :par) == pars
  expect tab.is_visible("★ Under two seconds. Your best yet!")
  expect tab.is_visible("Run it again") and not tab.is_visible("Whole stop")
}

test "the coach's shouts are kept at their exact times, at ten frames a second" {
  tab = open_game_after_spot_on_stop()
  set_quick_pace(tab)
  tab.click("The coach's stop")
  tab.click("Practice from shout 5")
  expect clock(tab) == "−0.06" and flag(tab) == ["Practice from shout 5", "Par 1.84"]
  wait(1200ms)
  expect shout_times(tab) == [-22, 0, 11, 24]

  // The player needs to see every hundredth.
  tab.set_frame_rate(40)
  finish(tab, ["0.42", "0.98", "1.27", "1.45"], frame: 25ms)
  expect final_time(tab) == "1.87" and totals(tab) == ["1.60", "0.03", "0.24", "0.00"]
  expect comparison(tab) == ["1.84 missed by 0.03", "1.84 missed by 0.03"]
}

test "a kept fumble happens again, and par can be beaten from there" {
  tab = open_game()
  run_stop(tab, ["−0.17", "0.39", "0.66", "1.28", "1.62"])
  tab.click("Practice from shout 2")
  expect clock(tab) == "−0.47" and flag(tab) == ["Practice from shout 2", "Par 2.01"]
  wait_until(tab, "0.10")
  expect who_is(tab, "fumbling") == ["Chen"]
  finish(tab, ["0.24", "0.36", "0.59", "1.21", "1.55"])
  expect final_time(tab) == "1.94"
  expect comparison(tab) == ["2.01 beaten by 0.07", "2.01 beaten by 0.07"]
  expect best_times(tab)[0] == "2.01" and tab.count(css(".star.is-won")) == 0
}

test "a practice that isn't called is given up at 10.00, and both ways on are offered" {
  set_time_limit(120s)
  tab = open_game()
  run_stop(tab, ["−0.55", "8.80", "9.07", "9.69", "9.90"])
  expect shouts_column(tab, :par) == ["1.72", "1.99", "10.70", "10.70", "10.70"]
  expect shouts_column(tab, :cost) == ["0.27", "8.71", "0.00", "0.00", "0.00"]
  tab.click("Practice from shout 2")
  expect clock(tab) == "−0.60" and not tab.is_visible("Whole stop")
  tab.set_frame_rate(10)
  wait(70s)
  expect clock(tab) == "10.00" and tab.is_visible("The car is still in the box")
  expect flag(tab) == ["Practice from shout 2", "Par 1.99"]
  expect tab.is_focused("Practice again") and tab.is_visible("Whole stop")
  tab.press("shift+tab")
  tab.press("enter")
  expect clock(tab) == "−0.60" and flag(tab).is_empty() and tab.is_focused("Go!")
}

test "choosing another crew ends a practice, whether or not it has finished" {
  tab = open_game_after_spot_on_stop()
  tab.click("Practice from shout 3")
  if each(true, false) { finish(tab, better_ending) }
  choose_crew(tab, :metronome)
  expect flag(tab).is_empty() and not tab.is_visible("Whole stop")
  tab.click("Bring the car in")
  expect clock(tab) == "−0.60"
  finish(tab, tidy_stop)
  expect best_times(tab)[0] == "1.72"
}

test "a practice starts from the keyboard, and the key that starts it isn't a shout" {
  // The kept shout is at the very first moment, so it's the player's turn at once.
  set_time_limit(120s)
  tab = open_game()
  run_stop(tab, ["−0.60", "0.50", "0.90", "1.60", "2.00"])
  tab.press_in("Practice from shout 2", each("space", "enter"))
  expect clock(tab) == "−0.60" and shouts_on_chart(tab) == 1 and tab.is_focused("Go!")
}

fn hand_over_at(tab: BrowserTab, time: Str, frame: Duration = 50ms) {
  wait_until(tab, time, frame: frame)
  tab.press("c")
}

// Starts a stop, makes some shouts and hands it over.
fn start_and_hand_over(tab: BrowserTab, shouts: [Str], time: Str) {
  tab.click(css(".big:not(.go)"))
  shout_at(tab, shouts)
  hand_over_at(tab, time)
}

test "the coach's shouts make themselves as the clock reaches them, and the player's don't count" {
  tab = open_game_after_tidy_stop()
  start_and_hand_over(tab, ["−0.16", "0.10"], "0.50")
  expect tab.texts(css(".go[aria-disabled=true]")) == ["The coach has it"]
  expect tab.is_disabled("Coach, finish it") and shouts_on_chart(tab) == 2
  wait_until(tab, "0.51")
  expect shout_times(tab) == [-16, 10, 51]

  wait_until(tab, "1.00")
  tab.press("space")
  tab.press("enter")
  tab.click(css(".scene"))
  tab.press("c")
  wait_until(tab, "1.12")
  expect who_is(tab, "poised") == ["Emil", "Farah", "Gus", "Hana"] and shouts_on_chart(tab) == 3
  wait_until(tab, "1.60")
  expect tab.is_visible("The coach has it") and shout_times(tab) == [-16, 10, 51, 113, 147]
  finish(tab, [])
  expect final_time(tab) == "1.86" and totals(tab) == ["1.60", "0.14", "0.12", "0.00"]
  expect tab.is_visible("Replay")
}

test "the coach's shouts come at their exact times, at ten frames a second" {
  tab = open_game_after_tidy_stop()
  set_quick_pace(tab, frame_rate: 40)
  tab.click("Run it again")
  shout_at(tab, ["−0.16", "0.10"], frame: 25ms)
  hand_over_at(tab, "0.50", frame: 25ms)
  tab.set_frame_rate(10)
  wait(3300ms)
  expect "1.55" < clock(tab) < "1.65" and shout_times(tab) == [-16, 10, 51, 113, 147]
  finish(tab, [])
  expect final_time(tab) == "1.86" and totals(tab) == ["1.60", "0.14", "0.12", "0.00"]
}

test "the coach goes on from the hundredth after the one that the clock shows" {
  (time, shouts, total) = each(("0.36", [37, 99, 133], "1.72"), ("0.37", [38, 100, 134], "1.73"))
  tab = open_game_after_tidy_stop()
  start_and_hand_over(tab, ["−0.16", "0.10"], time)
  wait_until(tab, "1.50")
  expect shout_times(tab)[2..] == shouts
  finish(tab, [])
  expect final_time(tab) == total
}

test "a stop that's handed over reveals a new crew for good, and wins nothing" {
  tab = open_game()
  start_and_hand_over(tab, [], "−0.40")
  wait_until(tab, "1.71")
  expect tab.count(css(".notebook, .delay")) == 0
  finish(tab, [])
  expect final_time(tab) == "1.72" and tab.count(css(".notebook li")) == 12
  expect marked(tab, "coached") == ["1", "2", "3", "4", "5"]
  expect tab.texts(css(".advice")) == ["Shout 1 was the coach's first."]
  expect tab.is_visible("Best times and stars come only from stops that you call to the end.")
  expect best_times(tab)[0] == "new" and tab.count(css(".toast, .is-won")) == 0

  tab.reload()
  tab.click("Bring the car in")
  expect tab.count(css(".timing-ring")) == 4 and tab.count(css(".delay")) == 12
  finish(tab, tidy_stop)
  expect tab.is_visible("★ A stop with no fumbles. ★ Under two seconds.")
}

test "a stop that's handed over reveals its own crew and no other, after a reload too" {
  tab = open_game()
  choose_crew(tab, :espresso)
  start_and_hand_over(tab, [], "−0.40")
  finish(tab, [])
  expect final_time(tab) == "1.83"
  if each(false, true) { tab.reload() }
  for team in Team.all.filter(it => it != :espresso) {
    choose_crew(tab, team)
    expect tab.count(css(".notebook li, .delay")) == 0
  }

  choose_crew(tab, :espresso)
  expect tab.texts(css(".notebook li")) == [
    "Aldo 0.09", "Bice 0.11", "Ciro 0.08", "Dina 0.10",
    "Enzo 0.07", "Fia 0.09", "Gino 0.06", "Ilaria 0.08",
    "Luca 0.10", "Mara 0.08", "Nino 0.20", "Pia 0.09",
  ]

  expect tab.count(css(".delay")) == 12
  expect best_times(tab) == ["new", "new", "new", "new", "new"]
}

test "a stop that's handed over doesn't better the player's own best time" {
  tab = open_game_after_spot_on_stop()
  start_and_hand_over(tab, [], "−0.40")
  finish(tab, [])
  expect final_time(tab) == "1.84" and tab.texts(css(".crews .team-scratch .best")) == ["2.14"]
  expect tab.count(css(".goals li.is-won")) == 1 and tab.count(css(".toast")) == 0
}

test "the coach can finish with a shout at 10.00" {
  set_time_limit(120s)
  tab = open_game_after_tidy_stop()
  start_and_hand_over(tab, ["−0.16"], "8.76")
  wait_until(tab, "10.20")
  expect shout_times(tab) == [-16, 877, 904, 966, 1000]
  finish(tab, [])
  expect final_time(tab) == "10.39"
}

test "a stop that's handed over a hundredth too late is given up, and reveals nothing" {
  set_time_limit(120s)
  tab = if each(true, false) { open_game_after_tidy_stop() } else { open_game() }
  before = tab.stored(:local, "two-second-stop.logbook")
  start_and_hand_over(tab, ["−0.16"], "8.77")
  wait(10s)
  expect clock(tab) == "10.00" and tab.is_visible("The car is still in the box")
  expect tab.stored(:local, "two-second-stop.logbook") == before
}

test "R takes a stop back from the coach, and C does nothing once everyone has been called" {
  tab = open_game_after_tidy_stop()
  start_and_hand_over(tab, ["−0.16", "0.10"], "0.50")
  wait_until(tab, "0.80")
  tab.press("r")
  expect clock(tab) == "−0.60" and tab.texts(css(".go[aria-disabled=false]")) == ["Go!"]
  wait_until(tab, "0.60")
  expect shouts_on_chart(tab) == 0

  tab.press("r")
  shout_at(tab, tidy_stop)
  hand_over_at(tab, "1.40")
  expect tab.is_visible("That's everyone") and tab.is_disabled("Coach, finish it")
  finish(tab, [])
  expect final_time(tab) == "1.72" and tab.is_visible("That's as quick as the coach.")
  expect tab.count(css(".coached, .no-prize")) == 0
}

test "C does nothing between stops, and Ctrl+C is the browser's" {
  tab = open_game()
  tab.press("c")
  tab.click("Bring the car in")
  tab.press("ctrl+c")
  expect tab.is_visible("Go!")
  tab.press("c")
  choose_crew(tab, :hare)
  tab.click("Bring the car in")
  expect tab.is_visible("Go!")
}

test "a practice can be handed over once its kept shouts have been made" {
  tab = open_game_after_spot_on_stop()
  before = tab.stored(:local, "two-second-stop.logbook")
  tab.click("Practice from shout 3")
  hand_over_at(tab, "0.05")
  expect tab.is_visible("Wait for shout 2") and tab.is_disabled("Coach, finish it")
  wait_until(tab, "0.15")
  expect tab.is_visible("Go!") and not tab.is_disabled("Coach, finish it")
  tab.press("c")
  wait_until(tab, "1.50")
  expect shout_times(tab) == [-22, 11, 24, 40, 45, 96, 125, 142]
  finish(tab, [])
  expect final_time(tab) == "1.84" and comparison(tab) == ["1.84 matched", "2.14 beaten by 0.30"]
  expect marked(tab, "kept") == ["1", "2"]
  expect marked(tab, "coached") == ["3", "4", "5", "6", "7", "8"]
  expect tab.texts(css(".advice")) == ["Shout 3 was the coach's first."]
  expect tab.stored(:local, "two-second-stop.logbook") == before

  tab.click("Practice again")
  wait_until(tab, "1.00")
  expect shout_times(tab) == [-22, 11] and tab.is_visible("Go!")
}

test "the review marks the coach's shouts, and is otherwise that of the same shouts made by hand" {
  tab = open_game_after_tidy_stop()
  start_and_hand_over(tab, ["−0.16", "0.10"], "0.50")
  finish(tab, [])
  expect shouts_column(tab, :verdict)
    == ["spot on", "spot on", "0.14 late Coach Costliest", "spot on Coach", "spot on Coach"]
  expect shouts_column(tab, :cost) == ["0.00", "0.00", "0.14", "0.00", "0.00"]
  expect tab.texts(css(".verdict h2, .advice"))
    == ["Under two seconds!", "Shout 3 was the coach's first."]

  figures = css(".totals, .waits li, .lesson, .shouts td:nth-child(n + 3)")
  handed_over = tab.texts(figures)
  tab.click("The coach's stop")
  expect marked(tab, "coached").is_empty() and tab.is_visible("Shout 3 was the coach's first.")
  run_stop(tab, ["−0.16", "0.10", "0.51", "1.13", "1.47"])
  expect tab.texts(figures) == handed_over and marked(tab, "coached").is_empty()
}

test "a stop that's handed over for its last shout has only that one marked as the coach's" {
  tab = open_game()
  start_and_hand_over(tab, tidy_stop[..4], "1.32")
  finish(tab, [])
  expect final_time(tab) == "1.72" and marked(tab, "coached") == ["5"]
  expect tab.texts(css(".advice")) == ["Shout 5 was the coach's first."]
}

test "a fumble stands when the coach takes over, and the coach's shouts can be kept" {
  tab = open_game_after_tidy_stop()
  tab.click("Run it again")
  shout_at(tab, ["−0.16", "0.09"])
  wait_until(tab, "0.20")
  tab.click("Coach, finish it")
  wait_until(tab, "2.28")
  expect shout_times(tab) == [-16, 9, 36, 98, 160, 190] and tab.count(css(".attempt .fumble")) == 1
  finish(tab, [])
  expect final_time(tab) == "2.29" and totals(tab) == ["1.60", "0.00", "0.39", "0.30"]
  expect shouts_column(tab, :cost)[1] == "0.57"

  tab.click("Practice from shout 4")
  expect clock(tab) == "0.06"
  wait_until(tab, "1.00")
  expect shout_times(tab) == [-16, 9, 36] and tab.is_visible("Go!")
  finish(tab, ["1.00", "1.62", "1.92"])
  expect marked(tab, "kept") == ["1", "2", "3"] and tab.count(css(".coached, .advice")) == 0
}
