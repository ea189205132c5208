// Practices, played on the page.
import test_tabs { BrowserTab, css, wait }
import ./playing {
  clock, finish, marked, open_game, open_game_after_spot_on_stop, run_stop, shout_at, shouts_column,
  tidy_stop, wait_until, who_is,
}

with test_tabs

fn flag(tab: BrowserTab) -> List<Text> { tab.texts(css(".practice-flag span")) }
fn totals(tab: BrowserTab) -> List<Text> { tab.texts(css(".totals dd"))[1..] }
fn comparison(tab: BrowserTab) -> List<Text> { tab.texts(css(".comparison dd")) }
fn shouts_on_chart(tab: BrowserTab) -> Int { tab.count(css(".shout")) }

// The times of the shouts so far, read from where the chart's reactions begin.
fn shout_times(tab: BrowserTab) -> List<Int> {
  starts = List.filled_by(tab.count(css(".attempt")), index => {
    tab.attribute(css(":nth-child({index + 1} of .attempt) .reacting"), "x")?.to_int()
      else panic("no x")
  })

  Set.of(starts).keys().sorted()
}

// From shout 3 of the spot-on stop, these take 1.90.
const better_ending: List<Text> = ["0.25", "0.46", "1.02", "1.31", "1.48"]

fn open_game_after_practice() -> BrowserTab {
  tab = open_game_after_spot_on_stop()
  tab.click("Practice from shout 3")
  finish(tab, better_ending)
  tab
}

test "a practice starts as things stood, and makes its kept shouts before the player can" {
  tab = open_game_after_spot_on_stop()
  expect tab.texts(css(".shouts tr:has(button) > :first-child")) == ["2", "3", "4", "5"]
  expect tab.texts(css(".shouts button")).all(label => label == "Practice") and flag(tab).is_empty()
  tab.click("Practice from shout 3")
  expect clock(tab) == "−0.19" and flag(tab) == ["Practice from shout 3", "Par 1.84"]
  expect who_is(tab, "reacting") == ["Moss", "Nia", "Omar", "Pip"] and shouts_on_chart(tab) == 1

  wait_until(tab, "0.05")
  tab.press("space")
  tab.press("enter")
  tab.click(css(".scene"))
  expect who_is(tab, "poised") == ["Sol", "Uri"] and tab.count(css(".timing-ring")) == 2
  wait_until(tab, "0.10")
  expect tab.texts(css(".go[aria-disabled=true]")) == ["Wait for shout 2"]
  expect shouts_on_chart(tab) == 1
  wait_until(tab, "0.11")
  expect tab.texts(css(".go[aria-disabled=false]")) == ["Go!"]
  expect shouts_on_chart(tab) == 2 and tab.is_visible("Shout 2: spot on")

  finish(tab, better_ending)
  expect tab.texts(css(".final-time")) == ["1.90"] and totals(tab) == ["0.01", "0.29", "0.00"]
  expect flag(tab) == ["Practice from shout 3", "Par 1.84"] and tab.is_visible("Replay")
}

test "a practice's review compares its time, marks its kept shouts and leaves the coach's alone" {
  tab = open_game_after_spot_on_stop()
  expect tab.count(css(".verdict h2, .advice")) == 2 and tab.count(css(".no-prize, .kept")) == 0
  tab.click("Practice from shout 3")
  expect tab.is_visible("A practice wins nothing. Best times and stars come from whole stops.")
  finish(tab, better_ending)
  expect tab.texts(css(".comparison dt")) == ["Par", "The stop it came from"]
  expect comparison(tab) == ["1.84 missed by 0.06", "2.14 beaten by 0.24"]
  expect tab.count(css(".verdict h2, .advice")) == 0 and tab.count(css(".no-prize")) == 1
  expect marked(tab, "kept") == ["1", "2"] and shouts_column(tab, :number).size == 7

  tab.click("The coach's stop")
  expect clock(tab) == "−0.60" and flag(tab) == ["Practice from shout 3", "Par 1.84"]
  wait(5s)
  expect clock(tab) == "1.84" and shout_times(tab) == [-22, 0, 11, 24, 40, 96, 125, 142]
  expect marked(tab, "kept").is_empty() and tab.texts(css(".final-time")) == ["1.90"]
  tab.click("Your stop")
  expect marked(tab, "kept") == ["1", "2"]
}

test "a practice under two seconds wins nothing" {
  tab = open_game_after_spot_on_stop()
  before = tab.stored(:local, "two-second-stop.logbook")
  expect tab.count(css(".toast")) == 1
  tab.click("Practice from shout 3")
  finish(tab, better_ending)
  expect tab.count(css(".toast")) == 0 and tab.stored(:local, "two-second-stop.logbook") == before
  tab.reload()
  expect tab.texts(css(".team-scratch .best")) == ["2.14"] and flag(tab).is_empty()
  expect tab.attribute(css(".crews .team-scratch .stars"), "aria-label") == some("1 of 3 stars")
}

test "the big button, R, Restart and Space all repeat the same practice" {
  set_time_limit(120s)
  tab = open_game_after_practice()
  for again in ["button", "restart", "r", "space on the page", "r", "space on the button"] {
    match again {
      "button" => tab.click("Practice again")
      "restart" => tab.click("Restart")
      "r" => tab.press("r")
      "space on the page" => {
        finish(tab, better_ending)
        tab.click(css(".scene"))
        tab.press("space")
      }
      else => {
        finish(tab, better_ending)
        tab.press("space")
      }
    }

    expect clock(tab) == "−0.19" and flag(tab) == ["Practice from shout 3", "Par 1.84"]
    wait_until(tab, "0.20")
    expect shout_times(tab) == [-22, 11]
  }

  finish(tab, better_ending)
  expect comparison(tab) == ["1.84 missed by 0.06", "2.14 beaten by 0.24"]
}

test "a practice can be practiced in turn" {
  tab = open_game_after_practice()
  tab.click("Practice from shout 5")
  expect clock(tab) == "0.16" and flag(tab) == ["Practice from shout 5", "Par 1.90"]
  wait_until(tab, "1.00")
  expect shout_times(tab) == [-22, 11, 25, 46]
  finish(tab, better_ending[2..])
  expect comparison(tab) == ["1.90 matched", "1.90 matched"]
  expect marked(tab, "kept") == ["1", "2", "3", "4"]
}

test "a whole stop with a practice's shouts turns out the same, and counts" {
  set_time_limit(120s)
  tab = open_game_after_practice()
  (waits, pars) = (tab.texts(css(".waits li")), shouts_column(tab, :par))
  tab.click("Whole stop")
  expect clock(tab) == "−0.60" and flag(tab).is_empty() and shouts_on_chart(tab) == 0
  shout_at(tab, ["−0.22", "0.11"])
  finish(tab, better_ending)
  expect tab.texts(css(".final-time")) == ["1.90"] and totals(tab) == ["0.01", "0.29", "0.00"]
  expect tab.texts(css(".waits li")) == waits and shouts_column(tab, :par) == pars
  expect tab.is_visible("★ Under two seconds. Your best yet!")
  expect tab.is_visible("Run it again") and not tab.is_visible("Whole stop")
}

test "the coach's shouts are kept at their exact times, at ten frames a second" {
  tab = open_game_after_spot_on_stop()
  tab.type("Slow motion", "3× slower")
  tab.click("The coach's stop")
  tab.set_frame_rate(10)
  tab.click("Practice from shout 5")
  expect clock(tab) == "−0.06" and flag(tab) == ["Practice from shout 5", "Par 1.84"]
  wait(1200ms)
  expect shout_times(tab) == [-22, 0, 11, 24]

  // The player needs to see every hundredth.
  tab.set_frame_rate(40)
  finish(tab, ["0.42", "0.98", "1.27", "1.45"], frame: 25ms)
  expect tab.texts(css(".final-time")) == ["1.87"] and totals(tab) == ["0.03", "0.24", "0.00"]
  expect comparison(tab) == ["1.84 missed by 0.03", "1.84 missed by 0.03"]
}

test "a kept fumble happens again, and par can be beaten from there" {
  tab = open_game()
  run_stop(tab, ["−0.17", "0.39", "0.66", "1.28", "1.62"])
  tab.click("Practice from shout 2")
  expect clock(tab) == "−0.47" and flag(tab) == ["Practice from shout 2", "Par 2.01"]
  wait_until(tab, "0.10")
  expect who_is(tab, "fumbling") == ["Chen"]
  finish(tab, ["0.24", "0.36", "0.59", "1.21", "1.55"])
  expect tab.texts(css(".final-time")) == ["1.94"]
  expect comparison(tab) == ["2.01 beaten by 0.07", "2.01 beaten by 0.07"]
  expect tab.texts(css(".best"))[0] == "2.01" and tab.count(css(".star.is-won")) == 0
}

test "a practice that isn't called is given up at 10.00, and both ways on are offered" {
  set_time_limit(120s)
  tab = open_game()
  run_stop(tab, ["−0.55", "8.80", "9.07", "9.69", "9.90"])
  expect shouts_column(tab, :par) == ["1.72", "1.99", "10.70", "10.70", "10.70"]
  expect shouts_column(tab, :cost) == ["0.27", "8.71", "0.00", "0.00", "0.00"]
  tab.click("Practice from shout 2")
  expect clock(tab) == "−0.60" and not tab.is_visible("Whole stop")
  tab.set_frame_rate(10)
  wait(70s)
  expect clock(tab) == "10.00" and tab.is_visible("The car is still in the box")
  expect flag(tab) == ["Practice from shout 2", "Par 1.99"]
  expect tab.is_focused("Practice again") and tab.is_visible("Whole stop")
  tab.press("shift+tab")
  tab.press("enter")
  expect clock(tab) == "−0.60" and flag(tab).is_empty() and tab.is_focused("Go!")
}

test "choosing another crew ends a practice, whether or not it has finished" {
  tab = open_game_after_spot_on_stop()
  tab.click("Practice from shout 3")
  if each(true, false) { finish(tab, better_ending) }
  tab.click(css(".crews .team-metronome"))
  expect flag(tab).is_empty() and not tab.is_visible("Whole stop")
  tab.click("Bring the car in")
  expect clock(tab) == "−0.60"
  finish(tab, tidy_stop)
  expect tab.texts(css(".best"))[0] == "1.72"
}

test "a practice starts from the keyboard, and the key that starts it isn't a shout" {
  // The kept shout is at the very first moment, so it's the player's turn at once.
  set_time_limit(120s)
  tab = open_game()
  run_stop(tab, ["−0.60", "0.50", "0.90", "1.60", "2.00"])
  tab.press_in("Practice from shout 2", each("space", "enter"))
  expect clock(tab) == "−0.60" and shouts_on_chart(tab) == 1 and tab.is_focused("Go!")
}
