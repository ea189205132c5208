import test_tabs { css }
import ./playing {
  final_time, finish, messy_stop, open_game, run_stop, shouts_column, tidy_stop, totals,
}

with test_tabs

test "the README's first stop turns out as it says" {
  tab = open_game()
  tab.click("Bring the car in")
  finish(tab, tidy_stop)
  expect final_time(tab) == "1.72" and totals(tab) == ["1.60", "0.00", "0.12", "0.00"]
  expect tab.texts(css(".verdict h2, .advice"))
    == ["Under two seconds!", "That's as quick as the coach."]
}

test "the board says where a messy stop lost its time" {
  tab = open_game()
  run_stop(tab, messy_stop)
  expect final_time(tab) == "2.39" and tab.is_visible("0.39 over the two")
  expect tab.texts(css(".advice")) == [
    "Shout while the dials are still filling, so that the crew arrive as they finish. The coach takes 1.72.",
  ]
  expect tab.texts(css(".waits .lost")) == ["+0.03", "+0.22", "+0.17", "+0.30", "+0.07"]
  expect tab.texts(css(".waits button")) == [
    "Bruno lifts the rear",
    "Gus loosens the rear left",
    "Kofi swaps the rear left",
    "Gus tightens the rear left",
    "Bruno lowers the rear",
  ]

  expect tab.texts(css(".waits p")) == [
    "Bruno takes 0.19 to react, and shared a shout with Chen, who had to wait for the car.",
    "Shout 2 could have come 0.20 sooner. Gus takes 0.15 to react, and shared a shout with Hana, who had to wait for Bruno.",
    "Shout 3 could have come 0.13 sooner. Kofi takes 0.22 to react, and shared a shout with Jun, who had to wait for Farah.",
    "Gus got there 0.32 before Kofi had finished, and fumbled.",
    "Shout 5 could have come 0.04 sooner. Bruno takes 0.19 to react, and shared a shout with Chen, who had to wait for Gus.",
  ]

  expect shouts_column(tab, :number) == ["1", "2", "3", "4", "5"]
  expect tab.texts(css(".shouts [class*=grade-]"))
    == ["spot on", "0.20 late", "0.13 late", "0.32 too early", "0.04 late"]
}
