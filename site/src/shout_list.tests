import test_tabs { BrowserTab, css, wait }
import ./playing {
  final_time, marked, open_game, open_game_after_spot_on_stop, open_game_on_phone_after_many_shouts,
  run_stop, shout_to_the_end, shouts_column,
}

with test_tabs

test "the list says which of five spot-on shouts cost the time, and what the coach would have done" {
  tab = open_game_after_spot_on_stop()
  expect final_time(tab) == "2.14"
  expect tab.texts(css(".shouts th"))[..4] == ["Shout", "Verdict", "Par", "Cost"]
  expect shouts_column(tab, :verdict)
    == ["spot on", "spot on", "spot on Costliest", "spot on", "spot on"]
  expect shouts_column(tab, :par) == ["1.84", "1.84", "1.84", "2.05", "2.05"]
  expect shouts_column(tab, :cost) == ["0.00", "0.00", "0.21", "0.00", "0.09"]
  expect tab.texts(css(".lesson"))
    == ["Shout 3, at 0.45, cost the most. The coach would have shouted at 0.24, for Walt."]
}

test "the sentence about the costliest shout names everyone who would have heard the coach" {
  tab = open_game()
  run_stop(tab, ["−0.16", "0.09", "0.63", "1.25", "1.59"])
  expect shouts_column(tab, :par) == ["1.72", "1.72", "1.98", "1.98", "1.98"]
  expect shouts_column(tab, :cost) == ["0.00", "0.26", "0.00", "0.00", "0.00"]
  expect tab.texts(css(".lesson")) == [
    "Shout 2, at 0.09, cost the most. The coach would have shouted at 0.10, for Emil, Farah, Gus and Hana.",
  ]
}

test "one shout is marked as the costliest on a tie, and none in the coach's stop" {
  tab = open_game()
  run_stop(tab, ["−0.16", "0.12", "0.41", "1.05", "1.41"])
  expect shouts_column(tab, :cost) == ["0.00", "0.02", "0.02", "0.02", "0.02"]
  expect marked(tab, "costliest") == ["2"] and tab.count(css(".lesson")) == 1
  tab.click("The coach's stop")
  expect shouts_column(tab, :par) == ["1.72", "1.72", "1.72", "1.72", "1.72"]
  expect shouts_column(tab, :cost) == ["0.00", "0.00", "0.00", "0.00", "0.00"]
  expect marked(tab, "costliest").is_empty() and tab.count(css(".lesson")) == 0
}

test "a phone shows every column of a long list of shouts" {
  set_time_limit(120s)
  tab = open_game_on_phone_after_many_shouts()
  tab.click("Practice from shout 9")
  wait(1100ms)
  shout_to_the_end(tab)
  expect marked(tab, "kept").size == 8 and marked(tab, "costliest").size == 1
  for width in [320, 360, 390] {
    tab.resize(width, 740)
    expect not tab.overflows_horizontally(css("html"))
    list = tab.bounding_box(css(".shouts table"))
    buttons = tab.bounding_boxes(css(".shouts button"))
    expect buttons.size >= 8 and list.x + list.width <= F64(width) - 30.0
    expect buttons.all(button => button.x + button.width <= list.x + list.width)
  }
}
