import test_tabs { BrowserTab, css }
import ./playing { messy_stop, numbers, open_game, run_stop, shout_at, wait_until }

with test_tabs

// The bars are drawn in hundredths, so this gives a bar's start and length.
fn bar(tab: BrowserTab, selector: Str) -> Text {
  "{tab.attribute(css(selector), "x") else "?"}+{tab.attribute(css(selector), "width") else "?"}"
}

test "the chain on the chart is the one that was worked out by hand" {
  tab = open_game()
  run_stop(tab, messy_stop)
  expect tab.texts(css(".totals dd")) == ["1.60", "0.37", "0.12", "0.30"]
  expect tab.texts(css(".totals dt")) == ["Work", "Late shouts", "Held up", "Fumbles"]

  // Each span has its cause, its times, and the row of Bruno, Gus or Kofi.
  (bruno, gus, kofi) = ("58", "188", "294")
  spans = [
    ("held_up", "0+3", bruno), ("work", "3+20", bruno),
    ("held_up", "23+2", gus), ("late", "25+20", gus), ("work", "45+30", gus),
    ("held_up", "75+4", kofi), ("late", "79+13", kofi), ("work", "92+55", kofi),
    ("fumble", "147+30", gus), ("work", "177+35", gus),
    ("held_up", "212+3", bruno), ("late", "215+4", bruno), ("work", "219+20", bruno),
  ]

  expect tab.count(css(".chain rect")) == spans.size
  for index, (cause, times, row) in spans {
    selector = ".chain rect.cause-{cause}:nth-of-type({index + 1})"
    expect bar(tab, selector) == times and tab.attribute(css(selector), "y") == some(row)
  }

  expect tab.texts(css(".who[y='66'], .who[y='196'], .who[y='302']")) == ["Bruno", "Gus", "Kofi"]
  expect tab.texts(css(".shout")) == ["1", "2", "3", "4", "5"]
  expect tab.texts(css(".shout.is-early")) == ["4"]

  // The last bar is too short for "lower".
  expect tab.texts(css(".verb")) == ["lift", "loosen", "swap", "tighten"]

  // Hana isn't on the chain, but her fumble is drawn too.
  expect bar(tab, "[data-task='tighten rear right'] .reacting") == "100+13"
  expect bar(tab, "[data-task='tighten rear right'] .fumble") == "113+62"
  expect bar(tab, "[data-task='tighten rear right'] .work") == "175+35"
}

test "the axis, the shouts and the chain's joins line up with the bars" {
  tab = open_game()
  run_stop(tab, messy_stop)
  [zero, _, scale, _] =
    numbers(tab, ".chart > g[transform*=scale]", "transform") else panic("no scale")
  expect tab.texts(css(".tick")) == ["0.00", "0.50", "1.00", "1.50", "2.00"]
  expect numbers(tab, ".is-target line", "x1")[0].is_near(zero + 200.0 * scale, 0.001)
  expect numbers(tab, ".shout.is-early", "transform")[0].is_near(zero + 100.0 * scale, 0.001)

  // The joins go from Bruno's row to Gus's and Kofi's, and back.
  for index, join in [
    [23.0, 66.0, 196.0],
    [75.0, 196.0, 302.0],
    [147.0, 302.0, 196.0],
    [212.0, 196.0, 66.0],
  ] {
    line = ".handover:nth-of-type({index + 1})"
    expect ["x1", "y1", "y2"].flat_map(name => numbers(tab, line, name)) == join
  }
}

test "the chart has room for a very early shout and a very late finish" {
  // The jacks all fumble, and the last is down at 4.39.
  tab = open_game()
  run_stop(tab, ["−0.58", "0.40", "0.70", "1.40", "4.00"])
  [zero, _, scale, _] =
    numbers(tab, ".chart > g[transform*=scale]", "transform") else panic("no scale")
  expect tab.texts(css(".final-time")) == ["4.39"]
  expect zero - 58.0 * scale >= label_width and zero + 439.0 * scale <= width
}

test "the coach's chart and chain are of the coach's stop, and the advice is still the player's" {
  // In this stop Ada waits for Emil to tighten, but in the coach's she waits for Farah.
  tab = open_game()
  run_stop(tab, ["−0.17", "0.30", "1.00", "1.60", "2.30"])
  tab.click("The coach's stop")
  expect tab.texts(css(".waits p"))[4]
    == "Bruno takes 0.19 to react, and shared a shout with Ada, who had to wait for Farah."
  expect bar(tab, "[data-task='tighten rear right'] .work") == "112+35"
  expect tab.count(css(".attempt .fumble")) == 0
  expect tab.texts(css(".waits .lost")) == ["+0.03", "+0.02", "+0.04", "+0.00", "+0.03"]
  expect tab.texts(css(".advice"))[0].starts_with("You had 6 fumbles.")
}

test "the chart gives nothing away while the stop goes on" {
  tab = open_game()
  tab.click("Bring the car in")
  shout_at(tab, ["−0.16", "0.10"])
  wait_until(tab, "0.23")
  expect tab.count(css(".attempt .reacting")) == 8 and tab.count(css(".chain")) == 0

  // Only Hana has got to her wheel.
  expect tab.count(css("[data-task^=loosen] .work")) == 1
  expect numbers(tab, "[data-task^=loosen] .work", "width")[0] < 1.0
}
