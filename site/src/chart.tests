import test_tabs { BrowserTab, css, wait }
import ./crew { Team }
import ./playing {
  choose_crew, final_time, messy_stop, numbers, open_game, run_stop, shout_at, totals, wait_until,
}

with test_tabs

// The bars are drawn in hundredths, so this gives a bar's start and length.
fn bar(tab: BrowserTab, selector: Str) -> Text {
  "{tab.attribute(css(selector), "x") else "?"}+{tab.attribute(css(selector), "width") else "?"}"
}

// Where the chart's scale puts a time.
fn x_of(tab: BrowserTab, time: Int) -> F64 {
  [zero, _, scale, _] =
    numbers(tab, ".chart > g[transform*=scale]", "transform") else panic("no scale")
  zero + F64(time) * scale
}

test "the chain on the chart is the one that was worked out by hand" {
  tab = open_game()
  run_stop(tab, messy_stop)
  expect totals(tab) == ["1.60", "0.37", "0.12", "0.30"]
  expect tab.texts(css(".totals dt")) == ["Work", "Late shouts", "Held up", "Fumbles"]

  // Each span has its cause, its times, and the row of Bruno, Gus or Kofi.
  (bruno, gus, kofi) = ("58", "188", "294")
  spans = [
    ("held_up", "0+3", bruno), ("work", "3+20", bruno),
    ("held_up", "23+2", gus), ("late", "25+20", gus), ("work", "45+30", gus),
    ("held_up", "75+4", kofi), ("late", "79+13", kofi), ("work", "92+55", kofi),
    ("fumble", "147+30", gus), ("work", "177+35", gus),
    ("held_up", "212+3", bruno), ("late", "215+4", bruno), ("work", "219+20", bruno),
  ]

  expect tab.count(css(".chain rect")) == spans.size
  for index, (cause, times, row) in spans {
    selector = ".chain rect.cause-{cause}:nth-of-type({index + 1})"
    expect bar(tab, selector) == times and tab.attribute(css(selector), "y") == some(row)
  }

  expect tab.texts(css(".who[y='66'], .who[y='196'], .who[y='302']")) == ["Bruno", "Gus", "Kofi"]
  expect tab.texts(css(".shout")) == ["1", "2", "3", "4", "5"]
  expect tab.texts(css(".shout.is-early")) == ["4"]

  // The last bar is too short for "lower".
  expect tab.texts(css(".verb")) == ["lift", "loosen", "swap", "tighten"]

  // Hana isn't on the chain, but her fumble is drawn too.
  expect bar(tab, "[data-task='tighten rear right'] .reacting") == "100+13"
  expect bar(tab, "[data-task='tighten rear right'] .fumble") == "113+62"
  expect bar(tab, "[data-task='tighten rear right'] .work") == "175+35"
}

// One branch's bars, each with its row, and then the row and the time at which it joins the chain.
fn branch(tab: BrowserTab, number: Int) -> List<Text> {
  group = ".chain{" + .branch".repeat(number)}"
  bars = List.filled_by(tab.count(css("{group} rect")), index => {
    selector = "{group} rect:nth-of-type({index + 1})"
    "{name_at(tab, numbers(tab, selector, "y")[0] + 8.0)} {bar(tab, selector)}"
  })

  // The last bar's line leads to the dot.
  (line, dot) = ("{group} line:nth-of-type({bars.size})", "{group} .join")
  end = ["x2", "y2"].flat_map(name => numbers(tab, line, name))
  expect end == ["x1", "y1"].flat_map(name => numbers(tab, dot, name))
  bars + ["joins {name_at(tab, end[1])} at {end[0].to_fixed(0)}"]
}

fn name_at(tab: BrowserTab, y: F64) -> Text { tab.texts(css(".who[y='{y.to_fixed(0)}']"))[0] }

const branch_key =
  "A dashed branch leads from a fumble or a late shout to a wait that's put down to it."

test "a branch runs from Hana's fumble to Kofi's wait, and the coach's stop has none" {
  tab = open_game()
  run_stop(tab, ["−0.16", "0.09", "0.63", "1.25", "1.59"])
  expect totals(tab) == ["1.60", "0.00", "0.08", "0.30"]
  expect tab.texts(css(".waits .lost")) == ["+0.03", "+0.01", "+0.31", "+0.00", "+0.03"]
  expect tab.texts(css(".waits p"))[2].contains("0.30 is put down to Hana's fumble")
  expect bar(tab, ".chain .cause-held_up[y='294']") == "54+1"
  expect bar(tab, ".chain .cause-fumble[y='294']") == "55+30"
  expect tab.count(css(".branch")) == 1 and tab.count(css(".branch.cause-fumble")) == 1
  expect branch(tab, 1) == ["Hana 23+60", "joins Kofi at 83"] and tab.is_visible(branch_key)

  tab.click("The coach's stop")
  expect tab.count(css(".branch")) == 0 and not tab.is_visible(branch_key)
}

test "one fumble can have a branch to each of two waits" {
  // Jun is done at 141, just after Gus has started, so the first leans back to the end of his wait.
  tab = open_game()
  run_stop(tab, ["−0.16", "0.10", "0.36", "1.25", "1.59"])
  expect tab.count(css(".branch")) == 2
  expect branch(tab, 1) == ["Jun 56+85", "joins Gus at 140"]
  expect branch(tab, 2) == ["Jun 56+85", "Farah 141+35", "joins Bruno at 176"]
}

test "a late shout's branch starts at the work that it called" {
  tab = open_game()
  choose_crew(tab, :scratch)
  run_stop(tab, ["0.07", "0.58", "0.87", "1.04", "1.86", "2.47"])
  expect totals(tab) == ["1.60", "1.01", "0.37", "0.00"]
  expect tab.count(css(".branch")) == 1 and tab.count(css(".branch.cause-late")) == 1
  expect branch(tab, 1) == ["Zoe 121+67", "Uri 188+66", "joins Omar at 254"]
}

test "a branch starts at the earliest of the fumbles that share a wait" {
  tab = open_game()
  choose_crew(tab, :crosswind)
  run_stop(tab, ["−0.13", "0.14", "0.40", "0.63", "1.68", "2.06"])
  expect tab.texts(css(".waits p"))[3].ends_with(
    "Of this wait, 0.30 is put down to Esme's fumble, and 0.30 is put down to Ines's fumble."
  )
  expect tab.count(css(".branch")) == 1 and tab.count(css(".branch.cause-fumble")) == 1
  expect branch(tab, 1) == ["Esme 30+60", "Ines 90+85", "joins Greta at 175"]
}

test "a branch starts at the earliest of the late shouts that share a wait" {
  tab = open_game()
  choose_crew(tab, :scratch)
  run_stop(tab, ["−0.18", "0.04", "0.32", "0.38", "0.64", "1.37", "1.66", "1.94"])
  expect tab.count(css(".branch")) == 1 and tab.count(css(".branch.cause-late")) == 1
  expect branch(tab, 1) == ["Sol 26+47", "Walt 73+74", "joins Uri at 149"]
}

test "a branch starts at a late shout that came before a fumble, though the words name it second" {
  tab = open_game()
  choose_crew(tab, :scratch)
  run_stop(tab, ["0.43", "0.90", "1.22", "1.33", "1.79", "2.66"])
  expect final_time(tab) == "3.17"
  expect tab.texts(css(".waits button"))[4] == "Omar lowers the left side"
  expect tab.texts(css(".waits p"))[4]
    .contains("0.30 is put down to Uri's fumble, 0.06 is put down to shout 4 being late")

  // Shout 4 called Zoe's swap.
  expect bar(tab, "[data-task='swap rear right'] .reacting") == "133+29"
  expect tab.count(css(".branch")) == 1 and tab.count(css(".branch.cause-late")) == 1
  expect branch(tab, 1) == ["Zoe 153+64", "Uri 217+65", "joins Omar at 282"]
}

test "there's no branch where the fumble is on the chain already" {
  tab = open_game()
  run_stop(tab, ["−0.16", "0.05", "0.63", "1.25", "1.59"])
  expect tab.count(css(".attempt .fumble")) == 4 and tab.count(css(".branch")) == 0
}

test "the axis, the shouts and the chain's connectors line up with the bars" {
  tab = open_game()
  run_stop(tab, messy_stop)
  expect tab.texts(css(".tick")) == ["0.00", "0.50", "1.00", "1.50", "2.00"]
  expect numbers(tab, ".is-target line", "x1")[0].is_near(x_of(tab, 200), 0.001)
  expect numbers(tab, ".shout.is-early", "transform")[0].is_near(x_of(tab, 100), 0.001)

  // The connectors go from Bruno's row to Gus's and Kofi's, and back.
  for index, connector in [
    [23.0, 66.0, 196.0],
    [75.0, 196.0, 302.0],
    [147.0, 302.0, 196.0],
    [212.0, 196.0, 66.0],
  ] {
    line = ".connector:nth-of-type({index + 1})"
    expect ["x1", "y1", "y2"].flat_map(name => numbers(tab, line, name)) == connector
  }
}

test "the chart has room for a very early shout and a very late finish" {
  // The jacks all fumble, and the last is down at 4.39.
  tab = open_game()
  run_stop(tab, ["−0.58", "0.40", "0.70", "1.40", "4.00"])
  expect final_time(tab) == "4.39"
  expect x_of(tab, -58) >= label_width and x_of(tab, 439) <= width
}

const axes: List<(Text, Text, Text)> = [
  ("3.05", "3.44", "0.00 0.50 1.00 1.50 2.00 2.50 3.00"),
  ("3.06", "3.45", "0.00 1.00 2.00 3.00"),
  ("6.45", "6.84", "0.00 1.00 2.00 3.00 4.00 5.00 6.00"),
  ("6.46", "6.85", "0.00 2.00 4.00 6.00"),
]

test "the axis is marked less often for a longer stop" {
  set_time_limit(120s)
  (last_shout, time, marks) = each(axes)
  tab = open_game()
  run_stop(tab, ["−0.16", "0.10", "0.37", "0.99", last_shout])
  expect final_time(tab) == time and tab.texts(css(".tick")).join(" ") == marks
}

test "the coach's chart and chain are of the coach's stop, and the advice is still the player's" {
  // In this stop Ada waits for Emil to tighten, but in the coach's she waits for Farah.
  tab = open_game()
  run_stop(tab, ["−0.17", "0.30", "1.00", "1.60", "2.30"])
  tab.click("The coach's stop")
  expect tab.texts(css(".waits p"))[4]
    == "Bruno takes 0.19 to react, and shared a shout with Ada, who had to wait for Farah."
  expect bar(tab, "[data-task='tighten rear right'] .work") == "112+35"
  expect tab.count(css(".attempt .fumble")) == 0
  expect tab.texts(css(".waits .lost")) == ["+0.03", "+0.02", "+0.04", "+0.00", "+0.03"]
  expect tab.texts(css(".advice"))[0].starts_with("You had 6 fumbles.")
}

test "the chart gives nothing away while the stop goes on" {
  tab = open_game()
  tab.click("Bring the car in")
  shout_at(tab, ["−0.16", "0.10"])
  wait_until(tab, "0.23")
  expect tab.count(css(".attempt .reacting")) == 8 and tab.count(css(".chain")) == 0

  // Only Hana has got to her wheel.
  expect tab.count(css("[data-task^=loosen] .work")) == 1
  expect numbers(tab, "[data-task^=loosen] .work", "width")[0] < 1.0
}

test "shouts that are a hundredth apart both have their numbers showing" {
  set_time_limit(120s)
  tab = open_game()
  choose_crew(tab, :scratch)
  run_stop(tab, ["−0.20", "0.10", "0.11", "0.60", "1.30", "2.00", "2.70"])
  expect final_time(tab) == "3.21"
  expect totals(tab) == ["1.60", "0.61", "0.70", "0.30"]
  expect tab.texts(css(".shout")) == ["1", "2", "3", "4", "5", "6", "7"]
  for window_width in [1280, 360] {
    tab.resize(window_width, 800)
    (circles, digits) =
      (tab.bounding_boxes(css(".shout circle")), tab.bounding_boxes(css(".shout text")))
    for one in 0..7 {
      for other in 0..7 {
        expect circles[one].overlaps(circles[other]) == (one == other)
        expect circles[one].overlaps(digits[other]) == (one == other)
      }
    }
  }
}

// Each line is at its shout's time. Each number is whole, clear of the others, and either over its
// own line or tied to the top of it. The numbers are in the lines' order, so no two ties cross.
fn expect_readable_shouts(tab: BrowserTab, times: [Int]) {
  expect tab.texts(css(".shout")) == List.filled_by(times.size, index => "{index + 1}")
  var taken = 0.0
  for index, time in times {
    shout = ".tick{" + .shout".repeat(index + 1)}"
    x = numbers(tab, shout, "transform")[0]
    expect x.is_near(x_of(tab, time), 0.001)

    shift = numbers(tab, "{shout} circle", "cx").first() else 0.0
    radius = numbers(tab, "{shout} circle", "r")[0]
    expect x + shift - radius >= taken and x + shift + radius <= width
    taken = x + shift + radius
    if shift != 0.0 {
      expect numbers(tab, "{shout} text", "x") == [shift]
      expect ["x1", "x2"].flat_map(name => numbers(tab, "{shout} .tie", name)) == [shift, 0.0]
      expect numbers(tab, "{shout} .tie", "y2") == numbers(tab, "{shout} line:not(.tie)", "y1")
    }
  }
}

// These have as many shouts as a search could find. A last shout at 9.99 squeezes the rest into the
// left of the chart, and Hare & Hound's last three are up against its right edge.
const crowded_stops: List<(Team, List<Int>)> = [
  (:metronome, [-17, 10, 23, 26, 36, 50, 52, 83, 86, 110, 112, 173, 196]),
  (:espresso, [-4, 5, 6, 7, 55, 56, 57, 115, 116, 117, 201, 202]),
  (:scratch, [-2, 21, 22, 30, 54, 55, 72, 80, 114, 115, 132, 139, 200, 218, 225]),
  (:crosswind, [-4, 13, 17, 22, 42, 63, 67, 70, 98, 101, 127, 129, 186, 213, 999]),
  (:hare, [-4, 25, 27, 28, 75, 77, 78, 135, 137, 985, 991, 992]),
]

test "every shout's number can be read, during a crowded stop and after it" {
  set_time_limit(120s)
  (team, times) = each(crowded_stops)
  tab = open_game()
  choose_crew(tab, team)
  tab.click("Bring the car in")
  for index, time in times {
    shout_at(tab, [seconds(time)])
    expect_readable_shouts(tab, times[..index + 1])
  }

  wait(10s)
  expect tab.is_visible("Run it again")
  expect_readable_shouts(tab, times)
}
