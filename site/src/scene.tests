import test_tabs { BrowserTab, css }
import ./playing { numbers, open_game_after_tidy_stop }

with test_tabs

// The x and y of a thing in the picture. Those of one kind come in the order of `Wheel.all` or
// `all_posts`.
fn spot(tab: BrowserTab, kind: Str, index: Int) -> List<F64> {
  numbers(tab, ":nth-child({index + 1} of .{kind})", "transform")
}

test "the car comes in on worn tires, and stands on four fresh ones before it goes" {
  tab = open_game_after_tidy_stop()
  for index, hub in [[135.0, -74.0], [135.0, 74.0], [-150.0, -74.0], [-150.0, 74.0]] {
    tab.type("Moment of the stop", "0")
    expect spot(tab, "worn", index) == hub and spot(tab, "fresh", index) != hub
    tab.type("Moment of the stop", "172")
    expect spot(tab, "fresh", index) == hub and spot(tab, "worn", index) != hub
  }
}

test "a mechanic glows from the hundredth that they're poised, and is at the wheel to work" {
  // Emil, the fifth, is poised at 0.01 and loosens from 0.24.
  tab = open_game_after_tidy_stop()
  for (time, stage, y) in [
    ("0", "waiting", -196.0), ("1", "poised", -196.0), ("24", "working", -136.0),
  ] {
    tab.type("Moment of the stop", time)
    expect tab.attribute(css(":nth-child(5 of .mechanic)"), "data-stage") == some(stage)
    expect spot(tab, "mechanic", 4) == [135.0, y]
  }
}

test "a replay lights each wheel's own lamp, and names the latest shout so far" {
  // The rear right is the first wheel to be tight, at 1.47.
  tab = open_game_after_tidy_stop()
  tab.type("Moment of the stop", "147")
  expect tab.count(css(".is-lit")) == 1 and tab.count(css("i.is-lit:nth-of-type(4)")) == 1
  tab.type("Moment of the stop", "36")
  expect tab.is_visible("Shout 2: spot on")
  tab.type("Moment of the stop", "37")
  expect tab.is_visible("Shout 3: spot on")
}
