import test_tabs { open_tab, wait }
import ./playing { run_stop, shout_at, tidy_stop, wait_until }

type Listener {}

Listener is Speaker {
  fn sound(self, _cue: Cue) {}
}

with test_tabs, Speaker = Listener {}

fn heard() -> List<Cue> { Speaker.sound.calls.map(call => call.args.cue) }

test "the Sound switch silences the shouts, the work and the replay, until it's switched back" {
  tab = open_tab("/")
  tab.set_frame_rate(20)
  tab.click("Bring the car in")
  shout_at(tab, tidy_stop[..1])
  wait_until(tab, "0.00")
  expect heard() == [:voice, :jack]

  tab.click("Sound")
  shout_at(tab, tidy_stop[1..])
  wait(10s)
  expect tab.is_visible("Run it again") and heard().size == 2

  tab.click("Sound")
  tab.click("Full speed")
  wait(5s)
  expect heard()[2..].count(cue => cue == :voice) == 5 and heard().last() == some(:engine)
}

fn voices() -> Int { heard().count(cue => cue == :voice) }

// Nobody is poised this early, so only the voice tells whether a press was a shout.
test "in a practice, a kept shout sounds once, and a press that isn't a shout is silent" {
  tab = open_tab("/")
  tab.set_frame_rate(20)
  run_stop(tab, ["−0.57", "0.50", "0.90", "1.60", "2.00"])
  tab.click("Practice from shout 2")
  before = voices()
  tab.press("space")
  expect voices() == before
  wait(400ms)
  expect voices() == before + 1 and tab.is_visible("Go!")

  // The half second for clicks runs from the start of the practice.
  tab.click("Go!")
  expect voices() == before + 1
  wait(110ms)
  tab.click("Go!")
  expect voices() == before + 2
}

test "each of the coach's shouts sounds once, and Space is then silent" {
  tab = open_tab("/")
  tab.set_frame_rate(20)
  tab.click("Bring the car in")
  tab.press("c")
  tab.press("space")
  expect voices() == 0
  wait_until(tab, "1.70")
  expect voices() == 5
}
