import test_tabs { open_tab, wait }
import ./playing { shout_at, tidy_stop, wait_until }

type Listener {}

Listener is Speaker {
  fn sound(self, _cue: Cue) {}
}

with test_tabs, Speaker = Listener {}

fn heard() -> List<Cue> { Speaker.sound.calls.map(call => call.args.cue) }

test "the Sound switch silences the shouts, the work and the replay, until it's switched back" {
  tab = open_tab("/")
  tab.set_frame_rate(20)
  tab.click("Bring the car in")
  shout_at(tab, tidy_stop[..1])
  wait_until(tab, "0.00")
  expect heard() == [:voice, :jack]

  tab.click("Sound")
  shout_at(tab, tidy_stop[1..])
  wait(10s)
  expect tab.is_visible("Run it again") and heard().size == 2

  tab.click("Sound")
  tab.click("Full speed")
  wait(5s)
  expect heard()[2..].count(cue => cue == :voice) == 5 and heard().last() == some(:engine)
}
