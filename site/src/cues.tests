import ./crew { Team }
import ./helpers { play }

test "each sound comes once, at its moment" {
  // Hana arrives at 22, a hundredth early. Emil starts at 23, and the car leaves at 259.
  stop = play(Team.metronome.crew(), [-16, 9, 37, 99, 161, 220])
  expect cues_between(stop, -0.5, 0.0).keys() == [:jack]
  expect cues_between(stop, 8.5, 9.0).keys() == [:voice]
  expect cues_between(stop, 9.0, 21.9).is_empty()
  expect cues_between(stop, 21.9, 22.5).keys() == [:fumble]
  expect cues_between(stop, 22.5, 23.0).keys() == [:gun]
  expect cues_between(stop, 57.5, 58.0).keys() == [:tire]
  expect cues_between(stop, 258.5, 259.5).keys() == [:engine]
}
