import ./crew { Crew, Team }
import ./helpers { Gap, play, play_to_end }
import ./tasks { all_tasks }

test "the car stands on its marks from time 0 until it may leave" {
  stop = play(Team.metronome.crew(), [-16, 10, 37, 99, 133])
  expect car_offset(stop, -1.0) < 0.0 and car_offset(stop, 173.0) > 0.0
  expect car_offset(stop, 0.0) == 0.0 and car_offset(stop, 172.0) == 0.0
  expect [0.0, 90.0, 172.0].map(now => car_height(stop, now)) == [0.0, 1.0, 0.0]
  expect car_offset(play(Team.metronome.crew(), [-16, 10, 37, 99]), 900.0) == 0.0
}

test "everyone is at the car while they work" (crew: Crew, gaps: List<Gap>) {
  stop = play_to_end(crew, gaps)
  for task in all_tasks {
    expect position(stop, task.post(), F64(stop.attempts[task].done) - 0.5)
      == station(task.post()).work
  }
}

test "the car leaves on its new tires, and the old ones stay behind" (wheel: Wheel) {
  stop = play(Team.metronome.crew(), [-16, 10, 37, 99, 133])
  expect new_tire(stop, wheel, 182.0) == hub(wheel) + at(45.0, 0.0)
  expect old_tire(stop, wheel, 182.0) == old_tire(stop, wheel, 150.0)
  expect old_tire(stop, wheel, 150.0) != hub(wheel)
}
