import ./crew { Crew, Team }
import ./helpers { Gap, finished, play, play_to_end, tidy_shouts }
import ./tasks { all_posts, all_tasks }

test "the car stands on its marks from time 0 until it may leave" {
  stop = play(Team.metronome.crew(), tidy_shouts)
  expect car_offset(stop, -1.0) < 0.0 and car_offset(stop, 173.0) > 0.0
  expect car_offset(stop, 0.0) == 0.0 and car_offset(stop, 172.0) == 0.0
  expect [0.0, 90.0, 172.0].map(now => car_height(stop, now)) == [0.0, 1.0, 0.0]
  expect car_offset(play(Team.metronome.crew(), tidy_shouts[..4]), 900.0) == 0.0
}

test "the car is drawn as far up as its four jacks are, and is down before it moves" {
  // Two jacks are down by 171. Chen and Ada fumble, and start to lower at 179 and 180.
  stop = play(Team.metronome.crew(), [-16, 10, 37, 99, 132])
  expect [175.0, 200.0].map(now => car_height(stop, now)) == [0.5, 0.0]
  expect car_height(stop, 190.0).is_near((0.45 + 0.5) / 4.0, 1e-9)
  expect car_offset(stop, 200.0) == 0.0 and car_offset(stop, 200.5) > 0.0
}

test "no tire is drawn moving on or off its hub except during its swap" (
  crew: Crew,
  gaps: List<Gap>,
  wheel: Wheel,
) {
  stop = play_to_end(crew, gaps)
  (started, done) =
    (F64(stop.attempts[:swap(wheel)].started), F64(stop.attempts[:swap(wheel)].done))
  expect old_tire(stop, wheel, started) == hub(wheel) and old_tire(stop, wheel, done) != hub(wheel)
  expect new_tire(stop, wheel, started) != hub(wheel) and new_tire(stop, wheel, done) == hub(wheel)
}

test "each wheel is drawn by the two jacks that hold it up" (wheel: Wheel) {
  (end, side) = wheel.jacks()
  expect hub(wheel).x.sign() == station(:jack(end)).work.x.sign()
  expect hub(wheel).y.sign() == station(:jack(side)).work.y.sign()
}

test "nobody is left in the car's way as it drives off" (crew: Crew, gaps: List<Gap>) {
  // The nose takes 0.12 s to reach where the front jack stood, and the front wing is 88 each side.
  stop = play_to_end(crew, gaps)
  now = F64(finished(stop.leaving_time())) + 12.0
  expect all_posts.all(post => position(stop, post, now).y.abs() > 88.0)
}

test "everyone is at the car while they work" (crew: Crew, gaps: List<Gap>) {
  stop = play_to_end(crew, gaps)
  for task in all_tasks {
    expect position(stop, task.post(), F64(stop.attempts[task].done) - 0.5)
      == station(task.post()).work
  }
}

test "the car leaves on its new tires, and the old ones stay behind" (wheel: Wheel) {
  stop = play(Team.metronome.crew(), tidy_shouts)
  expect new_tire(stop, wheel, 182.0) == hub(wheel) + at(45.0, 0.0)
  expect old_tire(stop, wheel, 182.0) == old_tire(stop, wheel, 150.0)
  expect old_tire(stop, wheel, 150.0) != hub(wheel)
}
