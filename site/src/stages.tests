import ./crew { Crew, Team }
import ./helpers { Gap, play, play_to_end }
import ./tasks { all_tasks }

test "a mechanic who's called too early goes through every stage" {
  // Emil is poised at 1, called at 4, arrives at 18, starts at 51 and is done at 81.
  stop = play(Team.metronome.crew(), [-16, 4])
  stages = [0.9, 1.0, 11.0, 18.0, 66.0, 83.0].map(now => stage(stop, :loosen(:front_left), now))
  expect stages
    == [:waiting, :poised, :reacting(0.5), :fumbling(0.0), :working(0.5), :finished(2.0)]
}

test "a gun turns to tightening once the swap has started" {
  stop = play(Team.metronome.crew(), [-16, 10, 37])
  expect current_task(stop, :gun(:front_left), 57.9) == :loosen(:front_left)
  expect current_task(stop, :gun(:front_left), 58.0) == :tighten(:front_left)
}

test "a replay shows as poised just those who were" (crew: Crew, gaps: List<Gap>, at: u8) {
  (whole, now) = (play_to_end(crew, gaps), Int(at) - 60)
  shouts = whole.attempts.values().map(attempt => attempt.called).filter(time => time <= now)
  so_far = play(crew, shouts.sorted().map(time => stop.Time(time)))
  expect all_tasks.filter(task => stage(whole, task, F64(now) + 0.5) == :poised)
    == so_far.poised(now)
}

test "a timing ring closes just when a shout stops being a fumble" (crew: Crew, at: u8) {
  (before, now) = (play(crew, [0, 60]), stop.Time(Int(at) + 60))
  var after = copy before
  after.shout(now)
  for task in before.poised(now) {
    expect (until_safe(before, task, F64(now) + 0.9) > 0.0) == after.attempts[task].is_fumble()
  }
}
