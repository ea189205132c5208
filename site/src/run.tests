import ./coach { coach_from, coach_stop }
import ./crew { Team }
import ./helpers { Gap, play, play_to_end, scorecard_for, tidy_shouts }
import ./practice { practice_from }

fn run_from(stop: Stop, number: Int) -> Run {
  Run(stop.crew, practice_from(scorecard_for(stop), number))
}

test "a practice's clock starts 0.30 before the last kept shout, but never before −0.60" {
  crew = Team.metronome.crew()
  expect run_from(coach_stop(Team.scratch.crew()), 5).start_time() == -6
  expect [-60, -55, -30, -29].map(
    first => run_from(play(crew, [first, 50, 90, 160, 200]), 2).start_time()
  ) == [-60, -60, -60, -59]
  expect Run(crew).start_time() == -60
}

test "the player can't shout until the last kept shout has been made" {
  crew = Team.scratch.crew()
  var run = run_from(play(crew, [-22, 11, 45, 117, 163]), 3)
  run.catch_up(10)
  expect not run.shout(10) and run.stop == play(crew, [-22])
  run.catch_up(11)
  expect run.stop == play(crew, [-22, 11])
  expect run.shout(25) and run.stop == play(crew, [-22, 11, 25])
}

type Jump = Int where 1 <= it <= 40

test "a practice from any shout can be called back into the same stop, however the clock jumps" (
  crew: Crew,
  gaps: List<Gap>,
  jump: Jump,
) {
  stop = play_to_end(crew, gaps)
  card = scorecard_for(stop)
  times = card.shouts.map(it => Time(it.shout.time))
  for number in 2..=times.size {
    var run = Run(crew, practice_from(card, number))
    var now = run.start_time()
    loop {
      run.catch_up(now)
      expect run.stop == play(crew, times[..number - 1].filter(time => time <= now))
      if not run.is_waiting() { break }
      expect not run.shout(now)
      now += jump
    }

    for time in times[number - 1..] { expect run.shout(time) }
    expect run.stop == stop
  }
}

fn handed_over(crew: Crew, shouts: [Time], now: Time) -> Run {
  var run = Run(crew)
  for time in shouts { expect run.shout(time) }

  run.hand_over(now)
  run
}

// The coach's shouts with Metronome, and the time that the stop then takes.
fn coachs_ending(shouts: [Time], now: Time) -> (List<Time>, Int?) {
  var run = handed_over(Team.metronome.crew(), shouts, now)
  run.catch_up(2000)
  (run.shouts[shouts.size..], run.stop.leaving_time())
}

test "the coach goes on from the hundredth after the handover" {
  expect coachs_ending([-16, 10], 50) == ([51, 113, 147], some(186))
  expect coachs_ending([-16, 10], 36) == ([37, 99, 133], some(172))
  expect coachs_ending([-16, 10], 37) == ([38, 100, 134], some(173))
  expect coachs_ending([], -40) == (tidy_shouts, some(172))
  expect coachs_ending([-16, 9], 20) == ([36, 98, 160, 190], some(229))
}

test "the coach can shout at 10.00, and no later" {
  expect coachs_ending([-16], 876) == ([877, 904, 966, 1000], some(1039))
  expect coachs_ending([-16], 877) == ([878, 905, 967], none)
  expect coachs_ending([-16], 1000) == ([], none)
}

test "the coach's first shout is numbered among those that somebody heard" {
  crew = Team.metronome.crew()
  expect handed_over(crew, [], -40).handover?.first_shout() == some(1)
  expect handed_over(crew, [-16, -10, 10, 10], 10).handover?.first_shout() == some(3)
}

test "a stop can't be handed over before its kept shouts, after its last shout, or twice" {
  crew = Team.metronome.crew()
  expect handed_over(crew, tidy_shouts, 133).handover is none

  var run = run_from(coach_stop(crew), 3)
  run.catch_up(9)
  run.hand_over(9)
  expect run.handover is none
  run.catch_up(10)
  run.hand_over(10)
  run.hand_over(50)
  run.catch_up(200)
  expect run.stop == coach_stop(crew)
}

// The model finds out whether a shout is heard and safe by making it.
fn model_ending(crew: Crew, own: [Time], now: Time) -> List<Time> {
  var shouts: List<Time> = own, stop = play(crew, own)
  for time in now + 1..=1000 {
    if stop.leaving_time() is not none { break }
    var tried = copy stop
    tried.shout(time)
    if tried != stop and tried.fumbles() == stop.fumbles() {
      shouts.push(time)
      stop = tried
    }
  }

  shouts
}

test "a stop that's handed over agrees with a plain model, however the clock jumps" (
  crew: Crew,
  gaps: List<Gap>,
  pause: u8,
  jump: Jump,
) {
  var own = List<Time>(), now = -61
  for gap in gaps[..min(gaps.size, 8)] {
    now += gap
    own.push(now)
  }

  now = max(now + pause, -60)
  var run = handed_over(crew, own, now)
  if run.handover is none {
    expect run.stop.leaving_time() is not none
    return
  }

  (shouts, usual) = (model_ending(crew, own, now), coach_from(run.stop, now + 1))
  while run.stop.leaving_time() is none and now < 1000 {
    expect not run.shout(now)
    now += jump
    run.catch_up(now)
    expect run.shouts == shouts.filter(time => time <= now)
  }

  expect run.stop == play(crew, shouts) and run.stop == usual
  expect run.stop.fumbles() == play(crew, own).fumbles()
}
