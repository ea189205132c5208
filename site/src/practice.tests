import ./costs { scorecard_of }
import ./crew { Team }
import ./helpers { Gap, play, play_to_end }
import ./shouts { coach_stop }

fn scored(stop: Stop) -> Scorecard { scorecard_of(stop) else panic("the stop wasn't finished") }
fn run_from(stop: Stop, number: Int) -> Run { Run(stop.crew, practice_from(scored(stop), number)) }

test "a practice keeps the earlier shouts that were heard, with that shout's par and the time" {
  card = scored(play(Team.scratch.crew(), [-22, -10, 11, 45, 117, 163]))
  expect practice_from(card, 3) == Practice { kept: [-22, 11], par: 184, source_time: 214 }
  expect practice_from(card, 4) == Practice { kept: [-22, 11, 45], par: 205, source_time: 214 }
}

test "the clock starts 0.30 before the last kept shout, but never before −0.60" {
  crew = Team.metronome.crew()
  expect run_from(coach_stop(Team.scratch.crew()), 5).start_time() == -6
  expect [-60, -55, -30, -29].map(
    first => run_from(play(crew, [first, 50, 90, 160, 200]), 2).start_time()
  ) == [-60, -60, -60, -59]
  expect Run(crew).start_time() == -60
}

test "the player can't shout until the last kept shout has been made" {
  crew = Team.scratch.crew()
  var run = run_from(play(crew, [-22, 11, 45, 117, 163]), 3)
  run.catch_up(10)
  expect not run.shout(10) and run.stop == play(crew, [-22])
  run.catch_up(11)
  expect run.stop == play(crew, [-22, 11])
  expect run.shout(25) and run.stop == play(crew, [-22, 11, 25])
}

type Jump = Int where 1 <= it <= 40

test "a practice from any shout can be called back into the same stop, however the clock jumps" (
  crew: Crew,
  gaps: List<Gap>,
  jump: Jump,
) {
  stop = play_to_end(crew, gaps)
  card = scored(stop)
  times = card.shouts.map(it => Time(it.shout.time))
  for number in 2..=times.size {
    var run = Run(crew, practice_from(card, number))
    var now = run.start_time()
    loop {
      run.catch_up(now)
      expect run.stop == play(crew, times[..number - 1].filter(time => time <= now))
      if not run.is_waiting() { break }
      expect not run.shout(now)
      now += jump
    }

    for time in times[number - 1..] { expect run.shout(time) }
    expect run.stop == stop
  }
}
