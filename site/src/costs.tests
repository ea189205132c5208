import ./coach { coach_stop }
import ./crew { Crew, Team }
import ./helpers { Gap, play, play_to_end, scorecard_for, tidy_shouts, varied_stops }
import ./stop { Time }
import ./tasks { all_tasks }

fn score(team: Team, shouts: [Time]) -> Scorecard { scorecard_for(play(team.crew(), shouts)) }
fn pars(card: Scorecard) -> List<Int> { card.shouts.map(scored => scored.par) }
fn costs(card: Scorecard) -> List<Int> { card.shouts.map(scored => scored.cost) }
fn marked(card: Scorecard) -> Int? { card.costliest()?.shout.number }

test "five shouts that are spot on can still cost time" {
  card = score(:scratch, [-22, 11, 45, 117, 163])
  expect card.time == 214 and card.shouts.all(scored => scored.shout.spare() == 0)
  expect pars(card) == [184, 184, 184, 205, 205] and costs(card) == [0, 0, 21, 0, 9]
  expect marked(card) == some(3)
  instead = card.shouts[2].coachs_shout()
  expect instead.time == 24 and instead.heard == [:swap(:front_right)]
}

test "a par is no slower than the stop itself, though a takeover may be" {
  card = score(:metronome, [-16, 9, 63, 125, 159])
  expect card.time == 198 and card.shouts[2].takeover.leaving_time() == some(229)
  expect pars(card) == [172, 172, 198, 198, 198] and costs(card) == [0, 26, 0, 0, 0]
  expect card.shouts[1].coachs_shout().time == 10
}

test "of shouts that cost the same, the earliest is marked as the costliest" {
  card = score(:metronome, [-16, 12, 41, 105, 141])
  expect card.time == 180 and costs(card) == [0, 2, 2, 2, 2] and marked(card) == some(2)
}

test "every par in the coach's stop is the coach's time, and no shout is marked" {
  card = scorecard_for(coach_stop(each(Team.all).crew()))
  expect pars(card).all(par => par == card.time) and marked(card) is none
}

test "a takeover that would run out of time is left out" {
  card = score(:metronome, [-55, 880, 907, 969, 990])
  expect card.shouts.map(scored => scored.takeover.leaving_time())
    == [some(172), some(199), none, none, none]
  expect pars(card) == [172, 199, 1070, 1070, 1070] and costs(card) == [27, 871, 0, 0, 0]
}

test "a shout that nobody heard has no par, and doesn't hold back a takeover" {
  expect score(:scratch, [-22, -10, 11, 12, 45, 46, 117, 163])
    == score(:scratch, [-22, 11, 45, 117, 163])
}

test "a stop that wasn't finished has no scorecard" {
  expect scorecard_of(play(Team.metronome.crew(), tidy_shouts[..4])) is none
}

// The model goes through the whole stop, and finds out whether a shout is safe by making it.
fn model_takeover(crew: Crew, earlier: [Int]) -> Stop {
  var stop = Stop(crew)
  for now in -60..=1000 {
    if stop.leaving_time() is not none { break }
    var shouted = copy stop
    shouted.shout(now)
    is_coachs_turn = earlier.all(time => time < now)
    if earlier.has(now) or (is_coachs_turn and shouted.fumbles() == stop.fumbles()) {
      stop = shouted
    }
  }

  stop
}

fn call_times(stop: Stop) -> List<Int> {
  Set.of(stop.attempts.values().map(attempt => attempt.called)).keys().sorted()
}

fn expect_as_model(stop: Stop) {
  (card, times) = (scorecard_for(stop), call_times(stop))
  takeovers = List.filled_by(times.size, index => model_takeover(stop.crew, times[..index]))
  model_pars = List.filled_by(times.size + 1, index => {
    ends = takeovers[index..].filter_map(takeover => takeover.leaving_time()) + [card.time]
    ends.sorted()[0]
  })

  model_costs = List.filled_by(times.size, index => model_pars[index + 1] - model_pars[index])
  expect pars(card) == model_pars[..times.size] and costs(card) == model_costs

  most = model_costs.max() else 0
  expect marked(card) == if most == 0 { none } else { model_costs.find(most).map(at => at + 1) }
  if card.costliest() is some(worst) {
    takeover = takeovers[worst.shout.number - 1]
    time = call_times(takeover)[worst.shout.number - 1]
    heard = all_tasks.filter(task => takeover.attempts[task].called == time)
    expect worst.coachs_shout().time == time and worst.coachs_shout().heard == heard

    // The player is never told to shout just when they did.
    expect time != worst.shout.time
  }
}

test "pars, costs and the coach's shout agree with a plain model" (crew: Crew, gaps: List<Gap>) {
  expect_as_model(play_to_end(crew, gaps))
}

test "pars, costs and the coach's shout agree with a plain model at many tempos" {
  for stop in varied_stops(u32(each(1..=5))) { expect_as_model(stop) }
}
