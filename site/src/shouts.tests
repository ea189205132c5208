import ./chain { critical_chain }
import ./crew { Team }
import ./helpers { Gap, play, play_to_end }

fn chain_losses(stop: Stop) -> List<(Int, Int, Int)> {
  shouts = shouts_of(stop)
  chain = critical_chain(stop) else panic("the stop wasn't finished")
  chain.map(link => {
    lost = losses(stop, link, shout_for(shouts, link))
    (lost.late, lost.held_up, lost.fumble)
  })
}

test "a shout that nobody hears isn't counted" {
  shouts = shouts_of(play(Team.metronome.crew(), [-16, -10, 10, 11]))
  expect shouts.map(shout => (shout.number, shout.time, shout.heard.size))
    == [(1, -16, 4), (2, 10, 4)]
}

test "a late shout, a hold-up and a fumble are told apart" {
  // The guns were safe to call from 10, the tires from 57, the guns again from 132 and the jacks
  // from 196.
  stop = play(Team.metronome.crew(), [-16, 30, 70, 100, 200])
  expect shouts_of(stop).map(shout => shout.spare()) == [0, 20, 13, -32, 4]
  expect chain_losses(stop) == [(0, 3, 0), (20, 2, 0), (13, 4, 0), (0, 0, 30), (4, 3, 0)]
}

test "the caller isn't blamed for a shout that had to wait for a slow mechanic" {
  // Nino's wheel isn't on until 123, so the other three stand idle until Gino can be called.
  stop = play(Team.espresso.crew(), [-8, 17, 48, 117, 152])
  expect shouts_of(stop)[3].limit == :tighten(:rear_left)
  expect chain_losses(stop).all(((late, _, fumble)) => late == 0 and fumble == 0)
}

test "no loss is negative" (crew: Crew, gaps: List<Gap>) {
  for (late, held_up, fumble) in chain_losses(play_to_end(crew, gaps)) {
    expect late >= 0 and held_up >= 0 and fumble >= 0
  }
}

test "a shout would have worked at its earliest, and no sooner" (crew: Crew, gaps: List<Gap>) {
  var before = List<Time>()
  for shout in shouts_of(play_to_end(crew, gaps)) {
    expect works(play(crew, before), shout.heard, shout.earliest)
    for time in min(shout.time, shout.earliest - 1)..shout.earliest {
      expect not works(play(crew, before), shout.heard, time)
    }

    before.push(shout.time)
  }
}

// Whether a shout reaches these tasks, and makes nobody at all fumble.
fn works(take stop: Stop, tasks: [Task], time: Time) -> Bool {
  fumbles = stop.fumbles()
  stop.shout(time)
  tasks.all(task => stop.attempts.has(task)) and stop.fumbles() == fumbles
}

test "the coach never fumbles, with any crew" (crew: Crew) {
  stop = coach_stop(crew)
  expect stop.leaving_time() is not none and stop.fumbles() == 0
}

test "each of the coach's shouts comes at its earliest moment" (crew: Crew) {
  expect shouts_of(coach_stop(crew)).all(shout => shout.spare() == 0)
}

// These times were worked out by a separate program.
test "every team can beat two seconds" {
  times = Team.all.map(team => coach_stop(team.crew()).leaving_time() else 0)
  expect times == [172, 173, 183, 186, 184]
}

// The work from the start of a task until the car can leave.
table work_left(task: Task) -> Int {
  :lift(_)    => 160
  :loosen(_)  => 140
  :swap(_)    => 110
  :tighten(_) => 55
  :lower(_)   => 20
}

fn is_too_slow(stop: Stop, now: Int, limit: Int) -> Bool {
  all_tasks.any(task => {
    start = stop.attempts.get(task)?.started else (now + stop.crew.at(task.post()).delay)
    start + work_left(task) > limit
  })
}

// All that the rest of a stop depends on: who's still to be called, and when the work ahead
// started.
fn outlook(stop: Stop) -> List<(Task, List<Int?>)> {
  all_tasks
    .filter(task => not stop.attempts.has(task))
    .map(task => (task, task.needs().map(need => stop.attempts.get(need)?.started)))
}

// Tries shouting and not shouting at every hundredth, fumbles and all.
fn can_finish_by(crew: Crew, limit: Int) -> Bool {
  var stops: List<Stop> = [Stop(crew)]
  for now in first_moment..limit {
    var next = Map<List<(Task, List<Int?>)>, Stop>()
    for silent in stops {
      var shouted = copy silent
      shouted.shout(now)
      for choice in [silent, shouted] {
        if is_too_slow(choice, now + 1, limit) { continue }
        if choice.leaving_time() is some(time) { return time <= limit }
        next[outlook(choice)] = choice
      }
    }

    stops = next.values()
  }

  false
}

test "no shouts at all can beat the coach, with any of the five crews" {
  set_time_limit(120s)
  crew = each(Team.all).crew()
  time = coach_stop(crew).leaving_time() else panic("the coach didn't finish")
  expect can_finish_by(crew, time) and not can_finish_by(crew, time - 1)
}
