import ./crew { Team }
import ./helpers { finished }
import ./shouts { shouts_of }
import ./tasks { all_tasks }

test "the coach never fumbles, with any crew" (crew: Crew) {
  stop = coach_stop(crew)
  expect stop.leaving_time() is not none and stop.fumbles() == 0
}

test "each of the coach's shouts comes at its earliest moment" (crew: Crew) {
  expect shouts_of(coach_stop(crew)).all(shout => shout.spare() == 0)
}

// These times were worked out by a separate program.
test "every team can beat two seconds" {
  times = Team.all.map(team => coach_stop(team.crew()).leaving_time() else 0)
  expect times == [172, 173, 183, 186, 184]
}

// The work from the start of a task until the car can leave.
table work_left(task: Task) -> Int {
  :lift(_)    => 160
  :loosen(_)  => 140
  :swap(_)    => 110
  :tighten(_) => 55
  :lower(_)   => 20
}

fn is_too_slow(stop: Stop, now: Int, limit: Int) -> Bool {
  all_tasks.any(task => {
    start = stop.attempts.get(task)?.started else (now + stop.crew.at(task.post()).delay)
    start + work_left(task) > limit
  })
}

// All that the rest of a stop depends on: who's still to be called, and when the work ahead
// started.
fn outlook(stop: Stop) -> List<(Task, List<Int?>)> {
  all_tasks
    .filter(task => not stop.attempts.has(task))
    .map(task => (task, task.needs().map(need => stop.attempts.get(need)?.started)))
}

// Tries shouting and not shouting at every hundredth, fumbles and all.
fn can_finish_by(crew: Crew, limit: Int) -> Bool {
  var stops: List<Stop> = [Stop(crew)]
  for now in first_moment..limit {
    var next = Map<List<(Task, List<Int?>)>, Stop>()
    for silent in stops {
      var shouted = copy silent
      shouted.shout(now)
      for choice in [silent, shouted] {
        if is_too_slow(choice, now + 1, limit) { continue }
        if choice.leaving_time() is some(time) { return time <= limit }
        next[outlook(choice)] = choice
      }
    }

    stops = next.values()
  }

  false
}

test "no shouts at all can beat the coach, with any of the five crews" {
  set_time_limit(120s)
  crew = each(Team.all).crew()
  time = finished(coach_stop(crew).leaving_time())
  expect can_finish_by(crew, time) and not can_finish_by(crew, time - 1)
}
