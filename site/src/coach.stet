// The coach, who shouts as soon as it's safe to, in a whole stop or the rest of somebody else's.
import ./crew { Crew }
import ./stop { Stop, Time, first_moment, last_moment, would_hear }
import ./tasks { Task, is_just_ahead }

spec fn is_clean(stop: Stop) -> Bool {
  every _, attempt in stop.attempts { attempt.arrived >= attempt.free }
}

pub fn coach_stop(crew: Crew) -> Stop {
  claim result.crew == crew and is_clean(result)

  coach_from(Stop(crew), first_moment)
}

// Whoever had been called stays as they were. The rest are called from a time on, and don't fumble.
pub spec fn goes_on_cleanly(before: Stop, after: Stop, from: Int) -> Bool {
  after.crew == before.crew and every task: Task {
    if before.attempts.has(task) {
      after.attempts.get(task) == before.attempts.get(task)
    } else if after.attempts.get(task) is some(attempt) {
      attempt.called >= from and attempt.arrived >= attempt.free
    }
  }
}

// From this time on, the coach shouts at every moment when nobody who's poised would fumble.
pub fn coach_from(so_far: Stop, from: Int) -> Stop {
  require from >= first_moment
  claim goes_on_cleanly(so_far, result, from)

  var stop = copy so_far
  for now in from..=last_moment {
    if stop.leaving_time() is not none { break }
    shout_if_safe(edit stop, now)
  }

  stop
}

fn shout_if_safe(edit stop: Stop, now: Time) {
  claim goes_on_cleanly(old stop, stop, now)

  if would_coach_shout(stop, now) { stop.shout(now) }
}

// Whether the car has stopped, and all the work just ahead of a task is done.
spec fn is_free_at(stop: Stop, task: Task, time: Int) -> Bool {
  time >= 0 and every ahead: Task {
    if is_just_ahead(ahead, task) { stop.attempts.get(ahead) is some(work) and work.done <= time }
  }
}

// The coach's rule: somebody is poised, and nobody who's poised would fumble.
pub fn would_coach_shout(stop: Stop, now: Time) -> Bool {
  claim result
    == ((any task: Task { would_hear(stop, task, now) }) and every task: Task {
      not would_hear(stop, task, now)
        or is_free_at(stop, task, now + stop.crew.at(task.post()).delay)
    })

  poised = stop.poised(now)
  not poised.is_empty() and poised.all(task => not stop.attempt_if_called(task, now).is_fumble())
}
