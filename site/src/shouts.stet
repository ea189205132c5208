// Judges the shouts of a stop, and says how much of each wait was the caller's doing.
import ./chain { Link }
import ./crew { Crew }
import ./stop { Stop, Time, first_moment, last_moment }
import ./tasks { Task, all_tasks }

// A shout that somebody heard. `earliest` is the first moment at which all of those people were
// poised and none would have fumbled, and `limits` are the tasks that set that moment.
pub data Shout { key number: Int, time: Int, heard: List<Task>, earliest: Int, limits: List<Task> }

// How much sooner the shout could have come. It's negative if the shout made someone fumble.
pub fn Shout.spare(self) -> Int { @time - @earliest }

pub fn shouts_of(stop: Stop) -> List<Shout> {
  times = Set.of(stop.attempts.values().map(attempt => attempt.called))
  var shouts = List<Shout>()
  for time in times.keys().sorted() {
    heard = all_tasks.filter(task => stop.attempts.get(task)?.called == some(time))
    earliest = heard.map(task => earliest_call(stop, task)).max() else panic("nobody heard a shout")
    limits = heard.filter(task => earliest_call(stop, task) == earliest)
    shouts.push(Shout { number: shouts.size + 1, time, heard, earliest, limits })
  }

  shouts
}

fn earliest_call(stop: Stop, task: Task) -> Int {
  poised = task.needs().map(need => stop.attempts[need].started).max() else first_moment
  max(poised, stop.attempts[task].free - stop.crew.at(task.post()).delay)
}

// The ways to lose time between a wheel coming free and the work on it starting. `late` is what an
// earlier shout would have saved. `held_up` is the rest, which comes of sharing a shout with
// someone who wasn't ready for it, or of a reaction that's longer than the work ahead.
pub data Losses { late: Int, held_up: Int, fumble: Int }

pub fn shout_for(shouts: [Shout], link: Link) -> read Shout {
  shouts.first_where(shout => shout.heard.has(link.task)) else panic("a task had no shout")
}

pub fn losses(link: Link, shout: Shout) -> Losses {
  claim result.late + result.held_up + result.fumble == link.attempt.lost()

  lost = link.attempt.lost()
  if link.attempt.is_fumble() { return Losses { late: 0, held_up: 0, fumble: lost } }
  late = max(0, shout.spare())
  Losses { late, held_up: lost - late, fumble: 0 }
}

// The coach shouts at every moment when nobody who's poised would fumble.
pub fn coach_stop(crew: Crew) -> Stop {
  var stop = Stop(crew)
  for now in first_moment..=last_moment {
    if stop.leaving_time() is not none { break }
    if stop.poised(now).all(task => not stop.attempt_if_called(task, now).is_fumble()) {
      stop.shout(now)
    }
  }

  stop
}
