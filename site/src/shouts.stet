// Judges the shouts of a stop: who heard each one, and how early or late it was.
import ./chain { Link }
import ./stop { Stop, first_moment }
import ./tasks { Task, all_tasks, is_just_ahead }

// A shout that somebody heard. `earliest` is the first moment at which it would have reached all of
// those people with nobody fumbling, and the `straggler` is the last of them who could safely be
// called.
pub data Shout { key number: Int, time: Int, heard: List<Task>, earliest: Int, straggler: Task }

// How much sooner the shout could have come. It's negative if the shout made someone fumble.
pub fn Shout.spare(self) -> Int { @time - @earliest }

// Whether a task's mechanic would have heard a shout at this time, and not have fumbled.
spec fn is_safe_call(stop: Stop, task: Task, time: Int) -> Bool {
  opaque
  time >= first_moment
    and stop.attempts.get(task) is some(attempt)
    and time + stop.crew.at(task.post()).delay >= attempt.free
    and every ahead: Task {
      if is_just_ahead(ahead, task) {
        stop.attempts.get(ahead) is some(work) and work.started <= time
      }
    }
}

// Whether all who heard the shout at one time could safely have been called at another.
pub spec fn could_move(stop: Stop, from: Int, to: Int) -> Bool {
  every task, attempt in stop.attempts {
    if attempt.called == from { is_safe_call(stop, task, to) }
  }
}

// Whether a task's mechanic would have fumbled, had the shout at one time been put off until
// another. They needn't have heard the real one, since more people are poised as time goes on.
spec fn fumbles_if_put_off(stop: Stop, task: Task, from: Int, to: Int) -> Bool {
  opaque
  arrived = to + stop.crew.at(task.post()).delay
  not (stop.attempts.get(task) is some(attempt) and attempt.called < from)
    and (every ahead: Task {
      if is_just_ahead(ahead, task) {
        stop.attempts.get(ahead) is some(work) and work.called < from and work.started <= to
      }
    })
    and (arrived < 0 or any ahead: Task {
      is_just_ahead(ahead, task) and stop.attempts.get(ahead) is some(work) and arrived < work.done
    })
}

// Whether a shout would have reached all the same people at another time, with nobody fumbling.
spec fn would_work(stop: Stop, from: Int, to: Int) -> Bool {
  could_move(stop, from, to)
    and (to <= from or every task: Task { not fumbles_if_put_off(stop, task, from, to) })
}

pub spec fn is_shout_of(stop: Stop, shout: Shout) -> Bool {
  opaque
  (every task: Task {
    shout.heard.has(task) == (stop.attempts.get(task)?.called == some(shout.time))
  })
    and shout.heard.has(shout.straggler)
    and would_work(stop, shout.time, shout.earliest)
    and every time: Int {
      time >= shout.earliest or not would_work(stop, shout.time, time)
    }
}

pub spec fn are_shouts_of(stop: Stop, shouts: [Shout]) -> Bool {
  (every shout in shouts { is_shout_of(stop, shout) }) and every _, attempt in stop.attempts {
    any shout in shouts { shout.time == attempt.called }
  }
}

pub fn shouts_of(stop: Stop) -> List<Shout> {
  claim never panics
  claim every shout in result { is_shout_of(stop, shout) }

  // No shout is left out or listed twice, and they're numbered from 1 in the order that they came.
  claim every _, attempt in stop.attempts {
    any shout in result { shout.time == attempt.called }
  }

  claim every index in 1..result.size { result[index - 1].time < result[index].time }
  claim every index, shout in result { shout.number == index + 1 }

  times = Set.of(stop.attempts.values().map(attempt => attempt.called)).keys().sorted()
  var shouts = List<Shout>()
  for index, time in times {
    invariant shouts.size == index and every at, shout in shouts {
      is_shout_of(stop, shout) and shout.time == times[at] and shout.number == at + 1
    }

    shouts.push(judge_shout(stop, time, shouts.size + 1))
  }

  shouts
}

pub fn shout_for(shouts: [Shout], link: Link) -> read Shout {
  shouts.first_where(shout => shout.heard.has(link.task)) else panic("a task had no shout")
}

fn judge_shout(stop: Stop, time: Int, number: Int) -> Shout {
  proved require any _, attempt in stop.attempts { attempt.called == time }
  claim never panics
  claim is_shout_of(stop, result) and result.time == time and result.number == number

  heard = all_tasks.filter(task => stop.attempts.get(task)?.called == some(time))
  straggler = heard.max_by(task => earliest_call(stop, task)) else panic("nobody heard a shout")
  ready = earliest_call(stop, straggler)
  earliest = if ready <= time { ready } else { first_safe_moment(stop, time, ready) }

  prove every task: Task { all_tasks.has(task) }
  prove every task: Task {
    heard.has(task) == (stop.attempts.get(task)?.called == some(time))
  }

  prove every task in heard { is_safe_call(stop, task, earliest) }
  prove could_move(stop, time, earliest)
  prove every sooner: Int { sooner >= ready or not could_move(stop, time, sooner) }
  Shout { number, time, heard, earliest, straggler }
}

// How long a shout has to be put off, if that's at least until `ready`. Waiting for one mechanic
// can leave another poised too soon, who then has to be waited for too.
fn first_safe_moment(stop: Stop, time: Int, ready: Int) -> Int {
  proved require ready >= first_moment
  claim never panics
  claim terminates
  claim result >= ready and every task: Task { not fumbles_if_put_off(stop, task, time, result) }
  claim every sooner in ready..result {
    any task: Task { fumbles_if_put_off(stop, task, time, sooner) }
  }

  var safe = ready
  while all_tasks.first_where(task => risk(stop, task, time).covers(safe)) is some(task) {
    decreases Int.max_value() - safe

    // Every moment that's been passed over would have made somebody fumble.
    invariant safe >= ready and every sooner in ready..safe {
      any other: Task { fumbles_if_put_off(stop, other, time, sooner) }
    }

    safe = risk(stop, task, time).until
  }

  prove every task: Task {
    all_tasks.has(task) and not risk(stop, task, time).covers(safe)
  }

  safe
}

// A stretch of time in which a shout would make one mechanic fumble.
data Risk { from: Int = 0, until: Int = 0 }

fn Risk.covers(self, time: Int) -> Bool { @from <= time < @until }

// A task's risk as things stood just before this time. It's empty unless the task was up next.
fn risk(stop: Stop, task: Task, time: Int) -> Risk {
  claim never panics
  claim every to: Int {
    if to >= first_moment {
      result.covers(to) == fumbles_if_put_off(stop, task, time, to)
    }
  }

  if was_called(stop, task, time) or not task.needs().all(need => was_called(stop, need, time)) {
    return Risk {}
  }

  free = task.needs().map(need => stop.attempts[need].done).max() else 0
  Risk { from: poised_time(stop, task), until: free - stop.crew.at(task.post()).delay }
}

fn was_called(stop: Stop, task: Task, before: Int) -> Bool {
  stop.attempts.get(task) is some(attempt) and attempt.called < before
}

// When a task's mechanic became poised. All the work just ahead of it has to have been called.
pub fn poised_time(stop: Stop, task: Task) -> Int {
  task.needs().map(need => stop.attempts[need].started).max() else first_moment
}

fn earliest_call(stop: Stop, task: Task) -> Int {
  proved require stop.attempts.has(task)
  claim never panics
  claim every time: Int { is_safe_call(stop, task, time) == (time >= result) }

  max(poised_time(stop, task), stop.attempts[task].free - stop.crew.at(task.post()).delay)
}
