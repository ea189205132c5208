// Judges the shouts of a stop, and says how much of each wait was the caller's doing.
import ./chain { Link, idle_time }
import ./crew { Crew }
import ./stop { Attempt, Stop, Time, first_moment, last_moment, would_hear }
import ./tasks { Task, all_tasks, is_just_ahead }

// A shout that somebody heard. `earliest` is the first moment at which it would have reached all of
// those people with nobody fumbling, and `limit` is the last of them who could safely be called.
pub data Shout { key number: Int, time: Int, heard: List<Task>, earliest: Int, limit: Task }

// How much sooner the shout could have come. It's negative if the shout made someone fumble.
pub fn Shout.spare(self) -> Int { @time - @earliest }

// Whether a task's mechanic would have heard a shout at this time, and not have fumbled.
spec fn is_safe_call(stop: Stop, task: Task, time: Int) -> Bool {
  opaque
  time >= first_moment
    and stop.attempts.get(task) is some(attempt)
    and time + stop.crew.at(task.post()).delay >= attempt.free
    and every ahead: Task {
      if is_just_ahead(ahead, task) {
        stop.attempts.get(ahead) is some(work) and work.started <= time
      }
    }
}

// Whether all who heard the shout at one time could safely have been called at another.
pub spec fn could_move(stop: Stop, from: Int, to: Int) -> Bool {
  every task, attempt in stop.attempts {
    if attempt.called == from { is_safe_call(stop, task, to) }
  }
}

// Whether a task's mechanic would have fumbled, had the shout at one time been put off until
// another. They needn't have heard the real one, since more people are poised as time goes on.
spec fn fumbles_if_put_off(stop: Stop, task: Task, from: Int, to: Int) -> Bool {
  opaque
  arrived = to + stop.crew.at(task.post()).delay
  not (stop.attempts.get(task) is some(attempt) and attempt.called < from)
    and (every ahead: Task {
      if is_just_ahead(ahead, task) {
        stop.attempts.get(ahead) is some(work) and work.called < from and work.started <= to
      }
    })
    and (arrived < 0 or any ahead: Task {
      is_just_ahead(ahead, task) and stop.attempts.get(ahead) is some(work) and arrived < work.done
    })
}

// Whether a shout would have reached all the same people at another time, with nobody fumbling.
spec fn would_work(stop: Stop, from: Int, to: Int) -> Bool {
  could_move(stop, from, to)
    and (to <= from or every task: Task { not fumbles_if_put_off(stop, task, from, to) })
}

pub spec fn is_shout_of(stop: Stop, shout: Shout) -> Bool {
  opaque
  (every task: Task {
    shout.heard.has(task) == (stop.attempts.get(task)?.called == some(shout.time))
  })
    and shout.heard.has(shout.limit)
    and would_work(stop, shout.time, shout.earliest)
    and every time: Int {
      time >= shout.earliest or not would_work(stop, shout.time, time)
    }
}

pub spec fn are_shouts_of(stop: Stop, shouts: [Shout]) -> Bool {
  (every shout in shouts { is_shout_of(stop, shout) }) and every _, attempt in stop.attempts {
    any shout in shouts { shout.time == attempt.called }
  }
}

pub fn shouts_of(stop: Stop) -> List<Shout> {
  claim never panics
  claim every shout in result { is_shout_of(stop, shout) }

  // No shout is left out or listed twice, and they're numbered from 1 in the order that they came.
  claim every _, attempt in stop.attempts {
    any shout in result { shout.time == attempt.called }
  }

  claim every index in 1..result.size { result[index - 1].time < result[index].time }
  claim every index, shout in result { shout.number == index + 1 }

  times = Set.of(stop.attempts.values().map(attempt => attempt.called)).keys().sorted()
  var shouts = List<Shout>()
  for index, time in times {
    invariant shouts.size == index and every at, shout in shouts {
      is_shout_of(stop, shout) and shout.time == times[at] and shout.number == at + 1
    }

    shouts.push(judge_shout(stop, time, shouts.size + 1))
  }

  shouts
}

fn judge_shout(stop: Stop, time: Int, number: Int) -> Shout {
  proved require any _, attempt in stop.attempts { attempt.called == time }
  claim never panics
  claim is_shout_of(stop, result) and result.time == time and result.number == number

  heard = all_tasks.filter(task => stop.attempts.get(task)?.called == some(time))
  limit = heard.max_by(task => earliest_call(stop, task)) else panic("nobody heard a shout")
  ready = earliest_call(stop, limit)
  earliest = if ready <= time { ready } else { first_safe_moment(stop, time, ready) }

  prove every task: Task { all_tasks.has(task) }
  prove every task: Task {
    heard.has(task) == (stop.attempts.get(task)?.called == some(time))
  }

  prove every task in heard { is_safe_call(stop, task, earliest) }
  prove could_move(stop, time, earliest)
  prove every sooner: Int { sooner >= ready or not could_move(stop, time, sooner) }
  Shout { number, time, heard, earliest, limit }
}

// How long a shout has to be put off, if that's at least until `ready`. Waiting for one mechanic
// can leave another poised too soon, who then has to be waited for too.
fn first_safe_moment(stop: Stop, time: Int, ready: Int) -> Int {
  proved require ready >= first_moment
  claim never panics
  claim terminates
  claim result >= ready and every task: Task { not fumbles_if_put_off(stop, task, time, result) }
  claim every sooner in ready..result {
    any task: Task { fumbles_if_put_off(stop, task, time, sooner) }
  }

  var safe = ready
  while all_tasks.first_where(task => risk(stop, task, time).covers(safe)) is some(task) {
    decreases Int.max_value() - safe

    // Every moment that's been passed over would have made somebody fumble.
    invariant safe >= ready and every sooner in ready..safe {
      any other: Task { fumbles_if_put_off(stop, other, time, sooner) }
    }

    safe = risk(stop, task, time).until
  }

  prove every task: Task {
    all_tasks.has(task) and not risk(stop, task, time).covers(safe)
  }

  safe
}

// A stretch of time in which a shout would make one mechanic fumble.
data Risk { from: Int = 0, until: Int = 0 }

fn Risk.covers(self, time: Int) -> Bool { @from <= time < @until }

// A task's risk as things stood just before this time. It's empty unless the task was up next.
fn risk(stop: Stop, task: Task, time: Int) -> Risk {
  claim never panics
  claim every to: Int {
    if to >= first_moment {
      result.covers(to) == fumbles_if_put_off(stop, task, time, to)
    }
  }

  if was_called(stop, task, time) or not task.needs().all(need => was_called(stop, need, time)) {
    return Risk {}
  }

  free = task.needs().map(need => stop.attempts[need].done).max() else 0
  Risk { from: poised_time(stop, task), until: free - stop.crew.at(task.post()).delay }
}

fn was_called(stop: Stop, task: Task, before: Int) -> Bool {
  stop.attempts.get(task) is some(attempt) and attempt.called < before
}

// When a task's mechanic became poised. All the work just ahead of it has to have been called.
pub fn poised_time(stop: Stop, task: Task) -> Int {
  task.needs().map(need => stop.attempts[need].started).max() else first_moment
}

fn earliest_call(stop: Stop, task: Task) -> Int {
  proved require stop.attempts.has(task)
  claim never panics
  claim every time: Int { is_safe_call(stop, task, time) == (time >= result) }

  max(poised_time(stop, task), stop.attempts[task].free - stop.crew.at(task.post()).delay)
}

// The ways to lose time between a wheel coming free and the work on it starting. `late` is what an
// earlier shout would have saved. `held_up` is the rest, which comes of sharing a shout with
// someone who wasn't ready for it, or of a reaction that's longer than the work ahead.
pub data Losses { late: Int, held_up: Int, fumble: Int }

pub fn Losses.plus(self, other: Losses) -> Losses {
  Losses {
    late: @late + other.late,
    held_up: @held_up + other.held_up,
    fumble: @fumble + other.fumble,
  }
}

// No wait can outlast the time for calling and a slow reaction, so adding up a few can't overflow.
pub const longest_wait = last_moment + 50

// Whether none of the losses is negative, and together they'd fit in this many waits.
pub spec fn fits_in_waits(lost: Losses, count: Int) -> Bool {
  lost.late >= 0
    and lost.held_up >= 0
    and lost.fumble >= 0
    and lost.late + lost.held_up + lost.fumble <= count * longest_wait
}

// A fumble costs its 0.30 s, and nothing else is blamed for that wait. Otherwise the caller is
// blamed for as much as the shout could have come sooner, and not a hundredth more or less.
pub spec fn is_fair_split(stop: Stop, attempt: Attempt, split: Losses) -> Bool {
  opaque

  if attempt.arrived < attempt.free {
    return split.fumble == 30 and split.late == 0 and split.held_up == 0
  }

  split.fumble == 0
    and split.late + split.held_up == attempt.started - attempt.free
    and (split.late == 0 or could_move(stop, attempt.called, attempt.called - split.late))
    and not could_move(stop, attempt.called, attempt.called - split.late - 1)
}

pub fn shout_for(shouts: [Shout], link: Link) -> read Shout {
  shouts.first_where(shout => shout.heard.has(link.task)) else panic("a task had no shout")
}

pub fn losses(stop: Stop, link: Link, shout: Shout) -> Losses {
  proved require stop.attempts.get(link.task) == some(link.attempt)
  proved require is_shout_of(stop, shout) and shout.heard.has(link.task)
  claim is_fair_split(stop, link.attempt, result)
  claim result.late >= 0 and result.held_up >= 0 and result.fumble >= 0
  claim result.late + result.held_up + result.fumble == idle_time(link) and fits_in_waits(result, 1)
  claim result.late <= max(0, shout.time - shout.earliest)
  claim result.fumble == if link.attempt.arrived < link.attempt.free { 30 } else { 0 }

  lost = link.attempt.lost()
  if link.attempt.is_fumble() { return Losses { late: 0, held_up: 0, fumble: lost } }
  late = if shout.earliest < shout.time { shout.spare() } else { 0 }
  Losses { late, held_up: lost - late, fumble: 0 }
}

spec fn is_clean(stop: Stop) -> Bool {
  every _, attempt in stop.attempts { attempt.arrived >= attempt.free }
}

pub fn coach_stop(crew: Crew) -> Stop {
  claim result.crew == crew and is_clean(result)

  coach_from(Stop(crew), first_moment)
}

// Whoever had been called stays as they were. The rest are called from a time on, and don't fumble.
pub spec fn goes_on_cleanly(before: Stop, after: Stop, from: Int) -> Bool {
  after.crew == before.crew and every task: Task {
    if before.attempts.has(task) {
      after.attempts.get(task) == before.attempts.get(task)
    } else if after.attempts.get(task) is some(attempt) {
      attempt.called >= from and attempt.arrived >= attempt.free
    }
  }
}

// From this time on, the coach shouts at every moment when nobody who's poised would fumble.
pub fn coach_from(so_far: Stop, from: Int) -> Stop {
  require from >= first_moment
  claim goes_on_cleanly(so_far, result, from)

  var stop = copy so_far
  for now in from..=last_moment {
    if stop.leaving_time() is not none { break }
    shout_if_safe(edit stop, now)
  }

  stop
}

fn shout_if_safe(edit stop: Stop, now: Time) {
  claim goes_on_cleanly(old stop, stop, now)

  if would_coach_shout(stop, now) { stop.shout(now) }
}

// Whether the car has stopped, and all the work just ahead of a task is done.
spec fn is_free_at(stop: Stop, task: Task, time: Int) -> Bool {
  time >= 0 and every ahead: Task {
    if is_just_ahead(ahead, task) { stop.attempts.get(ahead) is some(work) and work.done <= time }
  }
}

// The coach's rule: somebody is poised, and nobody who's poised would fumble.
pub fn would_coach_shout(stop: Stop, now: Time) -> Bool {
  claim result
    == ((any task: Task { would_hear(stop, task, now) }) and every task: Task {
      not would_hear(stop, task, now)
        or is_free_at(stop, task, now + stop.crew.at(task.post()).delay)
    })

  poised = stop.poised(now)
  not poised.is_empty() and poised.all(task => not stop.attempt_if_called(task, now).is_fumble())
}
