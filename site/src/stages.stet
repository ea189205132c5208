// What each mechanic is doing at any moment of a stop. The moment can be between two hundredths,
// and can be in the past, so the same code serves the live stop and its replay.
import ./stop { Stop, would_hear }
import ./tasks { Post, Task }

// `progress` runs from 0 to 1, and `ago` is in hundredths.
pub type Stage =
  | waiting
  | poised
  | reacting(progress: F64)
  | fumbling(progress: F64)
  | working(progress: F64)
  | finished(ago: F64)

// The hundredth that a moment falls in.
pub fn tick(now: F64) -> Int { now.floor().to_int_clamped() }

pub fn stage(stop: Stop, task: Task, now: F64) -> Stage {
  // Whoever glows would hear a shout, and whoever would hear one glows. In a replay, the shouts
  // that are still to come don't count.
  claim if every _, attempt in stop.attempts { attempt.called <= tick(now) } {
    (result is :poised) == would_hear(stop, task, tick(now))
  }

  if stop.attempts.get(task) is some(attempt) and attempt.called <= tick(now) {
    return if now < F64(attempt.arrived) {
      :reacting(progress(attempt.called, attempt.arrived, now))
    } else if now < F64(attempt.started) {
      :fumbling(progress(attempt.arrived, attempt.started, now))
    } else if now < F64(attempt.done) {
      :working(progress(attempt.started, attempt.done, now))
    } else {
      :finished(now - F64(attempt.done))
    }
  }

  if task.needs().all(need => stop.has_started(need, tick(now))) { :poised } else { :waiting }
}

fn progress(from: Int, to: Int, now: F64) -> F64 { (now - F64(from)) / F64(to - from) }

// How much of a task's work is done, from 0 to 1.
pub fn work_done(stop: Stop, task: Task, now: F64) -> F64 {
  match stage(stop, task, now) {
    :working(part) => part
    :finished(_) => 1.0
    else => 0.0
  }
}

// Jacks and guns have two tasks each, and turn to the second once they're poised for it.
pub fn current_task(stop: Stop, post: Post, now: F64) -> Task {
  (first, second) = match post {
    :jack(jack) => (Task.lift(jack), Task.lower(jack))
    :gun(wheel) => (Task.loosen(wheel), Task.tighten(wheel))
    :tire(wheel) => return :swap(wheel)
  }

  if stage(stop, second, now) == :waiting { first } else { second }
}

// How long it's been since a shout that somebody heard.
pub fn since_shout(stop: Stop, now: F64) -> F64? {
  times = stop.attempts.values().map(attempt => attempt.called)
  now - F64(try times.filter(time => time <= tick(now)).max())
}

// How long until a poised mechanic could be called without a fumble. It's 0 if they can be now.
pub fn until_safe(stop: Stop, task: Task, now: F64) -> F64 {
  attempt = stop.attempt_if_called(task, tick(now))
  if attempt.is_fumble() { F64(tick(now) + attempt.free - attempt.arrived) - now } else { 0.0 }
}
