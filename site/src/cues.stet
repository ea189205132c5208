// Which sounds a stretch of a stop makes.
import ./stop { Stop }
import ./tasks { Task }

pub type Cue = voice | jack | gun | tire | fumble | engine

// The sounds that begin after `from`, up to and including `to`.
pub fn cues_between(stop: Stop, from: F64, to: F64) -> Set<Cue> {
  var cues = Set<Cue>()
  for task, attempt in stop.attempts {
    if from < F64(attempt.called) <= to { cues.add(:voice) }
    if from < F64(attempt.arrived) <= to and attempt.is_fumble() { cues.add(:fumble) }
    if from < F64(attempt.started) <= to { cues.add(work_cue(task)) }
  }

  if stop.leaving_time() is some(time) and from < F64(time) <= to { cues.add(:engine) }
  cues
}

table work_cue(task: Task) -> Cue {
  :lift(_) or :lower(_)     => :jack
  :loosen(_) or :tighten(_) => :gun
  :swap(_)                  => :tire
}
