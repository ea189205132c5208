// For proofs: why tracing never counts a loss twice. All that's been charged by the time of a shout
// was lost by people who were called before it, whether on the chain or on a trail.
import ./chain { Link }
import ./shouts { Shout }
import ./stop { Attempt, Stop }

// Whether those who were called before a time can have lost this much, with each fumble and each
// late shout counted once.
pub spec fn was_lost_before(
  stop: Stop,
  shouts: [Shout],
  fumble: Int,
  late: Int,
  time: Int,
) -> Bool {
  fumble <= 30 * fumbles_before(stop.attempts.values(), time)
    and late <= lateness_before(shouts, time)
}

spec fn fumbles_before(attempts: [Attempt], time: Int) -> Int {
  opaque

  claim result >= 0

  attempts.count(attempt => attempt.arrived < attempt.free and attempt.called < time)
}

pub spec fn lateness(shout: Shout) -> Int { max(0, shout.time - shout.earliest) }

spec fn lateness_before(shouts: [Shout], time: Int) -> Int {
  opaque

  claim result >= 0

  shouts.sum(shout => if shout.time < time { lateness(shout) } else { 0 })
}

// A link's own fumble and its own shout aren't among those that came before it was called.
pub proof fn each_loss_is_new(stop: Stop, shouts: [Shout], link: Link, shout: Shout, later: Int) {
  require stop.attempts.get(link.task) == some(link.attempt) and link.attempt.called < later
  require shouts.has(shout) and shout.time == link.attempt.called
  claim fumbles_before(stop.attempts.values(), later)
    >= fumbles_before(stop.attempts.values(), link.attempt.called)
      + Int(link.attempt.arrived < link.attempt.free)
  claim lateness_before(shouts, later)
    >= lateness_before(shouts, link.attempt.called) + lateness(shout)
}

// What came before a time is part of the whole stop.
pub proof fn all_is_counted(stop: Stop, shouts: [Shout], time: Int) {
  claim fumbles_before(stop.attempts.values(), time) <= stop.fumbles()
  claim lateness_before(shouts, time) <= shouts.sum(lateness)
}
