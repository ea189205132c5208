// Divides one wait on a chain or a trail into its fumble, its late shout and its hold-up.
import ./chain { Link, idle_time }
import ./shouts { Shout, could_move, is_shout_of }
import ./stop { Attempt, Stop, last_moment }

// The ways to lose time between a wheel coming free and the work on it starting. `late` is what an
// earlier shout would have saved. `held_up` is the rest, which comes of sharing a shout with
// someone who wasn't ready for it, or of a reaction that's longer than the work ahead.
pub data Losses { late: Int, held_up: Int, fumble: Int }

pub fn Losses.plus(self, other: Losses) -> Losses {
  Losses {
    late: @late + other.late,
    held_up: @held_up + other.held_up,
    fumble: @fumble + other.fumble,
  }
}

// No wait can outlast the time for calling and a slow reaction, so adding up a few can't overflow.
pub const longest_wait = last_moment + 50

// Whether none of the losses is negative, and together they'd fit in this many waits.
pub spec fn fits_in_waits(losses: Losses, count: Int) -> Bool {
  losses.late >= 0
    and losses.held_up >= 0
    and losses.fumble >= 0
    and losses.late + losses.held_up + losses.fumble <= count * longest_wait
}

// A fumble costs its 0.30 s, and nothing else is blamed for that wait. Otherwise the caller is
// blamed for as much as the shout could have come sooner, and not a hundredth more or less.
pub spec fn are_losses_of(stop: Stop, attempt: Attempt, losses: Losses) -> Bool {
  opaque

  if attempt.arrived < attempt.free {
    return losses.fumble == 30 and losses.late == 0 and losses.held_up == 0
  }

  losses.fumble == 0
    and losses.late + losses.held_up == attempt.started - attempt.free
    and (losses.late == 0 or could_move(stop, attempt.called, attempt.called - losses.late))
    and not could_move(stop, attempt.called, attempt.called - losses.late - 1)
}

pub fn losses_of(stop: Stop, link: Link, shout: Shout) -> Losses {
  proved require stop.attempts.get(link.task) == some(link.attempt)
  proved require is_shout_of(stop, shout) and shout.heard.has(link.task)
  claim are_losses_of(stop, link.attempt, result)
  claim result.late >= 0 and result.held_up >= 0 and result.fumble >= 0
  claim result.late + result.held_up + result.fumble == idle_time(link) and fits_in_waits(result, 1)
  claim result.late <= max(0, shout.time - shout.earliest)
  claim result.fumble == if link.attempt.arrived < link.attempt.free { 30 } else { 0 }

  lost = link.attempt.lost()
  if link.attempt.is_fumble() { return Losses { late: 0, held_up: 0, fumble: lost } }
  late = if shout.earliest < shout.time { shout.spare() } else { 0 }
  Losses { late, held_up: lost - late, fumble: 0 }
}
