// Traces a hold-up from a shared shout to the fumbles and late shouts that kept the straggler back.
import ./blame {
  Share, TrailLosses, adds_up_to, is_fair_blame, is_numbered, own_share, own_share_is_new,
  shares_of, was_lost_fairly,
}
import ./chain { Link, is_trail, trail_of }
import ./counting { each_loss_is_new, was_lost_before }
import ./shouts { Losses, Shout, are_shouts_of, fits_in_waits, losses, poised_time, shout_for }
import ./stop { Stop }
import ./tasks { Task }

// How much of a hold-up is put down to the fumbles and the late shouts on its straggler's trail.
// `shares` says which of them: fumbles and then shouts, each earliest first.
pub data Trace { trail: List<Link> = [], fumble: Int = 0, late: Int = 0, shares: List<Share> = [] }

// Who a link's shout was waiting for, if that's what held the link up. Sharing the shout cost
// nothing if, lateness aside, it came as soon as the link's own mechanic could hear it.
pub fn straggler(stop: Stop, link: Link, shout: Shout, split: Losses) -> Task? {
  if split.held_up == 0 or poised_time(stop, link.task) == shout.time - split.late { return none }
  shout.limit
}

// `charged` is what the chain's earlier links have been charged, and `blamed` is who that was put
// down to. Only what the trail lost beyond that can have held this link up.
pub fn trace_of(
  stop: Stop,
  shouts: [Shout],
  link: Link,
  split: Losses,
  charged: Losses,
  blamed: [Share],
) -> Trace {
  proved require stop.attempts.get(link.task) == some(link.attempt) and are_shouts_of(stop, shouts)
  proved require fits_in_waits(split, 1) and fits_in_waits(charged, 4)
  proved require is_numbered(shouts) and adds_up_to(blamed, charged.fumble, charged.late)
  proved require is_fair_blame(stop, shouts, blamed, link.attempt.called)
  claim never panics
  claim result.fumble >= 0 and result.late >= 0 and result.fumble + result.late <= split.held_up
  claim adds_up_to(result.shares, result.fumble, result.late)
  claim is_fair_blame(stop, shouts, blamed + result.shares, link.attempt.called)
  claim if was_lost_before(stop, shouts, charged.fumble, charged.late, link.attempt.called) {
    was_lost_before(
      stop,
      shouts,
      charged.fumble + result.fumble,
      charged.late + result.late,
      link.attempt.called,
    )
  }

  task = straggler(stop, link, shout_for(shouts, link), split) else return Trace {}
  end = Link { task, attempt: stop.attempts[task] }
  trail = trail_of(stop, end)
  (lost, faults) = trail_losses(stop, shouts, trail, end)
  fumble = (lost.fumble - charged.fumble).clamp(0, split.held_up)
  late = (lost.late - charged.late).clamp(0, split.held_up - fumble)
  shares = shares_of(faults, fumble, late, blamed)
  proof blame.stays_fair(stop, shouts, faults, blamed, shares, link.attempt.called)
  Trace { trail, fumble, late, shares }
}

// What a trail lost, with no further tracing, in all and by each fault.
fn trail_losses(stop: Stop, shouts: [Shout], trail: [Link], end: Link) -> (Losses, TrailLosses) {
  proved require are_shouts_of(stop, shouts) and is_numbered(shouts) and is_trail(stop, trail, end)
  claim never panics
  claim result.0.fumble >= 0 and result.0.late >= 0
  claim was_lost_before(stop, shouts, result.0.fumble, result.0.late, end.attempt.called)
  claim was_lost_fairly(stop, shouts, result.1, result.0, end.attempt.called)

  spec calls = (trail + [end]).map(link => link.attempt.called)
  var total = Losses { late: 0, held_up: 0, fumble: 0 }
  var faults = TrailLosses {}
  for index, step in trail {
    invariant fits_in_waits(total, index)
    invariant was_lost_before(stop, shouts, total.fumble, total.late, calls[index])
    invariant was_lost_fairly(stop, shouts, faults, total, calls[index])

    shout = shout_for(shouts, step)
    split = losses(stop, step, shout)
    own = own_share(step, shout, split)
    proof each_loss_is_new(stop, shouts, step, shout, calls[index + 1])
    proof own_share_is_new(stop, shouts, step, shout, faults.fumbles, own, calls[index + 1])
    proof own_share_is_new(stop, shouts, step, shout, faults.late_shouts, own, calls[index + 1])
    total = total.plus(split)
    if split.fumble > 0 { faults.fumbles.push(own) }
    if split.late > 0 { faults.late_shouts.push(own) }
  }

  (total, faults)
}
