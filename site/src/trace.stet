// Traces a hold-up from a shared shout to the fumbles and late shouts that kept the straggler back.
import ./blame { Share, own_share, share_out }
import ./chain { Link, is_trail, trail_of }
import ./counting { each_loss_is_new, was_lost_before }
import ./shouts { Losses, Shout, are_shouts_of, fits_in_waits, losses, poised_time, shout_for }
import ./stop { Stop }
import ./tasks { Task }

// How much of a hold-up is put down to the fumbles and the late shouts on its straggler's trail.
pub data Trace { trail: List<Link> = [], fumble: Int = 0, late: Int = 0 }

// Who a link's shout was waiting for, if that's what held the link up. Sharing the shout cost
// nothing if, lateness aside, it came as soon as the link's own mechanic could hear it.
pub fn straggler(stop: Stop, link: Link, shout: Shout, split: Losses) -> Task? {
  if split.held_up == 0 or poised_time(stop, link.task) == shout.time - split.late { return none }
  shout.limit
}

// `charged` is what the chain's earlier links have been charged. Only what the trail lost beyond
// that can have held this link up.
pub fn trace_of(stop: Stop, shouts: [Shout], link: Link, split: Losses, charged: Losses) -> Trace {
  proved require stop.attempts.get(link.task) == some(link.attempt) and are_shouts_of(stop, shouts)
  proved require fits_in_waits(split, 1) and fits_in_waits(charged, 4)
  claim never panics
  claim result.fumble >= 0 and result.late >= 0 and result.fumble + result.late <= split.held_up
  claim if was_lost_before(stop, shouts, charged.fumble, charged.late, link.attempt.called) {
    was_lost_before(
      stop,
      shouts,
      charged.fumble + result.fumble,
      charged.late + result.late,
      link.attempt.called,
    )
  }

  task = straggler(stop, link, shout_for(shouts, link), split) else return Trace {}
  end = Link { task, attempt: stop.attempts[task] }
  trail = trail_of(stop, end)
  lost = trail_losses(stop, shouts, trail, end)
  fumble = (lost.fumble - charged.fumble).clamp(0, split.held_up)
  late = (lost.late - charged.late).clamp(0, split.held_up - fumble)
  Trace { trail, fumble, late }
}

// Who a wait's traced time is put down to: fumbles and then shouts, each earliest first. `blamed`
// is all that the chain's earlier links were put down to.
pub fn shares_of(stop: Stop, shouts: [Shout], trace: Trace, blamed: [Share]) -> List<Share> {
  lost = trace.trail.map(step => {
    shout = shout_for(shouts, step)
    own_share(step, shout, losses(stop, step, shout))
  })

  share_out(trace.fumble, lost.filter(loss => loss.fault.is_fumble()), blamed)
    + share_out(trace.late, lost.filter(loss => not loss.fault.is_fumble()), blamed)
}

// What a trail lost, with no further tracing.
fn trail_losses(stop: Stop, shouts: [Shout], trail: [Link], end: Link) -> Losses {
  proved require are_shouts_of(stop, shouts) and is_trail(stop, trail, end)
  claim never panics
  claim result.fumble >= 0 and result.late >= 0
  claim was_lost_before(stop, shouts, result.fumble, result.late, end.attempt.called)

  spec calls = (trail + [end]).map(link => link.attempt.called)
  var total = Losses { late: 0, held_up: 0, fumble: 0 }
  for index, step in trail {
    invariant fits_in_waits(total, index)
    invariant was_lost_before(stop, shouts, total.fumble, total.late, calls[index])

    shout = shout_for(shouts, step)
    proof each_loss_is_new(stop, shouts, step, shout, calls[index + 1])
    total = total.plus(losses(stop, step, shout))
  }

  total
}
