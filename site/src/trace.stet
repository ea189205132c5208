// Traces a hold-up from a shared shout to the fumbles and late shouts that kept the straggler back.
import ./chain { Link, trail_of }
import ./shouts { Losses, Shout, losses, poised_time, shout_for }
import ./stop { Stop }
import ./tasks { Task }

// How much of a hold-up is put down to the fumbles and the late shouts on its straggler's trail.
pub data Trace { trail: List<Link> = [], fumble: Int = 0, late: Int = 0 }

// Who a link's shout was waiting for, if that's what held the link up. Sharing the shout cost
// nothing if, lateness aside, it came as soon as the link's own mechanic could hear it.
pub fn straggler(stop: Stop, link: Link, shout: Shout, split: Losses) -> Task? {
  if split.held_up == 0 or poised_time(stop, link.task) == shout.time - split.late { return none }
  shout.limits[0]
}

// `charged` is what the chain's earlier links have been charged. Only what the trail lost beyond
// that can have held this link up.
pub fn trace_of(stop: Stop, shouts: [Shout], link: Link, charged: Losses) -> Trace {
  shout = shout_for(shouts, link)
  split = losses(stop, link, shout)
  task = straggler(stop, link, shout, split) else return Trace {}
  trail = trail_of(stop, Link { task, attempt: stop.attempts[task] })
  lost = trail.map(step => losses(stop, step, shout_for(shouts, step)))
  fumble = (lost.sum(it => it.fumble) - charged.fumble).clamp(0, split.held_up)
  late = (lost.sum(it => it.late) - charged.late).clamp(0, split.held_up - fumble)
  Trace { trail, fumble, late }
}
