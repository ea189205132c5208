// Traces a hold-up from a shared shout to the fumbles and late shouts that kept the straggler back.
import ./blame {
  Share, blamed_on, has_no_repeats, is_fair_blame, is_numbered, own_share, own_share_is_new,
  share_out, total,
}
import ./chain { Link, is_trail, trail_of }
import ./losses { Losses, fits_in_waits, longest_wait, losses_of }
import ./shouts { Shout, are_shouts_of, poised_time, shout_for }
import ./stop { Stop }

// `shares` says how much of a hold-up is put down to each fault on its straggler's trail: fumbles
// and then shouts, each earliest first.
pub data Trace { trail: List<Link> = [], shares: List<Share> = [] }

// Whether a link was held up by waiting for its shout's straggler. Sharing the shout cost nothing
// if, lateness aside, it came as soon as the link's own mechanic could hear it.
pub fn waited_for_straggler(stop: Stop, link: Link, shout: Shout, losses: Losses) -> Bool {
  losses.held_up != 0 and poised_time(stop, link.task) != shout.time - losses.late
}

// `blamed` has the shares of the chain's earlier links.
pub fn trace_of(stop: Stop, shouts: [Shout], link: Link, losses: Losses, blamed: [Share]) -> Trace {
  proved require stop.attempts.get(link.task) == some(link.attempt)
  proved require are_shouts_of(stop, shouts) and is_numbered(shouts)
  proved require fits_in_waits(losses, 1) and total(blamed) <= 4 * longest_wait
  proved require is_fair_blame(stop, shouts, blamed, link.attempt.called)
  claim never panics
  claim total(result.shares) <= losses.held_up
  claim is_fair_blame(stop, shouts, blamed + result.shares, link.attempt.called)

  shout = shout_for(shouts, link)
  if not waited_for_straggler(stop, link, shout, losses) { return Trace {} }
  straggler = Link { task: shout.straggler, attempt: stop.attempts[shout.straggler] }
  trail = trail_of(stop, straggler)
  lost = faults_on(stop, shouts, trail, straggler)
  fumbles = share_out(losses.held_up, :fumbles, lost, blamed)
  late_shouts = share_out(losses.held_up - blamed_on(fumbles, :fumbles), :late_shouts, lost, blamed)
  proof blame.stays_fair(stop, shouts, lost, blamed, fumbles, late_shouts, link.attempt.called)
  Trace { trail, shares: fumbles + late_shouts }
}

// All that each of a trail's fumbles and late shouts lost, earliest first, with no further tracing.
fn faults_on(stop: Stop, shouts: [Shout], trail: [Link], end: Link) -> List<Share> {
  proved require are_shouts_of(stop, shouts) and is_numbered(shouts) and is_trail(stop, trail, end)
  claim never panics
  claim has_no_repeats(result) and total(result) <= 4 * longest_wait
  claim is_fair_blame(stop, shouts, result, end.attempt.called)

  spec calls = (trail + [end]).map(link => link.attempt.called)
  var lost = List<Share>()
  for index, step in trail {
    invariant has_no_repeats(lost) and total(lost) <= index * longest_wait
    invariant is_fair_blame(stop, shouts, lost, calls[index])

    shout = shout_for(shouts, step)
    own = own_share(step, shout, losses_of(stop, step, shout))
    proof own_share_is_new(stop, shouts, step, shout, lost, own, calls[index + 1])
    if own.amount > 0 { lost.push(own) }
  }

  lost
}
