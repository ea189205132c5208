// All that the page says about a finished stop: its time, its shouts and the waits on its chain.
import ./blame {
  Share, adds_up_to, fault_at, is_fair_blame, is_numbered, own_share, own_share_is_new,
}
import ./chain { Link, critical_chain, idle_time, working_time }
import ./counting { all_is_counted, each_loss_is_new, lateness, was_lost_before }
import ./shouts {
  Losses, Shout, are_shouts_of, fits_in_waits, is_fair_split, losses, shout_for, shouts_of,
}
import ./stop { Stop, last_moment }
import ./trace { Trace, trace_of }

// A stop has to take less than this to count as a two-second stop.
pub const target = 200

// `losses` looks at the wait by itself, and `trace` then finds causes for some of its hold-up.
// `charge` is the outcome, which goes into the totals.
pub data Wait { link: Link, shout: Shout, losses: Losses, trace: Trace, charge: Losses }

// All that a wait is put down to, whether it was traced or is the link's own fumble or shout.
fn Wait.blame(self) -> List<Share> { @trace.shares + [own_share(@link, @shout, @losses)] }

pub data Debrief { time: Int, shouts: List<Shout>, waits: List<Wait>, total: Losses }

pub fn debrief_of(stop: Stop) -> Debrief? {
  claim never panics
  claim result?.time == stop.leaving_time()
  claim if result is some(it) { it.shouts == shouts_of(stop) }
  claim if result is some(it) {
    critical_chain(stop) == some(it.waits.map(wait => wait.link))
  }

  // Each wait is put down to its real causes, and each total is of just that cause.
  claim if result is some(it) {
    every wait in it.waits { is_accounted_for(stop, wait) }
  }

  claim if result is some(it) {
    it.time_on(:work) == 160
      and it.time_on(:late) == it.waits.sum(wait => wait.charge.late)
      and it.time_on(:held_up) == it.waits.sum(wait => wait.charge.held_up)
      and it.time_on(:fumble) == it.waits.sum(wait => wait.charge.fumble)
  }

  // No wait is shown as a gain, so nobody is blamed for more than was lost.
  claim if result is some(it) {
    every wait in it.waits {
      wait.charge.late >= 0 and wait.charge.held_up >= 0 and wait.charge.fumble >= 0
    }
  }

  // The four figures above the chart add up to the time on the clock.
  claim if result is some(it) {
    working_time + it.total.late + it.total.held_up + it.total.fumble == it.time
  }

  // No loss is counted twice.
  claim if result is some(it) {
    it.total.fumble <= 30 * stop.fumbles() and it.total.late <= it.shouts.sum(lateness)
  }

  // Over all the waits, no fumble or shout is blamed for more than it lost, and all of the two
  // totals is blamed on somebody.
  claim if result is some(it) {
    shares = it.waits.flat_map(wait => wait.blame())
    is_fair_blame(stop, it.shouts, shares, last_moment + 1)
      and adds_up_to(shares, it.total.fumble, it.total.late)
  }

  // Each wait's shares add up to what was traced.
  claim if result is some(it) {
    every wait in it.waits {
      adds_up_to(wait.trace.shares, wait.trace.fumble, wait.trace.late)
    }
  }

  shouts = shouts_of(stop)
  chain = try critical_chain(stop)
  var waits = List<Wait>(), total = Losses { late: 0, held_up: 0, fumble: 0 }
  var blamed = List<Share>()
  for index, link in chain {
    invariant waits.map(wait => wait.link) == chain[..index]
    invariant every wait in waits { is_accounted_for(stop, wait) }
    invariant total.late == waits.sum(wait => wait.charge.late)
      and total.held_up == waits.sum(wait => wait.charge.held_up)
      and total.fumble == waits.sum(wait => wait.charge.fumble)
    invariant total.late + total.held_up + total.fumble == chain[..index].sum(idle_time)
    invariant fits_in_waits(total, index)
    invariant was_lost_before(stop, shouts, total.fumble, total.late, call_time(chain, index))
    invariant blamed == waits.flat_map(wait => wait.blame())
      and adds_up_to(blamed, total.fumble, total.late)
    invariant is_fair_blame(stop, shouts, blamed, call_time(chain, index))
    invariant every wait in waits {
      adds_up_to(wait.trace.shares, wait.trace.fumble, wait.trace.late)
    }

    wait = wait_at(stop, shouts, link, total, blamed)
    proof each_loss_is_new(stop, shouts, link, wait.shout, call_time(chain, index + 1))
    proof own_share_is_new(
      stop,
      shouts,
      link,
      wait.shout,
      blamed + wait.trace.shares,
      own_share(link, wait.shout, wait.losses),
      call_time(chain, index + 1),
    )
    total = total.plus(wait.charge)
    blamed += wait.blame()
    waits.push(wait)
  }

  proof all_is_counted(stop, shouts, last_moment + 1)
  Debrief { time: try stop.leaving_time(), shouts, waits, total }
}

// When a link was called. Past the chain's end, it's a time that's later than any shout.
spec fn call_time(chain: [Link], index: Int) -> Int {
  chain.get(index)?.attempt.called else (last_moment + 1)
}

// Tracing only moves time out of the hold-up, and into the cause that it's traced to.
spec fn is_accounted_for(stop: Stop, wait: Wait) -> Bool {
  is_fair_split(stop, wait.link.attempt, wait.losses)
    and wait.losses.late >= 0
    and wait.losses.fumble >= 0
    and wait.trace.fumble >= 0
    and wait.trace.late >= 0
    and wait.charge.fumble == wait.losses.fumble + wait.trace.fumble
    and wait.charge.late == wait.losses.late + wait.trace.late
    and wait.charge.held_up == wait.losses.held_up - wait.trace.fumble - wait.trace.late >= 0
}

// `charged` is the total for the chain's earlier links, and `blamed` is who they were put down to.
fn wait_at(stop: Stop, shouts: [Shout], link: Link, charged: Losses, blamed: [Share]) -> Wait {
  proved require stop.attempts.get(link.task) == some(link.attempt) and are_shouts_of(stop, shouts)
  proved require fits_in_waits(charged, 4)
  proved require was_lost_before(stop, shouts, charged.fumble, charged.late, link.attempt.called)
  proved require is_numbered(shouts) and adds_up_to(blamed, charged.fumble, charged.late)
  proved require is_fair_blame(stop, shouts, blamed, link.attempt.called)
  claim never panics
  claim adds_up_to(result.trace.shares, result.trace.fumble, result.trace.late)
  claim is_fair_blame(stop, shouts, blamed + result.trace.shares, link.attempt.called)
  claim result.link == link and is_accounted_for(stop, result)
  claim result.charge.late + result.charge.held_up + result.charge.fumble == idle_time(link)
  claim fits_in_waits(result.charge, 1)
  claim shouts.has(result.shout) and result.shout.time == link.attempt.called
  claim result.losses.late <= lateness(result.shout)
    and result.losses.fumble == 30 * Int(link.attempt.arrived < link.attempt.free)
  claim was_lost_before(
    stop,
    shouts,
    charged.fumble + result.trace.fumble,
    charged.late + result.trace.late,
    link.attempt.called,
  )

  shout = shout_for(shouts, link)
  split = losses(stop, link, shout)
  trace = trace_of(stop, shouts, link, split, charged, blamed)
  moved = Losses { late: trace.late, held_up: -trace.fumble - trace.late, fumble: trace.fumble }
  Wait { link, shout, losses: split, trace, charge: split.plus(moved) }
}

pub table Cause | label: Str {
  work          | "Work"
  late          | "Late shouts"
  held_up       | "Held up"
  fumble        | "Fumbles"
}

pub fn Debrief.time_on(self, cause: Cause) -> Int {
  match cause {
    :work => working_time
    :late => @total.late
    :held_up => @total.held_up
    :fumble => @total.fumble
  }
}

// The part of a wait's trail that the chart picks out, from the first thing that's blamed onward.
pub fn Debrief.branch(self, wait: Wait) -> List<Link> {
  trail = wait.trace.trail
  first = trail.find_where(step => {
    wait.trace.shares.any(share => share.fault == fault_at(step, shout_for(@shouts, step)))
  })

  trail[(first else trail.size)..]
}

// The moment at which a wait's branch joins it. That's within the part that was traced, and as near
// as can be to the end of the trail.
pub fn Wait.join_time(self) -> Int {
  from = @link.attempt.free + @charge.held_up
  end = @trace.trail.last() else panic("only a wait with a trail has a branch")
  end.attempt.done.clamp(from, from + @trace.fumble + @trace.late)
}

pub data Span { cause: Cause, from: Int, length: Int }

// The time from a wheel coming free until the work on it is done, in order and cut up by cause.
pub fn Wait.spans(self) -> List<Span> {
  (attempt, charge) = (@link.attempt, @charge)
  spans: List<Span> = [
    Span { cause: :held_up, from: attempt.free, length: charge.held_up },
    Span { cause: :fumble, from: attempt.free + charge.held_up, length: charge.fumble },
    Span { cause: :late, from: attempt.started - charge.late, length: charge.late },
    Span { cause: :work, from: attempt.started, length: attempt.done - attempt.started },
  ]

  spans.filter(span => span.length > 0)
}
