// All that the page says about a finished stop: its time, its shouts and the waits on its chain.
import ./blame {
  Share, adds_up_to, blamed_on, fault_at, is_fair_blame, is_numbered, lateness, own_share,
  own_share_is_new, totals_are_capped,
}
import ./chain { Link, critical_chain, idle_time, is_chain, working_time }
import ./losses { Losses, are_losses_of, fits_in_waits, longest_wait, losses_of }
import ./shouts { Shout, are_shouts_of, shout_for, shouts_of }
import ./stop { Stop, last_moment }
import ./trace { Trace, trace_of }

// A stop has to take less than this to count as a two-second stop.
pub const target = 200

// `losses` looks at the wait by itself, and `trace` then finds causes for some of its hold-up.
// `charge` is the outcome, which goes into the totals.
pub type Wait {
  pub readonly link: Link,
  pub readonly shout: Shout,
  pub readonly losses: Losses,
  pub readonly trace: Trace,
  pub readonly charge: Losses,
}
  // No wait is shown as a gain, so nobody is blamed for more than was lost.
  claim fits_in_waits(@losses, 1) and fits_in_waits(@charge, 1)

// All that a wait is put down to, whether it was traced or is the link's own fumble or shout.
fn Wait.blame(self) -> List<Share> { @trace.shares + [own_share(@link, @shout, @losses)] }

pub data Debrief { time: Int, shouts: List<Shout>, waits: List<Wait>, total: Losses }

pub fn debrief_of(stop: Stop) -> Debrief? {
  claim never panics
  claim result?.time == stop.leaving_time()
  claim if result is some(it) { it.shouts == shouts_of(stop) }
  claim if result is some(it) {
    critical_chain(stop) == some(it.waits.map(wait => wait.link))
  }

  // Each wait is put down to its real causes, with shares that add up to what was traced. Each
  // total is of just its own cause.
  claim if result is some(it) {
    every wait in it.waits { is_accounted_for(stop, wait) }
  }

  claim if result is some(it) {
    it.time_on(:work) == 160
      and it.time_on(:late) == it.waits.sum(wait => wait.charge.late)
      and it.time_on(:held_up) == it.waits.sum(wait => wait.charge.held_up)
      and it.time_on(:fumble) == it.waits.sum(wait => wait.charge.fumble)
  }

  // The four figures above the chart add up to the time on the clock.
  claim if result is some(it) {
    working_time + it.total.late + it.total.held_up + it.total.fumble == it.time
  }

  // Neither total is more than all the stop's fumbles lost, or than all its shouts were late.
  claim if result is some(it) {
    it.total.fumble <= 30 * stop.fumbles() and it.total.late <= it.shouts.sum(lateness)
  }

  // No loss is counted twice: over all the waits, no fumble or shout is blamed for more than it
  // lost. And all of the two totals is blamed on somebody.
  claim if result is some(it) {
    shares = it.waits.flat_map(wait => wait.blame())
    is_fair_blame(stop, it.shouts, shares, last_moment + 1)
      and adds_up_to(shares, it.total.fumble, it.total.late)
  }

  shouts = shouts_of(stop)
  waits = waits_on(stop, shouts, try critical_chain(stop))
  proof totals_are_capped(stop, shouts, waits.flat_map(wait => wait.blame()), last_moment + 1)
  Debrief { time: try stop.leaving_time(), shouts, waits, total: total_of(waits) }
}

// Tracing only moves time out of the hold-up, and into the causes that its shares are put down to.
spec fn is_accounted_for(stop: Stop, wait: Wait) -> Bool {
  fumble = wait.charge.fumble - wait.losses.fumble
  late = wait.charge.late - wait.losses.late
  are_losses_of(stop, wait.link.attempt, wait.losses)
    and fumble >= 0
    and late >= 0
    and adds_up_to(wait.trace.shares, fumble, late)
    and wait.charge.held_up == wait.losses.held_up - fumble - late
}

// The links are taken in order, since each can only be put down to what the earlier ones have left.
fn waits_on(stop: Stop, shouts: [Shout], chain: [Link]) -> List<Wait> {
  proved require is_chain(stop, chain) and are_shouts_of(stop, shouts) and is_numbered(shouts)
  claim never panics
  claim result.map(wait => wait.link) == chain and every wait in result { is_settled(stop, wait) }
  claim is_blame_for(result.flat_map(wait => wait.blame()), result)
  claim is_fair_blame(stop, shouts, result.flat_map(wait => wait.blame()), last_moment + 1)

  var waits = List<Wait>(), blamed = List<Share>()
  for index, link in chain {
    invariant waits.map(wait => wait.link) == chain[..index]
    invariant every wait in waits { is_settled(stop, wait) }
    invariant blamed == waits.flat_map(wait => wait.blame()) and is_blame_for(blamed, waits)
    invariant is_fair_blame(stop, shouts, blamed, call_time(chain, index))

    wait = wait_at(stop, shouts, link, blamed)
    spec own = own_share(link, wait.shout, wait.losses)
    spec later = call_time(chain, index + 1)
    proof own_share_is_new(stop, shouts, link, wait.shout, blamed + wait.trace.shares, own, later)
    blamed += wait.blame()
    waits.push(wait)
  }

  waits
}

// Whether a wait is accounted for, and is charged just as long as it lasted.
spec fn is_settled(stop: Stop, wait: Wait) -> Bool {
  is_accounted_for(stop, wait)
    and wait.charge.late + wait.charge.held_up + wait.charge.fumble == idle_time(wait.link)
}

spec fn is_blame_for(shares: [Share], waits: [Wait]) -> Bool {
  adds_up_to(shares, waits.sum(wait => wait.charge.fumble), waits.sum(wait => wait.charge.late))
}

// When a link was called. Past the chain's end, it's a time that's later than any shout.
spec fn call_time(chain: [Link], index: Int) -> Int {
  chain.get(index)?.attempt.called else (last_moment + 1)
}

// `blamed` has the shares of the chain's earlier links.
fn wait_at(stop: Stop, shouts: [Shout], link: Link, blamed: [Share]) -> Wait {
  proved require stop.attempts.get(link.task) == some(link.attempt)
  proved require are_shouts_of(stop, shouts) and is_numbered(shouts)
  proved require blame.total(blamed) <= 4 * longest_wait
  proved require is_fair_blame(stop, shouts, blamed, link.attempt.called)
  claim never panics
  claim result.link == link and is_settled(stop, result)
  claim shouts.has(result.shout) and result.shout.time == link.attempt.called
  claim result.losses.late <= lateness(result.shout)
    and result.losses.fumble == 30 * Int(link.attempt.arrived < link.attempt.free)
  claim is_fair_blame(stop, shouts, blamed + result.trace.shares, link.attempt.called)

  shout = shout_for(shouts, link)
  losses = losses_of(stop, link, shout)
  trace = trace_of(stop, shouts, link, losses, blamed)
  (fumble, late) = (blamed_on(trace.shares, :fumbles), blamed_on(trace.shares, :late_shouts))
  charge = losses.plus(Losses { late, held_up: -fumble - late, fumble })
  Wait { link, shout, losses, trace, charge }
}

fn total_of(waits: [Wait]) -> Losses {
  proved require waits.size == 5
  claim never panics

  Losses {
    late: waits.sum(wait => wait.charge.late),
    held_up: waits.sum(wait => wait.charge.held_up),
    fumble: waits.sum(wait => wait.charge.fumble),
  }
}

pub table Cause | label: Str {
  work          | "Work"
  late          | "Late shouts"
  held_up       | "Held up"
  fumble        | "Fumbles"
}

pub fn Debrief.time_on(self, cause: Cause) -> Int {
  match cause {
    :work => working_time
    :late => @total.late
    :held_up => @total.held_up
    :fumble => @total.fumble
  }
}

// The part of a wait's trail that the chart picks out, from the first thing that's blamed onward.
pub fn Debrief.branch(self, wait: Wait) -> List<Link> {
  trail = wait.trace.trail
  first = trail.find_where(step => {
    wait.trace.shares.any(share => share.fault == fault_at(step, shout_for(@shouts, step)))
  })

  trail[(first else trail.size)..]
}

// The moment at which a wait's branch joins it. That's within the part that was traced, and as near
// as can be to the end of the trail.
pub fn Wait.join_time(self) -> Int {
  from = @link.attempt.free + @charge.held_up
  end = @trace.trail.last() else panic("only a wait with a trail has a branch")
  end.attempt.done.clamp(from, @link.attempt.free + @losses.held_up)
}

pub data Span { cause: Cause, from: Int, length: Int }

// The time from a wheel coming free until the work on it is done, in order and cut up by cause.
pub fn Wait.spans(self) -> List<Span> {
  (attempt, charge) = (@link.attempt, @charge)
  spans: List<Span> = [
    Span { cause: :held_up, from: attempt.free, length: charge.held_up },
    Span { cause: :fumble, from: attempt.free + charge.held_up, length: charge.fumble },
    Span { cause: :late, from: attempt.started - charge.late, length: charge.late },
    Span { cause: :work, from: attempt.started, length: attempt.done - attempt.started },
  ]

  spans.filter(span => span.length > 0)
}
