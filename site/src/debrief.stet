// All that the page says about a finished stop: its time, its shouts and the waits on its chain.
import ./chain { Link, critical_chain, idle_time, working_time }
import ./shouts { Losses, Shout, is_fair_split, is_shout_of, losses, shout_for, shouts_of }
import ./stop { Stop, last_moment }
import ./trace { Trace, trace_of }

// A stop has to take less than this to count as a two-second stop.
pub const target = 200

// `losses` looks at the wait by itself, and `trace` then finds causes for some of its hold-up.
pub data Wait { link: Link, shout: Shout, losses: Losses, trace: Trace }

// What a wait adds to each of the totals.
pub fn Wait.charge(self) -> Losses {
  Losses {
    late: @losses.late + @trace.late,
    held_up: @losses.held_up - @trace.fumble - @trace.late,
    fumble: @losses.fumble + @trace.fumble,
  }
}

pub data Debrief { time: Int, shouts: List<Shout>, waits: List<Wait>, total: Losses }

pub fn debrief_of(stop: Stop) -> Debrief? {
  claim never panics
  claim result?.time == stop.leaving_time()
  claim if result is some(it) { it.shouts == shouts_of(stop) }
  claim if result is some(it) {
    critical_chain(stop) == some(it.waits.map(wait => wait.link))
  }

  // Each wait is put down to its real causes, and each total is of just that cause.
  claim if result is some(it) {
    every wait in it.waits { is_fair_split(stop, wait.link.attempt, wait.losses) }
  }

  claim if result is some(it) {
    it.time_on(:work) == 160
      and it.time_on(:late) == it.waits.sum(wait => wait.charge().late)
      and it.time_on(:held_up) == it.waits.sum(wait => wait.charge().held_up)
      and it.time_on(:fumble) == it.waits.sum(wait => wait.charge().fumble)
  }

  // No wait is shown as a gain, so nobody is blamed for more than was lost.
  claim if result is some(it) {
    every wait in it.waits {
      wait.charge().late >= 0 and wait.charge().held_up >= 0 and wait.charge().fumble >= 0
    }
  }

  // The four figures above the chart add up to the time on the clock.
  claim if result is some(it) {
    working_time + it.total.late + it.total.held_up + it.total.fumble == it.time
  }

  shouts = shouts_of(stop)
  chain = try critical_chain(stop)
  var waits = List<Wait>()
  for link in chain { waits.push(wait_at(stop, shouts, link, total_of(waits))) }

  prove waits.map(wait => wait.link) == chain
  proof causes_add_up(waits)
  Debrief { time: try stop.leaving_time(), shouts, waits, total: total_of(waits) }
}

// Each cause has a share of the wait, which can't outlast the time for calling and a slow reaction.
spec fn is_accounted_for(wait: Wait) -> Bool {
  wait.charge().late >= 0
    and wait.charge().held_up >= 0
    and wait.charge().fumble >= 0
    and wait.charge().late + wait.charge().held_up + wait.charge().fumble == idle_time(wait.link)
    and idle_time(wait.link) <= last_moment + 50
}

fn wait_at(stop: Stop, shouts: [Shout], link: Link, charged: Losses) -> Wait {
  proved require stop.attempts.get(link.task) == some(link.attempt)
  proved require every shout in shouts { is_shout_of(stop, shout) }
  proved require any shout in shouts { shout.time == link.attempt.called }
  claim never panics
  claim result.link == link and is_accounted_for(result)
  claim is_fair_split(stop, link.attempt, result.losses)

  shout = shout_for(shouts, link)
  Wait {
    link,
    shout,
    losses: losses(stop, link, shout),
    trace: trace_of(stop, shouts, link, charged),
  }
}

fn total_of(waits: [Wait]) -> Losses {
  proved require waits.size <= 5 and every wait in waits { is_accounted_for(wait) }
  claim never panics

  Losses {
    late: waits.sum(wait => wait.charge().late),
    held_up: waits.sum(wait => wait.charge().held_up),
    fumble: waits.sum(wait => wait.charge().fumble),
  }
}

proof fn causes_add_up(waits: [Wait]) {
  require every wait in waits { is_accounted_for(wait) }
  claim waits.sum(wait => wait.charge().late)
      + waits.sum(wait => wait.charge().held_up)
      + waits.sum(wait => wait.charge().fumble)
    == waits.map(wait => wait.link).sum(idle_time)

  if waits.size > 0 { causes_add_up(waits[..waits.size - 1]) }
}

pub table Cause | label: Str {
  work          | "Work"
  late          | "Late shouts"
  held_up       | "Held up"
  fumble        | "Fumbles"
}

pub fn Debrief.time_on(self, cause: Cause) -> Int {
  match cause {
    :work => working_time
    :late => @total.late
    :held_up => @total.held_up
    :fumble => @total.fumble
  }
}

// If some of a wait was traced to fumbles, the latest on its trail that isn't the chain's own.
pub fn Debrief.blamed_fumble(self, wait: Wait) -> Link? {
  if wait.trace.fumble == 0 { return none }
  wait.trace.trail
      .filter(step => not @waits.any(own => own.link.task == step.task))
      .last_where(step => step.attempt.is_fumble())
    else panic("the trail has an extra fumble")
}

// The same for late shouts. A shout is the chain's own if anyone on the chain was called by it.
pub fn Debrief.blamed_shout(self, wait: Wait) -> Shout? {
  if wait.trace.late == 0 { return none }
  wait.trace.trail
      .map(step => shout_for(@shouts, step))
      .filter(shout => not @waits.any(own => own.shout.number == shout.number))
      .last_where(shout => shout.spare() > 0)
    else panic("the trail has an extra late shout")
}

// The part of a wait's trail that the chart picks out, from the first thing that's blamed onward.
pub fn Debrief.branch(self, wait: Wait) -> List<Link> {
  (fumble, shout) = (@blamed_fumble(wait), @blamed_shout(wait))
  trail = wait.trace.trail
  first = trail.find_where(step => fumble == some(step) or shout?.time == some(step.attempt.called))
  trail[(first else trail.size)..]
}

// The moment at which a wait's branch joins it. That's within the part that was traced, and as near
// as can be to the end of the trail.
pub fn Wait.join_time(self) -> Int {
  from = @link.attempt.free + @charge().held_up
  end = @trace.trail.last() else panic("only a wait with a trail has a branch")
  end.attempt.done.clamp(from, from + @trace.fumble + @trace.late)
}

pub data Span { cause: Cause, from: Int, length: Int }

// The time from a wheel coming free until the work on it is done, in order and cut up by cause.
pub fn Wait.spans(self) -> List<Span> {
  (attempt, charge) = (@link.attempt, @charge())
  spans: List<Span> = [
    Span { cause: :held_up, from: attempt.free, length: charge.held_up },
    Span { cause: :fumble, from: attempt.free + charge.held_up, length: charge.fumble },
    Span { cause: :late, from: attempt.started - charge.late, length: charge.late },
    Span { cause: :work, from: attempt.started, length: attempt.done - attempt.started },
  ]

  spans.filter(span => span.length > 0)
}
