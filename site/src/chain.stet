// Finds the chain of waits that set a stop's time.
import ./stop { Attempt, Stop }
import ./tasks { Jack, Task, is_just_ahead }

pub data Link { task: Task, attempt: Attempt }

// The work in any chain adds up to this, so a stop's time is this plus what it lost.
pub const working_time = 160

// The chain runs from the car stopping to the car leaving. Each link is the work that the next one
// was last kept waiting for. Where two finished together, it follows the first that's listed.
pub fn critical_chain(stop: Stop) -> List<Link>? {
  claim never panics
  claim (result is none) == (stop.leaving_time() is none)
  claim if result is some(chain) {
    is_chain(stop, chain) and some(chain[chain.size - 1].attempt.done) == stop.leaving_time()
  }

  // Every hundredth of the stop is accounted for, once.
  claim if result is some(chain) {
    some(working_time + chain.sum(idle_time)) == stop.leaving_time()
  }

  time = try stop.leaving_time()
  lower = last_done(stop, Jack.all.map(jack => Task.lower(jack)), time)
  tighten = link_before(stop, lower)
  swap = link_before(stop, tighten)
  loosen = link_before(stop, swap)
  lift = link_before(stop, loosen)
  [lift, loosen, swap, tighten, lower]
}

pub spec fn idle_time(link: Link) -> Int { link.attempt.started - link.attempt.free }

pub spec fn is_chain(stop: Stop, chain: [Link]) -> Bool {
  chain.size == 5
    and chain[0].attempt.free == 0
    and (every link in chain { stop.attempts.get(link.task) == some(link.attempt) })
    and every i in 1..chain.size {
      is_just_ahead(chain[i - 1].task, chain[i].task)
        and chain[i].attempt.free == chain[i - 1].attempt.done
        and chain[i - 1].attempt.called < chain[i].attempt.called
    }
}

// The work that a link waited for, and so on back to the car. It's listed from the lift onward.
pub fn trail_of(stop: Stop, link: Link) -> List<Link> {
  require stop.attempts.get(link.task) == some(link.attempt)
  claim never panics
  claim is_trail(stop, result, link)

  var trail = List<Link>(), first = link
  while first.task is not :lift(_) {
    invariant leads_to(stop, trail, link) and first == (trail + [link])[0]
    invariant trail.size + depth(first.task) == depth(link.task)

    first = link_before(stop, first)
    trail.insert(0, first)
  }

  trail
}

// How many tasks come before this one on a chain.
spec fn depth(task: Task) -> Int {
  match task {
    :lift(_) => 0
    :loosen(_) => 1
    :swap(_) => 2
    :tighten(_) => 3
    :lower(_) => 4
  }
}

pub spec fn is_trail(stop: Stop, trail: [Link], end: Link) -> Bool {
  trail.size == depth(end.task) and leads_to(stop, trail, end)
}

spec fn leads_to(stop: Stop, trail: [Link], end: Link) -> Bool {
  stop.attempts.get(end.task) == some(end.attempt) and every i, step in trail {
    next = (trail + [end])[i + 1]
    stop.attempts.get(step.task) == some(step.attempt)
      and is_just_ahead(step.task, next.task)
      and step.attempt.done == next.attempt.free
      and step.attempt.called < next.attempt.called
  }
}

// The work that this link's wheel was last waiting for.
pub fn link_before(stop: Stop, link: Link) -> Link {
  require stop.attempts.get(link.task) == some(link.attempt) and link.task is not :lift(_)
  claim never panics
  claim stop.attempts.get(result.task) == some(result.attempt)
  claim is_just_ahead(result.task, link.task) and result.attempt.done == link.attempt.free
  claim result.attempt.called < link.attempt.called

  last_done(stop, link.task.needs(), link.attempt.free)
}

fn last_done(stop: Stop, tasks: [Task], time: Int) -> Link {
  proved require any task in tasks { stop.attempts.get(task)?.done == some(time) }
  claim tasks.has(result.task) and result.attempt.done == time
  claim stop.attempts.get(result.task) == some(result.attempt)

  for task in tasks {
    if stop.attempts.get(task) is some(attempt) and attempt.done == time {
      return Link { task, attempt }
    }
  }

  panic("one of the tasks was done at that time")
}
