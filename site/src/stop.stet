// The rules of a pit stop. A shout settles when each mechanic who hears it will start and finish,
// so nothing here runs from frame to frame. The page just asks how things stand at a given time.
import ./crew { Crew }
import ./tasks { Jack, Task, Wheel, all_tasks, holds_up, is_just_ahead }

// The car comes to rest at time 0. It's rolling in from this time, and the jacks can be called.
pub const first_moment = -60

// Nobody can be called after this time.
pub const last_moment = 1000

// Someone who fumbles loses this much, counted from when their wheel comes free.
pub const fumble_cost = 30

pub type Time = Int where first_moment <= it <= last_moment

// How one task went. Its mechanic was `called` and `arrived` after their delay. The wheel was
// `free` once the work ahead was done.
pub data Attempt { called: Int, arrived: Int, free: Int, started: Int, done: Int }

pub fn Attempt.is_fumble(self) -> Bool { @arrived < @free }

// How long the wheel was free with nobody working on it.
pub fn Attempt.lost(self) -> Int { @started - @free }

pub type Stop { pub readonly crew: Crew, pub readonly attempts: Map<Task, Attempt> }
  // No task even starts until all that it depends on is done, and then it takes its full time.
  claim every task, attempt in @attempts {
    every need in task.needs() {
      @attempts.get(need) is some(before) and before.done <= attempt.free
    }
  }
  claim every task, attempt in @attempts {
    0 <= attempt.free <= attempt.started and attempt.done == attempt.started + task.duration()
  }
  // A wheel is free from the very moment that the last of that work is done.
  claim every task, attempt in @attempts {
    if task.needs().is_empty() {
      attempt.free == 0
    } else {
      any need in task.needs() { @attempts.get(need)?.done == some(attempt.free) }
    }
  }
  // Nobody was called before they were poised, or outside the time that's allowed.
  claim every task, attempt in @attempts {
    first_moment <= attempt.called <= last_moment and every need in task.needs() {
      @attempts.get(need) is some(before) and before.started <= attempt.called
    }
  }
  // Everyone reacts after exactly their own delay, however the stop has gone.
  claim every task, attempt in @attempts {
    attempt.arrived == attempt.called + @crew.at(task.post()).delay
  }
  // Whoever finds the wheel free starts at once, and whoever doesn't pays for a fumble.
  claim every _, attempt in @attempts {
    if attempt.arrived >= attempt.free {
      attempt.started == attempt.arrived
    } else {
      attempt.started == attempt.free + fumble_cost
    }
  }

pub fn Stop.new(take crew: Crew) -> Stop {
  claim result.crew == old crew and result.attempts.is_empty()

  Stop { crew, attempts: Map() }
}

pub fn Stop.has_started(self, task: Task, now: Int) -> Bool {
  @attempts.get(task) is some(attempt) and attempt.started <= now
}

pub fn Stop.is_done(self, task: Task, now: Int) -> Bool {
  @attempts.get(task) is some(attempt) and attempt.done <= now
}

// A mechanic is poised from when all the work just ahead of theirs has started, until a shout. This
// is the rule for claims, and it mustn't call the code that it judges.
pub spec fn would_hear(stop: Stop, task: Task, now: Int) -> Bool {
  stop.attempts.get(task) is none and every ahead: Task {
    if is_just_ahead(ahead, task) {
      stop.attempts.get(ahead) is some(work) and work.started <= now
    }
  }
}

pub fn Stop.is_poised(self, task: Task, now: Int) -> Bool {
  claim result == would_hear(self, task, now)

  not @attempts.has(task) and task.needs().all(need => @has_started(need, now))
}

pub fn Stop.poised(self, now: Int) -> List<Task> {
  claim every task: Task { result.has(task) == would_hear(self, task, now) }

  all_tasks.filter(task => @is_poised(task, now))
}

// Calls everyone who's poised, and nobody else.
pub fn Stop.shout(edit self, now: Time) {
  claim @crew == old @crew
  claim every task: Task {
    if would_hear(old self, task, now) {
      @attempts.get(task) is some(attempt) and attempt.called == now
    } else {
      @attempts.get(task) == (old @attempts).get(task)
    }
  }

  for index, task in all_tasks {
    invariant every other: Task {
      if all_tasks[..index].has(other) and (old self).is_poised(other, now) {
        @attempts.get(other) is some(attempt) and attempt.called == now < attempt.started
      } else {
        @attempts.get(other) == (old @attempts).get(other)
      }
    }

    if @is_poised(task, now) { @call(task, now) }
  }
}

fn Stop.call(edit self, task: Task, now: Time) {
  proved require @is_poised(task, now)
  claim @crew == old @crew
  claim @attempts.get(task) is some(attempt) and attempt.called == now < attempt.started
  claim every other: Task {
    other == task or @attempts.get(other) == (old @attempts).get(other)
  }

  @attempts[task] = @attempt_if_called(task, now)
}

// How a poised mechanic's task would go, if the shout came now.
pub fn Stop.attempt_if_called(self, task: Task, now: Int) -> Attempt {
  claim result.arrived == now + @crew.at(task.post()).delay and result.free >= 0
  claim every need in task.needs() {
    if @attempts.get(need) is some(before) { before.done <= result.free }
  }

  claim result.free == 0
    or any need in task.needs() { @attempts.get(need)?.done == some(result.free) }

  arrived = now + @crew.at(task.post()).delay
  free = @free_time(task)
  started = if arrived < free { free + fumble_cost } else { arrived }
  Attempt { called: now, arrived, free, started, done: started + task.duration() }
}

fn Stop.free_time(self, task: Task) -> Int {
  var free = 0
  for need in task.needs() {
    if @attempts.get(need) is some(attempt) { free = max(free, attempt.done) }
  }

  free
}

// The car leaves as the last jack comes down. This is none until all four have been called down.
pub fn Stop.leaving_time(self) -> Int? {
  claim (result is not none) == every jack: Jack { @attempts.has(:lower(jack)) }
  claim if result is some(time) {
    any jack: Jack { @attempts.get(:lower(jack))?.done == some(time) }
  }

  // The car never leaves on a loose wheel, or while anyone is still at work on it.
  claim if result is some(time) {
    Wheel.all.count(wheel => @is_done(:tighten(wheel), time)) == 4
  }

  claim if result is some(time) {
    every task: Task { @is_done(task, time) }
  }

  ends = max(try @down_time(:front), try @down_time(:rear))
  sides = max(try @down_time(:left), try @down_time(:right))
  time = max(ends, sides)

  prove every wheel: Wheel { @is_done(:tighten(wheel), time) }
  proof all_is_done(self, time)
  time
}

proof fn all_is_done(stop: Stop, time: Int) {
  require every jack: Jack { stop.is_done(:lower(jack), time) }
  require every wheel: Wheel { stop.is_done(:tighten(wheel), time) }
  claim every task: Task { stop.is_done(task, time) }

  prove every task: Task { stop.is_done(task, time) } by {
    match task {
      :lift(:front | :left) => work_back(stop, :front_left, time)
      :lift(:rear | :right) => work_back(stop, :rear_right, time)
      :loosen(wheel) | :swap(wheel) | :tighten(wheel) => work_back(stop, wheel, time)
      :lower(_) => {}
    }
  }
}

// If a wheel is tight, then all that led up to that is done too.
proof fn work_back(stop: Stop, wheel: Wheel, time: Int) {
  require stop.is_done(:tighten(wheel), time)
  claim stop.is_done(:swap(wheel), time) and stop.is_done(:loosen(wheel), time)
  claim stop.is_done(:lift(wheel.jacks().0), time) and stop.is_done(:lift(wheel.jacks().1), time)

  prove Task.loosen(wheel).needs()[0] == :lift(wheel.jacks().0)
  prove Task.loosen(wheel).needs()[1] == :lift(wheel.jacks().1)
}

fn Stop.down_time(self, jack: Jack) -> Int? { @attempts.get(:lower(jack))?.done }

pub fn Stop.tight_wheels(self, now: Int) -> Int {
  claim (result == 4) == every wheel: Wheel {
    @attempts.get(:tighten(wheel)) is some(attempt) and attempt.done <= now
  }

  Wheel.all.count(wheel => @is_done(:tighten(wheel), now))
}

pub fn Stop.fumbles(self) -> Int { @attempts.count((_, attempt) => attempt.is_fumble()) }

// These say what would be dangerous, without looking at `needs`. No wheel is pulled off with its
// nut still on, or tightened before it's been swapped.
pub proof fn wheels_are_changed_in_order(stop: Stop, wheel: Wheel, now: Int) {
  claim if stop.has_started(:swap(wheel), now) { stop.is_done(:loosen(wheel), now) }
  claim if stop.has_started(:tighten(wheel), now) { stop.is_done(:swap(wheel), now) }
}

// From when a nut is first turned until it's tight again, both of the jacks by it are fully up.
pub proof fn loose_wheels_are_held_up(stop: Stop, wheel: Wheel, jack: Jack, now: Int) {
  require holds_up(jack, wheel)
  require stop.has_started(:loosen(wheel), now) and not stop.is_done(:tighten(wheel), now)
  claim stop.is_done(:lift(jack), now) and not stop.has_started(:lower(jack), now)

  prove Task.loosen(wheel).needs().has(:lift(jack))
  prove Task.lower(jack).needs().has(:tighten(wheel))
}

// A stop never gets stuck. Once all who were called have started, either the car has a time to
// leave or there's someone to hear the next shout.
pub proof fn a_stop_is_never_stuck(stop: Stop, now: Int) {
  require every _, attempt in stop.attempts { attempt.started <= now }
  claim stop.leaving_time() is not none or any task: Task { would_hear(stop, task, now) }
}
