// One go at a stop, and who makes its shouts. A practice's kept shouts come first, and the rest are
// up to the player, who can hand them over to the coach.
import ./coach { goes_on_cleanly, would_coach_shout }
import ./crew { Crew }
import ./practice { Practice }
import ./shouts { shouts_of }
import ./stop { Stop, Time, first_moment, last_moment }
import ./tasks { Task }

// A practice's clock starts this long before the last kept shout, to let the player find the beat.
const run_up = 30

// The stop that comes of these shouts, whoever makes them.
spec fn stop_after(crew: Crew, shouts: [Time]) -> Stop? {
  last = shouts.last() else return Stop(crew)
  after_shout(try stop_after(crew, shouts[..shouts.size - 1]), last)
}

// A spec function can only call code that edits a stop through an optional such as this.
fn after_shout(before: Stop, time: Time) -> Stop? {
  var stop = copy before
  stop.shout(time)
  stop
}

// The coach `found` the stop like this, and has had every hundredth that's `from` one time and
// before the `next`.
pub type Handover { found: Stop, from: Int, next: Int }
  claim first_moment < @from <= @next <= last_moment + 1

// The stop that comes of the coach's rule, from one time until just before another.
spec fn coached(found: Stop, from: Int, until: Int) -> Stop? {
  decreases max(until - from, 0)

  if until <= from { return found }
  before = try coached(found, from, until - 1)
  time = try Time.of(until - 1)
  if would_coach_shout(before, time) { after_shout(before, time) } else { before }
}

// The number of the coach's first shout, counting only those that somebody heard.
pub fn Handover.first_shout(self) -> Int { shouts_of(@found).size + 1 }

// One go at a stop, which is either a practice or an ordinary one. `shouts` has all that have been
// made so far, heard or not.
pub type Run {
  pub readonly stop: Stop,
  pub readonly practice: Practice?,
  pub readonly handover: Handover?,
  shouts: List<Time>,
}
  // A practice, or a stop that's handed over, turns out exactly as the same shouts would if the
  // player had called them all.
  claim identical(stop_after(@stop.crew, @shouts), some(@stop))
  // The kept shouts come first, at their exact times.
  claim every index, time in kept_by(@practice) { index >= @shouts.size or @shouts[index] == time }
  claim @handover is none or @shouts.size >= kept_by(@practice).size
  // What the coach has done depends on how far the clock has got, and not on how it got there.
  claim if @handover is some(it) { identical(coached(it.found, it.from, it.next), some(@stop)) }
  // The coach changes nothing for anyone who had been called, and makes nobody fumble.
  claim if @handover is some(it) { goes_on_cleanly(it.found, @stop, it.from) }

fn kept_by(practice: Practice?) -> List<Time> { practice?.kept else [] }

pub fn Run.new(take crew: Crew, take practice: Practice? = none) -> Run {
  claim result.stop.crew == old crew and result.practice == old practice
  claim result.shouts.is_empty() and result.handover is none

  Run { stop: Stop(crew), practice, handover: none, shouts: [] }
}

pub fn Run.start_time(self) -> Int {
  last = @practice?.kept.last() else return first_moment
  max(last - run_up, first_moment)
}

// The player can't shout while there's a kept shout still to come.
pub fn Run.is_waiting(self) -> Bool { @shouts.size < kept_by(@practice).size }

// Whether the next shout is up to the player.
pub fn Run.is_players_turn(self) -> Bool {
  not @is_waiting() and @handover is none and @stop.leaving_time() is none
}

// Leaves the rest to the coach, from the next hundredth on.
pub fn Run.hand_over(edit self, now: Time) {
  claim identical(self, Run { ..old self, handover: @handover })
  claim @handover
    == if old @shouts.size >= kept_by(@practice).size
        and old @handover is none
        and (any task: Task { not @stop.attempts.has(task) }) {
          some(Handover { found: @stop, from: now + 1, next: now + 1 })
        } else {
          old @handover
        }

  if @is_players_turn() {
    @handover = Handover { found: @stop, from: now + 1, next: now + 1 }
  }
}

// Makes the shouts that are due, each at its own time however far the clock has jumped.
pub fn Run.catch_up(edit self, now: Int) {
  claim @practice == old @practice and @stop.crew == old @stop.crew
  claim old @shouts.size <= @shouts.size and @shouts[..old @shouts.size] == old @shouts

  // Until a handover, only kept shouts make themselves. After it, the coach keeps up with the
  // clock.
  claim if old @handover is some(it) {
    @handover?.found == some(it.found)
      and @handover?.from == some(it.from)
      and @handover?.next == some(max(it.next, min(now, last_moment) + 1))
  } else {
    @handover is none and @shouts.size <= max(old @shouts.size, kept_by(@practice).size)
  }

  // None is made before its time, and the next isn't due yet.
  claim every time in @shouts[old @shouts.size..] { time <= now }
  claim if kept_by(@practice).get(@shouts.size) is some(next) { next > now }

  while kept_by(@practice).get(@shouts.size) is some(time) and time <= now { @make(time) }
  while @handover?.next is some(time) and time <= min(now, last_moment) { @give_coach_a_turn() }
}

fn Run.give_coach_a_turn(edit self) {
  edit handover = @handover else return
  if would_coach_shout(@stop, handover.next) {
    @stop.shout(handover.next)
    @shouts.push(handover.next)
  }

  handover.next += 1
}

// The player's own shout. It returns false, and does nothing, if they can't shout yet, or have
// handed over.
pub fn Run.shout(edit self, now: Time) -> Bool {
  claim @practice == old @practice and @stop.crew == old @stop.crew
  claim result == (old @shouts.size >= kept_by(@practice).size and old @handover is none)
  claim @handover == old @handover
  claim @shouts == if result { old @shouts + [now] } else { old @shouts }

  if @is_waiting() or @handover is not none { return false }
  @make(now)
  true
}

fn Run.make(edit self, time: Time) {
  proved require @handover is none
  proved require kept_by(@practice).get(@shouts.size) is none
    or kept_by(@practice)[@shouts.size] == time

  @stop.shout(time)
  @shouts.push(time)
}
