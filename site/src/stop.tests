import ./crew { Team }
import ./helpers { Gap, play, play_to_end, tidy_shouts }

const metronome = Team.metronome.crew()

test "only the jacks are poised as the car rolls in" {
  expect Stop(metronome).poised(first_moment) == Jack.all.map(jack => Task.lift(jack))
}

test "a gun is poised once both of its jacks have started" {
  // Ada and Chen, at the front and on the left, start at 1 and 0. Dara starts at 2 and Bruno at 3.
  stop = play(metronome, [-16])
  expect stop.poised(0).is_empty()
  expect stop.poised(1) == [:loosen(:front_left)]
  expect stop.poised(2) == [:loosen(:front_left), :loosen(:front_right)]
  expect stop.poised(3).size == 4
}

test "a jack is poised to lower once both of its wheels are being tightened" {
  // Hana starts on the rear right at 112, Emil on the front left at 113, Gus on the rear left at
  // 114 and Farah on the front right at 115.
  stop = play(metronome, tidy_shouts[..4])
  expect stop.poised(113).is_empty()
  expect stop.poised(114) == [:lower(:rear), :lower(:left)]
  expect stop.poised(115).size == 4
}

test "arriving just as the wheel comes free is no fumble, but a hundredth sooner is" {
  on_time = play(metronome, [-16, 7]).attempts.get(:loosen(:front_left))
  expect on_time == some(Attempt { called: 7, arrived: 21, free: 21, started: 21, done: 51 })
  early = play(metronome, [-16, 6]).attempts.get(:loosen(:front_left))
  expect early == some(Attempt { called: 6, arrived: 20, free: 21, started: 51, done: 81 })
}

test "a jack who reaches a moving car fumbles" {
  stop = play(metronome, [-17])
  expect stop.fumbles() == 1 and stop.attempts.get(:lift(:left))?.started == some(30)
}

test "a second shout at the same moment changes nothing" {
  expect play(metronome, [-16, 10, 10]).attempts == play(metronome, [-16, 10]).attempts
}

test "the car stays while one wheel is loose" {
  // The rear right gun fumbles at 9, so that wheel is swapped late and never tightened.
  stop = play(metronome, [-16, 9, 37, 99, 115])
  expect stop.tight_wheels(1000) == 3 and stop.leaving_time() is none
}

test "five well-timed shouts make a 1.72" {
  stop = play(metronome, tidy_shouts)
  expect stop.leaving_time() == some(172) and stop.fumbles() == 0
}

test "shouting nonstop, or only once the work is done, is too slow" (team: Team) {
  var frantic = Stop(team.crew()), patient = Stop(team.crew())
  for now in first_moment..400 {
    frantic.shout(now)
    if patient.poised(now).all(task => patient.free_time(task) <= now) { patient.shout(now) }
  }

  expect frantic.leaving_time() is some(fast) and fast > 280
  expect patient.leaving_time() is some(slow) and slow > 215
}

// This model knows only the shouts. It moves everyone on by a hundredth at a time, and looks at the
// car to see whether they can start.
type Doing = idle | coming(left: Int) | fumbling(left: Int) | working(left: Int) | finished

fn leaving_time_by_ticks(crew: Crew, shouts: [Int]) -> Int {
  var doing = Map.of(all_tasks, task => (task, Doing.idle)), now = first_moment
  loop {
    for task in all_tasks {
      is_free = now >= 0 and task.needs().all(need => doing[need] == :finished)
      is_poised = task.needs().all(need => doing[need] is :working(_) | :finished)
      doing[task] = match doing[task] {
        :idle if is_poised and shouts.has(now) => :coming(crew.at(task.post()).delay)
        :coming(1) => if is_free { :working(task.duration()) } else { :fumbling(31) }
        :coming(left) => :coming(left - 1)
        :fumbling(1) => :working(task.duration())
        :fumbling(left) if is_free => :fumbling(left - 1)
        :working(1) => :finished
        :working(left) => :working(left - 1)
        else => doing[task]
      }
    }

    if doing.all((_, state) => state == :finished) { return now }
    now += 1
  }
}

test "a stop ends when a tick-by-tick model says it does" (crew: Crew, gaps: List<Gap>) {
  stop = play_to_end(crew, gaps)
  shouts = stop.attempts.values().map(attempt => attempt.called)
  expect stop.leaving_time() == some(leaving_time_by_ticks(crew, shouts))
}
