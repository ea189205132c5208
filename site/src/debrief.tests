import ./blame { Fault }
import ./coach { coach_stop }
import ./crew { Crew, Team }
import ./helpers { Gap, debrief_for, figures, play, play_to_end, varied_stops }
import ./stop { Time, first_moment }
import ./tasks { Jack, Task, all_tasks }

fn figures_for(team: Team, shouts: List<Time>) -> (Int, Int, Int, Int) {
  figures(play(team.crew(), shouts))
}

test "waiting for a fumble on another wheel counts as a fumble" {
  // The third shout waits for Hana.
  expect figures_for(:metronome, [-16, 9, 63, 125, 159]) == (198, 0, 8, 30)

  // The fourth waits for Jun, and the fifth makes up the rest of his 0.30.
  expect figures_for(:metronome, [-16, 10, 36, 125, 159]) == (198, 0, 8, 30)
}

test "a fumble that cost no more than the chain's own isn't counted" {
  // All four guns fumble together.
  expect figures_for(:metronome, [-16, 5, 63, 125, 159]) == (198, 0, 8, 30)
}

test "waiting for a late shout on another wheel counts as a late shout" {
  expect figures_for(:scratch, [7, 58, 87, 104, 186, 247]) == (298, 101, 37, 0)
  expect figures_for(:scratch, [-20, 10, 11, 60, 130, 200, 270]) == (321, 61, 70, 30)
}

test "a fumble that nobody waited for costs nothing" {
  expect figures_for(:crosswind, [-8, 23, 30, 71, 166, 209]) == (252, 45, 47, 0)
}

test "the coach loses time only to hold-ups" {
  expect Team.all.map(team => figures(coach_stop(team.crew())))
    == [(172, 0, 12, 0), (173, 0, 13, 0), (183, 0, 23, 0), (186, 0, 26, 0), (184, 0, 24, 0)]
}

test "the spans cover the stop with no gap or overlap, and match the totals" (
  crew: Crew,
  gaps: List<Gap>,
) {
  debrief = debrief_for(play_to_end(crew, gaps))
  spans = debrief.waits.flat_map(wait => wait.spans())
  var reached = 0
  for span in spans {
    expect span.from == reached
    reached += span.length
  }

  expect reached == debrief.time
  for cause in Cause.all {
    expect spans.filter(span => span.cause == cause).sum(span => span.length)
      == debrief.time_on(cause)
  }
}

test "the coach's stop has no branch" {
  debrief = debrief_for(coach_stop(each(Team.all).crew()))
  expect debrief.waits.all(wait => debrief.branch(wait).is_empty())
}

// A plain model of the rule in README.md. It reads only the attempts, and shares nothing with the
// code that finds chains, judges shouts or traces.

// The work that ended last of these, after all that led up to it.
fn model_path(stop: Stop, tasks: [Task]) -> List<Task> {
  last = tasks.sorted_by(task => -stop.attempts[task].done).first() else return []
  model_path(stop, last.needs()) + [last]
}

fn model_poised(stop: Stop, task: Task) -> Int {
  task.needs().map(need => stop.attempts[need].started).max() else first_moment
}

fn model_safe_from(stop: Stop, task: Task) -> Int {
  attempt = stop.attempts[task]
  max(model_poised(stop, task), attempt.called + attempt.free - attempt.arrived)
}

// Of all who heard this task's shout, the last who could safely be called.
fn model_straggler(stop: Stop, task: Task) -> Task {
  heard = all_tasks.filter(other => stop.attempts[other].called == stop.attempts[task].called)
  heard.sorted_by(other => -model_safe_from(stop, other))[0]
}

fn model_untraced(stop: Stop, task: Task) -> Losses {
  attempt = stop.attempts[task]
  if attempt.arrived < attempt.free { return Losses { late: 0, held_up: 0, fumble: 30 } }
  late = max(0, attempt.called - model_safe_from(stop, model_straggler(stop, task)))
  Losses { late, held_up: attempt.started - attempt.free - late, fumble: 0 }
}

fn model_chain(stop: Stop) -> List<Task> {
  model_path(stop, Jack.all.map(jack => Task.lower(jack)))
}

fn model_trail(stop: Stop, task: Task) -> List<Task> {
  if model_poised(stop, task) == stop.attempts[task].called - model_untraced(stop, task).late {
    return []
  }

  model_path(stop, model_straggler(stop, task).needs())
}

// A hold-up is handed out a hundredth at a time, to the first cause that's still owed one.
fn model_charges(stop: Stop) -> List<Losses> {
  var charges = List<Losses>()
  for task in model_chain(stop) {
    trail = model_trail(stop, task).map(step => model_untraced(stop, step))
    var fumble_owed = trail.sum(it => it.fumble) - charges.sum(it => it.fumble)
    var late_owed = trail.sum(it => it.late) - charges.sum(it => it.late)
    var charge = model_untraced(stop, task)
    while charge.held_up > 0 and (fumble_owed > 0 or late_owed > 0) {
      charge.held_up -= 1
      if fumble_owed > 0 {
        fumble_owed -= 1
        charge.fumble += 1
      } else {
        late_owed -= 1
        charge.late += 1
      }
    }

    charges.push(charge)
  }

  charges
}

fn drawn_losses(wait: Wait) -> Losses {
  spans = wait.spans()
  Losses {
    late: spans.filter(span => span.cause == :late).sum(span => span.length),
    held_up: spans.filter(span => span.cause == :held_up).sum(span => span.length),
    fumble: spans.filter(span => span.cause == :fumble).sum(span => span.length),
  }
}

test "each wait is put down to the causes that a plain model finds" (seed: u32) {
  for stop in varied_stops(seed) {
    debrief = debrief_for(stop)
    expect debrief.waits.map(wait => wait.link.task) == model_chain(stop)
    expect debrief.waits.map(drawn_losses) == model_charges(stop)
  }
}

// For each wait, the steps of its trail that it's put down to, with their shares: fumbles and then
// shouts, each earliest first. A hundredth at a time goes to the latest that can still take one.
fn model_shares(stop: Stop) -> List<List<(Task, Int)>> {
  chain = model_chain(stop)
  chain_shouts = chain.map(task => stop.attempts[task].called)
  var by_fumble = List<Task>(), by_shout = List<Int>(), all_shares = List<List<(Task, Int)>>()
  for index, charge in model_charges(stop) {
    (trail, untraced) = (model_trail(stop, chain[index]), model_untraced(stop, chain[index]))
    var fumblers = List<Task>(), latecomers = List<Task>()
    for _ in untraced.fumble..charge.fumble {
      fumbler = trail.last_where(step => {
        not chain.has(step)
          and by_fumble.count(it => it == step) < model_untraced(stop, step).fumble
      }) else panic("no fumble can take it")

      by_fumble.push(fumbler)
      fumblers.push(fumbler)
    }

    for _ in untraced.late..charge.late {
      latecomer = trail.last_where(step => {
        called = stop.attempts[step].called
        not chain_shouts.has(called)
          and by_shout.count(it => it == called) < model_untraced(stop, step).late
      }) else panic("no shout can take it")

      by_shout.push(stop.attempts[latecomer].called)
      latecomers.push(latecomer)
    }

    shares = trail.map(step => (step, fumblers.count(it => it == step)))
      + trail.map(step => (step, latecomers.count(it => it == step)))
    all_shares.push(shares.filter(((_, amount)) => amount > 0))
  }

  all_shares
}

fn model_fault(stop: Stop, task: Task) -> Fault {
  if model_untraced(stop, task).fumble > 0 { return :fumble(task) }
  times = Set.of(all_tasks.map(other => stop.attempts[other].called)).keys()
  :late_shout(times.count(time => time <= stop.attempts[task].called))
}

test "the blame and the branch are those that a plain model finds" (seed: u32) {
  for stop in varied_stops(seed) {
    debrief = debrief_for(stop)
    for index, shares in model_shares(stop) {
      wait = debrief.waits[index]
      expect wait.trace.shares
        == shares.map(((step, amount)) => Share { fault: model_fault(stop, step), amount })

      var branch = List<Task>()
      for step in model_trail(stop, wait.link.task) {
        if branch.size > 0 or shares.any(((named, _)) => named == step) { branch.push(step) }
      }

      expect debrief.branch(wait).map(step => step.task) == branch
      if branch.size > 0 {
        expect wait.link.attempt.free <= wait.join_time() <= wait.link.attempt.started
        expect not branch.any(step => model_chain(stop).has(step))
      }
    }
  }
}
