// Puts a stop into words.
import ./blame { Fault }
import ./chain { Link, link_before }
import ./costs { Scored }
import ./debrief { Debrief, Wait, target }
import ./shouts { Shout }
import ./stop { Stop }
import ./tasks { Task }
import ./trace { waited_for_straggler }
import ./words { place, seconds, verb }

pub fn headline(time: Int) -> Text {
  if time < target { return "Under two seconds!" }
  if time == target {
    "Two seconds dead. So close."
  } else {
    "{seconds(time - target)} over the two"
  }
}

// The one thing that would most help next time.
pub fn advice(stop: Stop, debrief: Debrief, coach_time: Int) -> Text {
  behind = debrief.time - coach_time
  if behind < 0 {
    return "That beats the coach, who takes {seconds(coach_time)}."
  }

  if behind == 0 { return "That's as quick as the coach." }
  if behind <= 5 { return "That's only {seconds(behind)} behind the coach." }
  (late, fumble) = (debrief.total.late, debrief.total.fumble)
  tip = if fumble > 0 and fumble >= late {
    "You had {stop.fumbles().with_noun("fumble", "fumbles")}. Let the dials fill a little more before you shout."
  } else if fumble > 0 or 2 * late >= behind {
    "Shout while the dials are still filling, so that the crew arrive as they finish."
  } else {
    "Try an extra shout, to send the slow ones off before the quick ones are poised."
  }

  "{tip} The coach takes {seconds(coach_time)}."
}

// This stands in for the tip, in a stop that was handed over.
pub fn handover(first_shout: Int) -> Text { "Shout {first_shout} was the coach's first." }

// How a practice did against one of the times that it's set beside.
pub fn margin(time: Int, mark: Int) -> Text {
  if time == mark {
    "matched"
  } else if time < mark {
    "beaten by {seconds(mark - time)}"
  } else {
    "missed by {seconds(time - mark)}"
  }
}

pub fn judgment(shout: Shout) -> Text {
  spare = shout.spare()
  if spare == 0 {
    "spot on"
  } else if spare < 0 {
    "{seconds(-spare)} too early"
  } else {
    "{seconds(spare)} late"
  }
}

pub type Grade = early | sharp | late

// Nobody can hit the very hundredth each time, so a shout within three of it is still a sharp one.
pub fn grade(shout: Shout) -> Grade {
  if shout.spare() < 0 { :early } else if shout.spare() <= 3 { :sharp } else { :late }
}

// Says what the coach would have done in place of the costliest shout.
pub fn lesson(stop: Stop, worst: Scored) -> Text {
  instead = worst.coachs_shout()
  names = instead.heard.map(task => name(stop, task))
  "Shout {worst.shout.number}, at {seconds(worst.shout.time)}, cost the most. The coach would have shouted at {seconds(instead.time)}, for {listed(names)}."
}

fn listed(names: [Text]) -> Text {
  last = names.size - 1
  if last == 0 { names[0] } else { "{names[..last].join(", ")} and {names[last]}" }
}

expect listed(["Sol", "Uri"]) == "Sol and Uri"

pub fn title(stop: Stop, task: Task) -> Text {
  side = if task.post() is :jack(:left | :right) { " side" } else { "" }
  "{name(stop, task)} {verb(task)}s the {place(task.post())}{side}"
}

// Says why the work on one link of the chain didn't start the moment that it could have.
pub fn explanation(stop: Stop, wait: Wait) -> Text {
  var sentences = List<Text>()
  if wait.losses.fumble > 0 { sentences.push(fumble(stop, wait.link)) }
  if wait.losses.late > 0 {
    sentences.push("Shout {wait.shout.number} could have come {seconds(wait.losses.late)} sooner.")
  }

  if wait.losses.held_up > 0 { sentences.push(hold_up(stop, wait)) }
  if wait.charge.held_up < wait.losses.held_up { sentences.push(tracing(stop, wait)) }
  if sentences.is_empty() { "Not a hundredth was lost." } else { sentences.join(" ") }
}

fn fumble(stop: Stop, link: Link) -> Text {
  early = seconds(link.attempt.free - link.attempt.arrived)
  ahead = if link.task is :lift(_) {
    "the car had stopped"
  } else {
    "{waited_for(stop, link.task)} had finished"
  }

  "{name(stop, link.task)} got there {early} before {ahead}, and fumbled."
}

fn hold_up(stop: Stop, wait: Wait) -> Text {
  task = wait.link.task
  who = name(stop, task)
  delay = seconds(stop.crew.at(task.post()).delay)
  if not waited_for_straggler(stop, wait.link, wait.shout, wait.losses) {
    return "{who} takes {delay} to react, and wasn't poised until {waited_for(stop, task)} had started."
  }

  straggler = wait.shout.straggler
  "{who} takes {delay} to react, and shared a shout with {name(stop, straggler)}, who had to wait for {waited_for(stop, straggler)}."
}

fn tracing(stop: Stop, wait: Wait) -> Text {
  var shares = wait.trace.shares.map(share => {
    "{seconds(share.amount)} is put down to {culprit(stop, share.fault)}"
  })

  held_up = wait.charge.held_up
  if held_up > 0 { shares.push("{seconds(held_up)} is held up") }
  last = shares.size - 1
  if last > 0 { shares[last] = "and {shares[last]}" }
  "Of this wait, {shares.join(", ")}."
}

fn culprit(stop: Stop, fault: Fault) -> Text {
  match fault {
    :fumble(task) => "{name(stop, task)}'s fumble"
    :late_shout(number) => "shout {number} being late"
  }
}

fn waited_for(stop: Stop, task: Task) -> Text {
  if task is :lift(_) { return "the car" }
  name(stop, link_before(stop, Link { task, attempt: stop.attempts[task] }).task)
}

fn name(stop: Stop, task: Task) -> Text { stop.crew.at(task.post()).name }
