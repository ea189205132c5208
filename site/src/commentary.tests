import ./coach { coach_stop }
import ./crew { Crew, Delay, Team }
import ./helpers { Gap, debrief_for, figures, play, play_to_end, varied_stops }
import ./shouts { shouts_of }
import ./stop { Time }

fn explain(stop: Stop, link: Int) -> Text { explanation(stop, debrief_for(stop).waits[link]) }

test "two seconds exactly isn't under two" {
  expect [199, 200, 201].map(headline)
    == ["Under two seconds!", "Two seconds dead. So close.", "0.01 over the two"]
}

test "a hold-up is traced to the slow mechanic on another wheel" {
  expect explain(coach_stop(Team.espresso.crew()), 3)
    == "Ilaria takes 0.08 to react, and shared a shout with Gino, who had to wait for Nino."
}

test "a reaction that's longer than the work ahead is named as such" {
  var crew = Team.metronome.crew()
  for edit gun in crew.guns { gun.delay = 40 }
  expect explain(coach_stop(crew), 1)
    == "Gus takes 0.40 to react, and wasn't poised until Bruno had started."
}

test "a slow reaction isn't blamed on someone who fumbled at the same shout" {
  // Tess is called at 11, the very moment that she's poised, so sharing it with Rex cost her
  // nothing.
  stop = play(Team.scratch.crew(), [-20, 10, 11, 38, 63, 162, 187, 222])
  expect explain(stop, 1) == "Tess takes 0.25 to react, and wasn't poised until Omar had started."
}

test "a traced wait says how much was traced, and to whose fumble" {
  expect explain(play(Team.metronome.crew(), [-16, 9, 63, 125, 159]), 2)
    == "Kofi takes 0.22 to react, and shared a shout with Lena, who had to wait for Hana. Of this wait, 0.30 is put down to Hana's fumble, and 0.01 is held up."

  stop = play(Team.metronome.crew(), [-16, 10, 36, 125, 159])
  expect explain(stop, 3)
    == "Gus takes 0.15 to react, and shared a shout with Farah, who had to wait for Jun. Of this wait, 0.27 is put down to Jun's fumble."
  expect explain(stop, 4)
    == "Bruno takes 0.19 to react, and shared a shout with Ada, who had to wait for Farah. Of this wait, 0.03 is put down to Jun's fumble."
}

test "nothing is traced to a fumble that cost no more than the chain's own" {
  expect explain(play(Team.metronome.crew(), [-16, 5, 63, 125, 159]), 2)
    == "Kofi takes 0.22 to react, and shared a shout with Jun, who had to wait for Farah."
}

test "a wait is traced to the latest late shout that isn't the chain's own" {
  // Shout 5 is later on the trail, and was late too, but it also called Tess, who's on the chain.
  expect explain(play(Team.scratch.crew(), [7, 58, 87, 104, 186, 247]), 4)
    == "Shout 6 could have come 0.15 sooner. Omar takes 0.31 to react, and shared a shout with Nia, who had to wait for Uri. Of this wait, 0.12 is put down to shout 4 being late, and 0.05 is held up."
}

test "one wait can be traced to both a fumble and a late shout" {
  // The trail lost 0.88 to late shouts, and the chain's earlier links 0.82.
  expect explain(play(Team.scratch.crew(), [43, 90, 122, 133, 179, 266]), 4).ends_with(
    " Of this wait, 0.30 is put down to Uri's fumble, 0.06 is put down to shout 4 being late, and 0.16 is held up."
  )
}

// What each traced wait is put down to.
fn traced_waits(stop: Stop) -> List<Text> {
  debrief_for(stop).waits.filter_map(wait => {
    (_, shares) = explanation(stop, wait).cut_text(" Of this wait, ")
    "{title(stop, wait.link.task)}: {try shares}"
  })
}

test "a wait that two fumbles caused is shared between them" {
  stop = play(Team.crosswind.crew(), [-13, 14, 40, 63, 168, 206])
  expect figures(stop) == (249, 9, 20, 60)
  expect traced_waits(stop) == [
    "Greta tightens the rear left: 0.30 is put down to Esme's fumble, and 0.30 is put down to Ines's fumble.",
  ]
}

test "a wait that two late shouts caused is shared between them" {
  stop = play(Team.scratch.crew(), [-18, 4, 32, 38, 64, 137, 166, 194])
  expect figures(stop) == (236, 36, 40, 0)
  expect traced_waits(stop) == [
    "Uri tightens the rear right: 0.17 is put down to shout 3 being late, 0.03 is put down to shout 5 being late, and 0.27 is held up.",
  ]
}

test "a fumble that an earlier wait has used up leaves the rest to the one before it" {
  stop = play(Team.espresso.crew(), [1, 11, 40, 81, 179, 221])
  expect figures(stop) == (252, 42, 5, 45)
  expect traced_waits(stop) == [
    "Pia swaps the rear right: 0.12 is put down to Fia's fumble.",
    "Ilaria tightens the rear right: 0.30 is put down to Mara's fumble.",
    "Bice lowers the rear: 0.03 is put down to Fia's fumble.",
  ]
}

test "a fumble can have a share of two waits" {
  stop = play(Team.hare.crew(), [-30, 21, 45, 57, 160, 176])
  expect figures(stop) == (228, 7, 2, 59)
  expect traced_waits(stop) == [
    "Una swaps the front left: 0.10 is put down to Ned's fumble.",
    "Quinn tightens the front left: 0.13 is put down to Ned's fumble, and 0.30 is put down to Wren's fumble.",
    "Otis lowers the left side: 0.06 is put down to Yusuf's fumble.",
  ]
}

// Each share in a wait's words, as in ("Hana's fumble", 30).
fn shares_in(words: Str) -> List<(Text, Int)> {
  (_, some(shares)) = words.cut_text("Of this wait, ") else return []
  shares.replace("and ", "").replace(".", "").split_text(", ").list().filter_map(share => {
    (amount, culprit) = share.cut_text(" is put down to ")
    (Text(try culprit), amount.to_int() else panic("{amount} isn't a time"))
  })
}

// What each mechanic's fumbles and each shout lost, under the names that the words give them. What
// the chain's own lost is in their own waits, so none of it is left to trace.
fn left_to_blame(stop: Stop, debrief: Debrief) -> Map<Text, Int> {
  var left = Map<Text, Int>()
  for task, attempt in stop.attempts {
    is_own = debrief.waits.any(wait => wait.link.task == task)
    if attempt.arrived < attempt.free and not is_own {
      left.get_or_insert("{name(stop, task)}'s fumble", 0) += 30
    }
  }

  for shout in debrief.shouts {
    is_own = debrief.waits.any(wait => wait.link.attempt.called == shout.time)
    if not is_own {
      left["shout {shout.number} being late"] = shout.time - shout.earliest
    }
  }

  left
}

test "the words blame nobody for more than they lost, and account for all that was traced" (
  seed: u32,
) {
  for stop in varied_stops(seed) {
    debrief = debrief_for(stop)
    var left = left_to_blame(stop, debrief)
    for wait in debrief.waits {
      var fumbles = 0, lateness = 0
      for (culprit, amount) in shares_in(explanation(stop, wait)) {
        expect 0 < amount <= (left.get(culprit) else 0)
        left[culprit] -= amount
        if culprit.ends_with("fumble") { fumbles += amount } else { lateness += amount }
      }

      expect fumbles == wait.charge.fumble - wait.losses.fumble
      expect lateness == wait.charge.late - wait.losses.late
    }
  }
}

test "a jack can fumble before the car has stopped" {
  expect explain(play(Team.metronome.crew(), [-40, 40, 70, 140, 180]), 0)
    == "Bruno got there 0.21 before the car had stopped, and fumbled."
}

test "the advice fits what went wrong" {
  late = play(Team.metronome.crew(), [-6, 20, 47, 109, 143])
  expect advice(late, debrief_for(late), 172).starts_with("Shout while the dials are still filling")
  expect advice(late, debrief_for(late), 177) == "That's only 0.05 behind the coach."
  expect advice(late, debrief_for(late), 182) == "That's as quick as the coach."
  expect advice(late, debrief_for(late), 183) == "That beats the coach, who takes 1.83."

  // These are the best five shouts for a crew that needs six.
  five = play(Team.crosswind.crew(), [-16, 15, 40, 123, 161])
  expect five.fumbles() == 0
    and advice(five, debrief_for(five), 186).starts_with("Try an extra shout")
}

const shout_sooner =
  "Shout while the dials are still filling, so that the crew arrive as they finish."

test "a fumble that cost less than the late shouts doesn't get the tip" {
  // This fumble cost nothing, and the late shouts cost 0.45.
  free = play(Team.crosswind.crew(), [-8, 23, 30, 71, 166, 209])
  expect advice(free, debrief_for(free), 186) == "{shout_sooner} The coach takes 1.86."

  // These cost 0.30, and the late shouts 0.37.
  messy = play(Team.metronome.crew(), [-16, 30, 70, 100, 200])
  expect advice(messy, debrief_for(messy), 172) == "{shout_sooner} The coach takes 1.72."
}

test "a fumble gets the tip if it was traced, or if it cost just as much as the late shouts" {
  traced = play(Team.metronome.crew(), [-16, 9, 63, 125, 159])
  expect advice(traced, debrief_for(traced), 172)
    == "You had 1 fumble. Let the dials fill a little more before you shout. The coach takes 1.72."

  tied = play(Team.metronome.crew(), [-16, 9, 63, 125, 189])
  expect debrief_for(tied).total.late == 30 and debrief_for(tied).total.fumble == 30
  expect advice(tied, debrief_for(tied), 172).starts_with("You had 1 fumble.")

  later = play(Team.metronome.crew(), [-16, 9, 63, 125, 190])
  expect advice(later, debrief_for(later), 172).starts_with(shout_sooner)
}

test "the tip is about what cost the time" (seed: u32) {
  for stop in varied_stops(seed) {
    debrief = debrief_for(stop)
    (late, fumble) = (debrief.time_on(:late), debrief.time_on(:fumble))
    for behind in [6, max(6, 2 * late), max(6, 2 * late + 1), 500] {
      words = advice(stop, debrief, debrief.time - behind)
      expect words.contains("Let the dials fill") == (fumble > 0 and fumble >= late)
      expect words.contains("Try an extra shout") == (fumble == 0 and 2 * late < behind)
      expect ["Let the dials fill", "Try an extra shout", shout_sooner].count(
        tip => words.contains(tip)
      ) == 1
    }
  }
}

test "every wait can be explained" (crew: Crew, gaps: List<Gap>) {
  stop = play_to_end(crew, gaps)
  debrief = debrief_for(stop)
  for wait in debrief.waits {
    expect (explanation(stop, wait) == "Not a hundredth was lost.")
      == (wait.link.attempt.lost() == 0)
  }
}

type Pause = Int where 0 <= it <= 3

// Each shout comes within a few hundredths of someone being poised, which is where blame is
// closest.
fn play_eagerly(crew: Crew, pauses: [Pause]) -> Stop {
  var stop = Stop(crew), now = -30, count = 0
  while stop.leaving_time() is none {
    while stop.poised(now).is_empty() { now += 1 }
    now += pauses.get(count) else 0
    stop.shout(now)
    count += 1
  }

  stop
}

fn is_callable_alone(stop: Stop, task: Task, time: Int) -> Bool {
  task.needs().all(need => stop.has_started(need, time))
    and not stop.attempt_if_called(task, time).is_fumble()
}

test "a hold-up is blamed on just what kept the shout back" (
  delays: [Delay; 12],
  pauses: List<Pause>,
) {
  var crew = Team.scratch.crew()
  for index in 0..4 {
    crew.jacks[index].delay = delays[index]
    crew.guns[index].delay = delays[4 + index]
    crew.tires[index].delay = delays[8 + index]
  }

  stop = play_eagerly(crew, pauses)
  debrief = debrief_for(stop)
  for wait in debrief.waits.filter(it => it.losses.held_up > 0) {
    (task, words) = (wait.link.task, explanation(stop, wait))
    sooner = wait.shout.time - wait.losses.late - 1
    if is_callable_alone(stop, task, sooner) {
      expect wait.shout.heard.any(other => {
        words.contains("shared a shout with {name(stop, other)},")
          and not is_callable_alone(stop, other, sooner)
      })
    } else {
      expect words.contains("wasn't poised until") and not words.contains("shared")
    }
  }
}

test "a shout is sharp from its earliest moment until three hundredths after" {
  grades = [-17, -16, -13, -12].map(time => {
    grade(shouts_of(play(Team.metronome.crew(), [Time(time)]))[0])
  })

  expect grades == [:early, :sharp, :sharp, :late]
}

test "a side jack lifts a side" {
  expect title(Stop(Team.scratch.crew()), :lift(:left)) == "Omar lifts the left side"
}
