// What the player has done with each crew. It's kept in the browser.
import json { Json }
import ./crew { Team }
import ./debrief { target }
import ./run { Run }

// Only `outcome_of` can make one of these, so the page can't log a time or a count of its own.
pub type Score { pub readonly time: Int, pub readonly fumbles: Int, pub readonly had_rings: Bool }

// What a finished stop does for the logbook. One that the player called from start to end can win
// best times and stars. One that the coach finished reveals the crew's delays, and that's all.
pub type Outcome = called(Score) | coached

// This is none for a practice, and for a stop that wasn't finished.
pub fn outcome_of(run: Run, had_rings: Bool) -> Outcome? {
  claim (result is none) == (run.practice is not none or run.stop.leaving_time() is none)
  claim if result is some(it) { (it is :coached) == (run.handover is not none) }
  claim if result is some(:called(score)) {
    some(score.time) == run.stop.leaving_time() and score.had_rings == had_rings
  }

  // A stop is clean only if nobody at all was early, whether or not that cost any time.
  claim if result is some(:called(score)) {
    (score.fumbles == 0)
      == every _, attempt in run.stop.attempts { attempt.arrived >= attempt.free }
  }

  if run.practice is not none { return none }
  time = try run.stop.leaving_time()
  if run.handover is not none { return :coached }
  :called(Score { time, fumbles: run.stop.fumbles(), had_rings })
}

// Each time is the best of its kind. A crew `was_coached` once the coach has finished a stop for
// the player.
pub data Record {
  best: Int? = none,
  best_clean: Int? = none,
  best_by_eye: Int? = none,
  was_coached: Bool = false,
}

pub Record is Json

// The records are listed by team name.
pub data Logbook { records: Map<Text, Record> = Map() }
pub Logbook is Json

pub table Star | label: Str {
  clean        | "A stop with no fumbles"
  under_two    | "Under two seconds"
  by_eye       | "Under two seconds without timing rings"
}

pub fn Record.has(self, star: Star) -> Bool {
  match star {
    :clean => @best_clean is not none
    :under_two => @best is some(time) and time < target
    :by_eye => @best_by_eye is some(time) and time < target
  }
}

// A crew's delays are known once the player has seen a whole stop.
pub fn Record.knows_crew(self) -> Bool { @best is not none or @was_coached }

pub fn Record.stars(self) -> List<Star> {
  claim every star: Star { result.has(star) == @has(star) }

  Star.all.filter(star => @has(star))
}

// A best time never gets worse, and a star is won by just the stops that earn it and never lost.
spec fn is_logged(before: Record, outcome: Outcome, after: Record) -> Bool {
  match outcome {
    :coached => after == Record { ..before, was_coached: true }
    :called(score) => after.best == some(min(score.time, before.best else score.time))
      and after.has(:clean) == (before.has(:clean) or score.fumbles == 0)
      and after.has(:under_two) == (before.has(:under_two) or score.time < 200)
      and after.has(:by_eye) == (before.has(:by_eye) or (score.time < 200 and not score.had_rings))
  }
}

// With no stop logged there's no time, no star, and nothing known about the crew.
claim not Record {}.knows_crew() and every star: Star { not Record {}.has(star) }

pub fn Record.add(edit self, outcome: Outcome) {
  claim is_logged(old self, outcome, self) and @knows_crew()

  match outcome {
    :coached => @was_coached = true
    :called(score) => {
      @best = better(@best, score.time)
      if score.fumbles == 0 { @best_clean = better(@best_clean, score.time) }
      if not score.had_rings { @best_by_eye = better(@best_by_eye, score.time) }
    }
  }
}

fn better(best: Int?, time: Int) -> Int { min(time, best else time) }

pub fn Logbook.record(self, team: Team) -> Record { @records.get(team.name) else Record {} }

pub fn Logbook.add(edit self, team: Team, outcome: Outcome) {
  claim is_logged((old self).record(team), outcome, @record(team)) and @record(team).knows_crew()

  // No other crew's record is touched, and nor is one that's saved under a name we don't know.
  claim every other: Team { other == team or @record(other) == (old self).record(other) }
  claim every name: Text {
    name == team.name or @records.get(name) == (old @records).get(name)
  }

  @records.get_or_insert(team.name, Record {}).add(outcome)
}
