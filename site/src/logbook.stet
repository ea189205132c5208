// What the player has done with each crew. It's kept in the browser.
import json { Json }
import ./crew { Team }
import ./debrief { target }

pub data Outcome { time: Int, fumbles: Int, had_rings: Bool }

// Each of these is the best time of its kind.
pub data Record { best: Int? = none, best_clean: Int? = none, best_by_eye: Int? = none }
pub Record is Json

// The records are listed by team name.
pub data Logbook { records: Map<Text, Record> = Map() }
pub Logbook is Json

pub table Star | label: Str {
  clean        | "A stop with no fumbles"
  under_two    | "Under two seconds"
  by_eye       | "Under two seconds without timing rings"
}

pub fn Record.has(self, star: Star) -> Bool {
  match star {
    :clean => @best_clean is not none
    :under_two => @best is some(time) and time < target
    :by_eye => @best_by_eye is some(time) and time < target
  }
}

// A crew's delays are known once the player has seen a whole stop.
pub fn Record.knows_crew(self) -> Bool { @best is not none }

pub fn Record.stars(self) -> List<Star> { Star.all.filter(star => @has(star)) }

pub fn Record.add(edit self, outcome: Outcome) {
  // A best time never gets worse, and a star is won by just the stops that earn it and never lost.
  claim @best == some(min(outcome.time, (old @best) else outcome.time))
  claim @has(:clean) == ((old self).has(:clean) or outcome.fumbles == 0)
  claim @has(:under_two) == ((old self).has(:under_two) or outcome.time < 200)
  claim @has(:by_eye) == ((old self).has(:by_eye) or (outcome.time < 200 and not outcome.had_rings))

  @best = better(@best, outcome.time)
  if outcome.fumbles == 0 { @best_clean = better(@best_clean, outcome.time) }
  if not outcome.had_rings { @best_by_eye = better(@best_by_eye, outcome.time) }
}

fn better(best: Int?, time: Int) -> Int { min(time, best else time) }

pub fn Logbook.record(self, team: Team) -> Record { @records.get(team.name) else Record {} }

pub fn Logbook.add(edit self, team: Team, outcome: Outcome) {
  @records.get_or_insert(team.name, Record {}).add(outcome)
}
