import ./helpers { finished, play, scorecard_for, tidy_shouts }
import ./practice { practice_from }
import ./stop { Time }

fn outcome(shouts: [Time], had_rings: Bool) -> Outcome {
  var run = Run(Team.metronome.crew())
  for time in shouts { expect run.shout(time) }

  finished(outcome_of(run, had_rings))
}

test "a practice has nothing to log, however quick it was" {
  crew = Team.metronome.crew()
  card = scorecard_for(play(crew, [-16, 10, 37, 99, 200]))
  var run = Run(crew, practice_from(card, 5))
  run.catch_up(99)
  expect run.shout(133) and run.stop.leaving_time() == some(172)
  expect outcome_of(run, false) is none
}

test "a stop that was handed over has no score, even if the coach made only its last shout" {
  var run = Run(Team.metronome.crew())
  for time in tidy_shouts[..4] { expect run.shout(time) }

  run.hand_over(132)
  expect outcome_of(run, false) is none
  run.catch_up(133)
  expect run.stop.leaving_time() == some(172) and outcome_of(run, false) is some(:coached)
}

test "a stop that the coach finished makes a crew known, and leaves the times and stars alone" {
  var logbook = Logbook {}
  logbook.add(:metronome, :coached)
  expect Team.all.filter(team => logbook.record(team).knows_crew()) == [:metronome]
  expect logbook.record(:metronome).best is none and logbook.record(:metronome).stars().is_empty()
  logbook.add(:metronome, outcome([-16, 10, 37, 99, 161], true))
  logbook.add(:metronome, :coached)
  expect logbook.record(:metronome).best == some(200)
  expect logbook.record(:metronome).stars() == [:clean]
}

test "a quick stop with rings and a slow one without don't add up to the third star" {
  var logbook = Logbook {}
  logbook.add(:metronome, outcome(tidy_shouts, true))
  logbook.add(:metronome, outcome([-16, 10, 37, 99, 161], false))
  expect logbook.record(:metronome).stars() == [:clean, :under_two]
  logbook.add(:metronome, outcome([-16, 10, 37, 99, 160], false))
  expect logbook.record(:metronome).stars() == [:clean, :under_two, :by_eye]
  expect logbook.record(:metronome).best == some(172)
}

// Renaming a team would compile, and would lose every player's record with it.
test "a logbook that's already in a player's browser is still read" {
  logbook = json.decode<Logbook>("""
    \{"records": \{
      "metronome": \{"best": 172, "best_clean": 172, "best_by_eye": 199},
      "hare": \{"best": 180, "best_clean": 180, "best_by_eye": 200},
      "espresso": \{"best": 199, "best_clean": null, "best_by_eye": 199},
      "crosswind": \{"best": 200, "best_clean": 210, "best_by_eye": 200},
      "scratch": \{"best": 1038, "best_clean": null, "best_by_eye": 1038}
    }}
    """)

  records = Team.all.map(team => logbook.record(team))
  expect records.filter_map(record => record.best) == [172, 180, 199, 200, 1038]
  expect records.map(record => record.stars().size) == [3, 2, 2, 1, 0]
  expect records.all(record => record.knows_crew())
}
