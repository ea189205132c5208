import ./crew { Crew, Team }
import ./helpers { Gap, play, play_to_end }
import ./shouts { coach_stop }
import ./stop { Time }

// The time on the clock, and then the totals for late shouts, hold-ups and fumbles.
fn figures(stop: Stop) -> (Int, Int, Int, Int) {
  debrief = debrief_of(stop) else panic("the stop wasn't finished")
  (debrief.time, debrief.total.late, debrief.total.held_up, debrief.total.fumble)
}

fn figures_for(team: Team, shouts: List<Time>) -> (Int, Int, Int, Int) {
  figures(play(team.crew(), shouts))
}

test "waiting for a fumble on another wheel counts as a fumble" {
  // The third shout waits for Hana.
  expect figures_for(:metronome, [-16, 9, 63, 125, 159]) == (198, 0, 8, 30)

  // The fourth waits for Jun, and the fifth makes up the rest of his 0.30.
  expect figures_for(:metronome, [-16, 10, 36, 125, 159]) == (198, 0, 8, 30)
}

test "a fumble that cost no more than the chain's own isn't counted" {
  // All four guns fumble together.
  expect figures_for(:metronome, [-16, 5, 63, 125, 159]) == (198, 0, 8, 30)
}

test "waiting for a late shout on another wheel counts as a late shout" {
  expect figures_for(:scratch, [7, 58, 87, 104, 186, 247]) == (298, 101, 37, 0)
  expect figures_for(:scratch, [-20, 10, 11, 60, 130, 200, 270]) == (321, 61, 70, 30)
}

test "a fumble that nobody waited for costs nothing" {
  expect figures_for(:crosswind, [-8, 23, 30, 71, 166, 209]) == (252, 45, 47, 0)
}

test "the coach loses time only to hold-ups" {
  expect Team.all.map(team => figures(coach_stop(team.crew())))
    == [(172, 0, 12, 0), (173, 0, 13, 0), (183, 0, 23, 0), (186, 0, 26, 0), (184, 0, 24, 0)]
}

test "the spans cover the stop with no gap or overlap, and match the totals" (
  crew: Crew,
  gaps: List<Gap>,
) {
  debrief = debrief_of(play_to_end(crew, gaps)) else panic("the stop wasn't finished")
  spans = debrief.waits.flat_map(wait => wait.spans())
  var reached = 0
  for span in spans {
    expect span.from == reached
    reached += span.length
  }

  expect reached == debrief.time
  for cause in Cause.all {
    expect spans.filter(span => span.cause == cause).sum(span => span.length)
      == debrief.time_on(cause)
  }
}
