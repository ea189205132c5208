import ./crew { Crew }
import ./helpers { Gap, play_to_end }

test "the spans cover the stop with no gap or overlap, and match the totals" (
  crew: Crew,
  gaps: List<Gap>,
) {
  debrief = debrief_of(play_to_end(crew, gaps)) else panic("the stop wasn't finished")
  spans = debrief.waits.flat_map(wait => wait.spans())
  var reached = 0
  for span in spans {
    expect span.from == reached
    reached += span.length
  }

  expect reached == debrief.time
  for cause in Cause.all {
    expect spans.filter(span => span.cause == cause).sum(span => span.length)
      == debrief.time_on(cause)
  }
}
