// The board beside the box, which has the chart and what's to be said about it.
import ./chart { Chart }
import ./debrief { Cause, Debrief }
import ./game
import ./words { seconds }

pub view Board() {
  <section class="board" aria-label="Timing board">
    if game.review is some(debrief) { <Totals debrief={debrief}/> }
    <Chart stop={game.current} now={game.clock} debrief={game.review}/>
  </section>
}

// These figures are also the key to the chart's colors.
view Totals(debrief: Debrief) {
  <dl class="totals">
    for cause in Cause.all {
      <div class="cause-{cause.name}">
        <dt>{cause.label}</dt>
        <dd>{seconds(debrief.time_on(cause))}</dd>
      </div>
    }
  </dl>
}
