// The board beside the box, which has the chart and what's to be said about it.
import widgets/tabs
import ./chart { Chart }
import ./clock
import ./commentary
import ./debrief { Cause, Debrief, target }
import ./game { Caller }
import ./practice { Practice }
import ./review { Review }
import ./shout_list { ShoutList }
import ./stop { Stop, fumble_cost }
import ./words { seconds }

pub view Board() {
  <section class="board panel" aria-label="Timing board">
    <div role="status">
      if game.own_review is some(review) {
        if game.practice is some(practice) {
          <Comparison review={review} practice={practice}/>
        } else {
          <Verdict review={review}/>
        }
      }
      if game.phase == :stalled {
        <h2>"The car is still in the box"</h2>
        <p class="muted">
          "Nobody moves until you shout, and it can't leave until every job is done."
        </p>
      }
    </div>
    if game.practice is not none {
      <p class="no-prize">"A practice wins nothing. Best times and stars come from whole stops."</p>
    } else if game.is_handed_over {
      <p class="no-prize">"Best times and stars come only from stops that you call to the end."</p>
    }
    if game.phase == :ready {
      <Briefing/>
    } else if game.review is some(review) {
      <ReviewTabs review={review}/>
    } else {
      <Key/>
      <Chart stop={game.shown} now={clock.now} debrief={none}/>
    }
  </section>
}

view Briefing() {
  <h2>"Four tires. Twelve people. One word."</h2>
  <p class="running-order">"Lift → Loosen → Swap → Tighten → Lower"</p>
  <ol class="briefing">
    <li>
      <strong>"Shout “Go!”"</strong>
      " with Space or a tap. Everyone who's "
      <span class="poised">"poised, and glowing yellow,"</span>
      " hears it. Start with the jacks, as the car rolls in."
    </li>
    <li>
      <strong>"Shout ahead of time."</strong>
      " Each of them takes their own time to react, and it's the same every stop. Have them arrive just as the dial ahead of them fills."
    </li>
    <li>
      <strong>"But not too far ahead."</strong>
      " Whoever reaches a wheel before it's free fumbles, and loses {seconds(fumble_cost)} s."
    </li>
  </ol>
  <p class="muted">
    "You call it in slow motion, and then see it at full speed. Get under {seconds(target)}."
  </p>
}

view Key() {
  <ul class="key own-colors" aria-label="Key to the chart">
    <li><i class="reacting"></i>"Reacting"</li>
    <li><i class="working"></i>"Working"</li>
    <li><i class="fumbling"></i>"Fumbling"</li>
  </ul>
}

view ReviewTabs(review: Review) {
  <tabs.Tabs
    id="callers"
    aria-label="Whose stop"
    items={Caller.all}
    selected={game.caller}
    on.select={game.watch(value)}
  >
    view label(caller) { {caller.label} }
  </tabs.Tabs>
  <tabs.Panel id="callers" class="review">
    <Totals debrief={review.debrief}/>
    <Chart stop={review.stop} now={clock.now} debrief={review.debrief}/>
    if review.debrief.waits.any(wait => not review.debrief.branch(wait).is_empty()) {
      <p class="key">
        "A dashed branch leads from a fumble or a late shout to a wait that's put down to it."
      </p>
    }
    <Waits stop={review.stop} debrief={review.debrief}/>
    <ShoutList review={review}/>
  </tabs.Panel>
}

view Verdict(review: Review) {
  live time = review.debrief.time

  <div class="verdict" class.is-under={@time < target}>
    <p class="final-time">{seconds(@time)}</p>
    <div>
      <h2>{commentary.headline(@time)}</h2>
      if review.first_coached is some(number) {
        <p class="advice">{commentary.handover(number)}</p>
      } else {
        <p class="advice">{commentary.advice(review.stop, review.debrief, game.coach_time)}</p>
      }
    </div>
  </div>
}

view Comparison(review: Review, practice: Practice) {
  live time = review.debrief.time

  <div class="verdict">
    <p class="final-time">{seconds(@time)}</p>
    <dl class="comparison">
      <Yardstick label="Par" mark={practice.par} time={@time}/>
      <Yardstick label="The stop it came from" mark={practice.source_time} time={@time}/>
    </dl>
  </div>
  if review.first_coached is some(number) { <p class="advice">{commentary.handover(number)}</p> }
}

view Yardstick(label: Str, mark: Int, time: Int) {
  <div>
    <dt>{label}</dt>
    <dd class.is-beaten={time < mark}><b>{seconds(mark)}</b>" {commentary.margin(time, mark)}"</dd>
  </div>
}

// These figures are also the key to the chart's colors.
view Totals(debrief: Debrief) {
  <dl class="totals own-colors">
    for cause in Cause.all {
      <div class="cause-{cause.name}">
        <dt>{cause.label}</dt>
        <dd>{seconds(debrief.time_on(cause))}</dd>
      </div>
    }
  </dl>
}

view Waits(stop: Stop, debrief: Debrief) {
  <h3>"The chain that set the time"</h3>
  <ol class="waits">
    for index, wait in debrief.waits key index {
      <li>
        <span class="lost">"+{seconds(wait.link.attempt.lost())}"</span>
        <div>
          <button class="link" on.click={game.seek(wait.link.attempt.free)}>
            {commentary.title(stop, wait.link.task)}
          </button>
          <p>{commentary.explanation(stop, wait)}</p>
        </div>
      </li>
    }
  </ol>
}
