// What each shout of a finished stop cost, found by letting the coach take over in its place.
import ./coach { coach_from }
import ./shouts { Shout, shouts_of }
import ./stop { Stop, first_moment }

// `takeover` is the stop that the coach would have made of it, in place of this shout.
pub data Scored { shout: Shout, takeover: Stop, par: Int, cost: Int }

pub data Scorecard { time: Int, shouts: List<Scored> }

// This is none for a stop that wasn't finished.
pub fn scorecard_of(stop: Stop) -> Scorecard? {
  claim result?.time == stop.leaving_time()
  claim if result is some(it) { it.shouts.map(scored => scored.shout) == shouts_of(stop) }
  claim if result is some(it) {
    every index, scored in it.shouts {
      is_par(scored.par, it.time, it.shouts[index..])
        and scored.cost == first_par(it.shouts[index + 1..], it.time) - scored.par
    }
  }

  // No shout is shown as a gain, and all the time that's over the first par is put down to one.
  claim if result is some(it) {
    (every scored in it.shouts { scored.cost >= 0 })
      and it.shouts.sum(scored => scored.cost) == it.time - first_par(it.shouts, it.time)
  }

  time = try stop.leaving_time()
  shouts = shouts_of(stop)
  var scores = List<Scored>(), next_par = time
  for index, shout in reverse shouts {
    invariant next_par == first_par(scores, time) and is_par(next_par, time, scores)
    invariant every at, scored in scores {
      is_par(scored.par, time, scores[at..])
        and scored.cost == first_par(scores[at + 1..], time) - scored.par
    }

    takeover = takeover_after(stop, shouts[..index])
    par = min(next_par, takeover.leaving_time() else next_par)
    scores.insert(0, Scored { shout, takeover, par, cost: next_par - par })
    next_par = par
  }

  Scorecard { time, shouts: scores }
}

// Whether this is the quickest of the stop's own time and those of the takeovers that finished.
spec fn is_par(par: Int, time: Int, onward: [Scored]) -> Bool {
  par <= time
    and (every scored in onward {
      if scored.takeover.leaving_time() is some(other) { par <= other }
    })
    and (par == time or any scored in onward { scored.takeover.leaving_time() == some(par) })
}

spec fn first_par(shouts: [Scored], time: Int) -> Int { shouts.first()?.par else time }

// The earlier shouts stand, and the coach goes on from the next hundredth.
fn takeover_after(stop: Stop, earlier: [Shout]) -> Stop {
  var so_far = Stop(stop.crew)
  for shout in earlier { so_far.shout(shout.time) }

  coach_from(so_far, if earlier.last() is some(last) { last.time + 1 } else { first_moment })
}

// The earliest of the shouts that cost the most, unless all cost nothing.
pub fn Scorecard.costliest(self) -> Scored? {
  claim (result is none) == every scored in @shouts { scored.cost <= 0 }
  claim if result is some(worst) {
    (every scored in @shouts { scored.cost <= worst.cost }) and any index, scored in @shouts {
      scored == worst and every earlier in @shouts[..index] { earlier.cost < worst.cost }
    }
  }

  most = try @shouts.map(scored => scored.cost).max()
  @shouts.first_where(scored => scored.cost == most and most > 0)
}

// The shout that the coach would have made in place of one that cost something.
pub fn Scored.coachs_shout(self) -> Shout {
  shouts_of(@takeover).get(@shout.number - 1) else panic("only a finished takeover sets a cost")
}
