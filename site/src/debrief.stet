// All that the page says about a finished stop: its time, its shouts and the waits on its chain.
import ./chain { Link, critical_chain, working_time }
import ./shouts { Losses, Shout, losses, shout_for, shouts_of }
import ./stop { Stop }

// A stop has to take less than this to count as a two-second stop.
pub const target = 200

pub data Wait { link: Link, shout: Shout, losses: Losses }

pub data Debrief { time: Int, shouts: List<Shout>, waits: List<Wait>, total: Losses }

pub fn debrief_of(stop: Stop) -> Debrief? {
  claim result?.time == stop.leaving_time()
  claim if result is some(it) {
    critical_chain(stop) == some(it.waits.map(wait => wait.link))
  }

  // The four figures above the chart add up to the time on the clock.
  claim if result is some(it) {
    working_time + it.total.late + it.total.held_up + it.total.fumble == it.time
  }

  shouts = shouts_of(stop)
  waits = (try critical_chain(stop)).map(link => wait_at(link, shout_for(shouts, link)))
  total = Losses {
    late: waits.sum(wait => wait.losses.late),
    held_up: waits.sum(wait => wait.losses.held_up),
    fumble: waits.sum(wait => wait.losses.fumble),
  }

  Debrief { time: try stop.leaving_time(), shouts, waits, total }
}

fn wait_at(link: Link, shout: Shout) -> Wait { Wait { link, shout, losses: losses(link, shout) } }

pub table Cause | label: Str {
  work          | "Work"
  late          | "Late shouts"
  held_up       | "Held up"
  fumble        | "Fumbles"
}

pub fn Debrief.time_on(self, cause: Cause) -> Int {
  match cause {
    :work => working_time
    :late => @total.late
    :held_up => @total.held_up
    :fumble => @total.fumble
  }
}

pub data Span { cause: Cause, from: Int, length: Int }

// The time from a wheel coming free until the work on it is done, in order and cut up by cause.
pub fn Wait.spans(self) -> List<Span> {
  attempt = @link.attempt
  spans: List<Span> = [
    Span { cause: :fumble, from: attempt.free, length: @losses.fumble },
    Span { cause: :held_up, from: attempt.free, length: @losses.held_up },
    Span { cause: :late, from: attempt.free + @losses.held_up, length: @losses.late },
    Span { cause: :work, from: attempt.started, length: attempt.done - attempt.started },
  ]

  spans.filter(span => span.length > 0)
}
