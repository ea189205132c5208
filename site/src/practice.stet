// What a practice takes from an earlier stop: its first shouts, and two times to compare with.
import ./costs { Scorecard }
import ./stop { Time }

// `par` and `source_time` are the two times to compare with, both from the stop that it came from.
pub type Practice {
  pub readonly kept: List<Time>,
  pub readonly par: Int,
  pub readonly source_time: Int,
}
  claim not @kept.is_empty()

pub fn practice_from(card: Scorecard, number: Int) -> Practice {
  require 2 <= number <= card.shouts.size
  claim result.first_own_shout() == number
  claim every index, time in result.kept { time == card.shouts[index].shout.time }
  claim result.par == card.shouts[number - 1].par and result.source_time == card.time

  Practice {
    kept: card.shouts[..number - 1].map(scored => Time(scored.shout.time)),
    par: card.shouts[number - 1].par,
    source_time: card.time,
  }
}

pub fn Practice.first_own_shout(self) -> Int { @kept.size + 1 }
