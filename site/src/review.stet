// All that the board shows of one finished stop, whether it's the player's or the coach's.
import ./costs { Scorecard, scorecard_of }
import ./debrief { Debrief, debrief_of }
import ./stop { Stop }

// `kept` is how many shouts a practice took from an earlier stop, and `first_coached` is the number
// of the coach's first, if the stop was handed over.
pub data Review { stop: Stop, debrief: Debrief, card: Scorecard, kept: Int, first_coached: Int? }

// This is none for a stop that wasn't finished.
pub fn review_of(stop: Stop, kept: Int = 0, first_coached: Int? = none) -> Review? {
  Review { stop, debrief: try debrief_of(stop), card: try scorecard_of(stop), kept, first_coached }
}
