// Moves the shouts' numbers apart, where they'd otherwise cover each other on the chart.

// The least distance between the middles of two numbers.
pub const gap = 23

// Places a row of numbers, each near where it's wanted. A crowd spreads out evenly to both sides.
pub fn spread(wanted: [Int], low: Int, high: Int) -> List<Int> {
  claim result.size == wanted.size and is_spaced(result)

  // None is pushed off the chart, so long as there's room for them all.
  claim if (wanted.size - 1) * gap <= high - low {
    every place in result { low <= place <= high }
  }

  // If they were all clear of each other and of the edges, none is moved.
  claim if is_spaced(wanted) and (every place in wanted { low <= place <= high }) {
    result == wanted
  }

  (rightward, leftward) = (push_right(wanted, low), push_left(wanted, high))
  middles = List.filled_by(wanted.size, i => (rightward[i] + leftward[i]).floor_div(2))
  push_left(push_right(middles, low), high)
}

spec fn is_spaced(places: [Int]) -> Bool {
  every i in 1..places.size { places[i - 1] + gap <= places[i] }
}

fn push_right(places: [Int], low: Int) -> List<Int> {
  claim result.size == places.size and is_spaced(result)
  claim every i, place in result { place >= low + i * gap }
  claim if is_spaced(places) and (every place in places { low <= place }) { result == places }

  var pushed: List<Int> = places
  for i in 0..pushed.size {
    pushed[i] = max(pushed[i], if i == 0 { low } else { pushed[i - 1] + gap })
  }

  pushed
}

fn push_left(places: [Int], high: Int) -> List<Int> {
  claim result.size == places.size and is_spaced(result)
  claim every place in result { place <= high }
  claim if is_spaced(places) {
    every i, place in result { place == min(places[i], high - (places.size - 1 - i) * gap) }
  }

  var pushed: List<Int> = places
  for i in reverse 0..pushed.size {
    pushed[i] = min(pushed[i], if i == pushed.size - 1 { high } else { pushed[i + 1] - gap })
  }

  pushed
}

expect spread([], 0, 500) == []
expect spread([100, 102, 300], 0, 500) == [89, 112, 300]
expect spread([200, 200, 200], 0, 500) == [177, 200, 223]
expect spread([1, 2, 498, 499], 0, 500) == [0, 23, 477, 500]
