import ./crew { Team }
import ./helpers { play, scorecard_for }

test "a practice keeps the earlier shouts that were heard, with that shout's par and the time" {
  card = scorecard_for(play(Team.scratch.crew(), [-22, -10, 11, 45, 117, 163]))
  expect practice_from(card, 3) == Practice { kept: [-22, 11], par: 184, source_time: 214 }
  expect practice_from(card, 4) == Practice { kept: [-22, 11, 45], par: 205, source_time: 214 }
}
