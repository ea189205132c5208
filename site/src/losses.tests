import ./chain { critical_chain }
import ./crew { Crew, Team }
import ./helpers { Gap, finished, play, play_to_end }
import ./shouts { shout_for, shouts_of }

fn chain_losses(stop: Stop) -> List<(Int, Int, Int)> {
  shouts = shouts_of(stop)
  chain = finished(critical_chain(stop))
  chain.map(link => {
    losses = losses_of(stop, link, shout_for(shouts, link))
    (losses.late, losses.held_up, losses.fumble)
  })
}

test "a late shout, a hold-up and a fumble are told apart" {
  // The guns were safe to call from 10, the tires from 57, the guns again from 132 and the jacks
  // from 196.
  stop = play(Team.metronome.crew(), [-16, 30, 70, 100, 200])
  expect shouts_of(stop).map(shout => shout.spare()) == [0, 20, 13, -32, 4]
  expect chain_losses(stop) == [(0, 3, 0), (20, 2, 0), (13, 4, 0), (0, 0, 30), (4, 3, 0)]
}

test "the caller isn't blamed for a shout that had to wait for a slow mechanic" {
  // Nino's wheel isn't on until 123, so the other three stand idle until Gino can be called.
  stop = play(Team.espresso.crew(), [-8, 17, 48, 117, 152])
  expect shouts_of(stop)[3].straggler == :tighten(:rear_left)
  expect chain_losses(stop).all(((late, _, fumble)) => late == 0 and fumble == 0)
}

test "no loss is negative" (crew: Crew, gaps: List<Gap>) {
  for (late, held_up, fumble) in chain_losses(play_to_end(crew, gaps)) {
    expect late >= 0 and held_up >= 0 and fumble >= 0
  }
}
