import ./crew { Team }
import ./helpers { finished, play, tidy_shouts }
import ./stop { Time }

fn chain_of(team: Team, shouts: [Time]) -> List<Link> {
  finished(critical_chain(play(team.crew(), shouts)))
}

test "an unfinished stop has no chain" {
  expect critical_chain(play(Team.metronome.crew(), tidy_shouts[..4])) is none
}

test "the chain follows the work that ended last, back from the last jack" {
  // The rear jack is up at 23, and Gus loosens from 45 to 75. Kofi swaps from 92 to 147. Gus is
  // then called far too early, and tightens from 177 to 212. Bruno gets to his jack at 219.
  chain = chain_of(:metronome, [-16, 30, 70, 100, 200])
  expect chain.map(link => link.task)
    == [:lift(:rear), :loosen(:rear_left), :swap(:rear_left), :tighten(:rear_left), :lower(:rear)]
  expect chain.map(link => link.attempt.lost()) == [3, 22, 17, 30, 7]
}

test "one fumble pulls the chain over to its wheel" {
  // Only Hana, on the rear right, is too early at 9, and her wheel runs a shout behind.
  chain = chain_of(:metronome, [-16, 9, 37, 99, 161, 220])
  expect chain[1].task == :loosen(:rear_right) and chain[1].attempt.is_fumble()
}
