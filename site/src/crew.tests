import ./tasks { all_posts }

test "no two people in a crew share a name" (team: Team) {
  crew = team.crew()
  expect Set.of(all_posts.map(post => crew.at(post).name)).size == 12
}

test "each post has its own mechanic" {
  crew = Team.espresso.crew()
  expect crew.at(:jack(:right)).name == "Dina"
  expect crew.at(:gun(:front_right)).name == "Fia"
  expect crew.at(:tire(:rear_left)) == Mechanic { name: "Nino", delay: 20 }
}
