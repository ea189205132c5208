import ./tasks { all_posts }

test "no two people in a crew share a name" (team: Team) {
  crew = team.crew()
  expect Set.of(all_posts.map(post => crew.at(post).name)).size == 12
}

test "each post has its own mechanic" {
  crew = Team.espresso.crew()
  expect crew.at(:jack(:right)).name == "Dina"
  expect crew.at(:gun(:front_right)).name == "Fia"
  expect crew.at(:tire(:rear_left)) == Mechanic { name: "Nino", delay: 20 }
}

// Best times are kept between visits, so they're only fair while each crew stays as it is.
test "no crew's delays have changed" {
  expect Team.all.map(team => all_posts.map(post => "{team.crew().at(post).delay}").join(" ")) == [
    "17 19 16 18 14 16 15 13 21 19 22 20",
    "31 28 32 29 7 10 6 9 24 28 22 26",
    "9 11 8 10 7 9 6 8 10 8 20 9",
    "21 16 23 17 12 18 19 7 20 23 27 35",
    "24 22 31 22 18 11 25 33 19 28 26 29",
  ]
}
