test "an age falls in the band that begins at or before it" {
  rung: EdgeRung = [0, 13, 18]
  expect edge_band(rung, each(0, 12)) == Band { from: 0, before: 13 }
  expect edge_band(rung, each(13, 17)) == Band { from: 13, before: 18 }
  expect edge_band(rung, each(18, 104)) == Band { from: 18, before: none }
}

test "time bands begin at multiples of their width" {
  expect start_band(60, each(540, 599)) == Band { from: 540, before: 600 }
  expect start_band(60, 600) == Band { from: 600, before: 660 }
}

test "fewer steps come first, and in a tie the age is widened first and the place last" {
  ladders = Ladders { ages: [[0, 18], [0]], starts: [30, 60], branches: Map() }
  traits = Traits { age: 20, start: 40, places: Frozen.of(["Central", "City"]) }
  found =
    ladders.descriptions(traits).map(d => "{d.steps}: {d.ages.from} {d.starts.from} {d.place}")
  expect found == [
    "0: 18 30 Central",
    "1: 0 30 Central",
    "1: 18 0 Central",
    "1: 18 30 City",
    "2: 0 0 Central",
    "2: 0 30 City",
    "2: 18 0 City",
    "3: 0 0 City",
  ]
}

test "in a tie the length is widened after the age, and before the time and the place" {
  ladders = Ladders {
    ages: [[0, 18], [0]],
    starts: [30, 60],
    branches: Map(),
    lengths: [[0, 15], [0]],
  }

  traits = Traits { age: 20, start: 40, places: Frozen.of(["Central", "City"]), length: 25 }
  found = ladders.descriptions(traits)
    .map(d => "{d.steps}: {d.ages.from} {d.lengths?.from else -1} {d.starts.from} {d.place}")
  expect found.size == 16
  expect found[..11] == [
    "0: 18 15 30 Central",
    "1: 0 15 30 Central",
    "1: 18 0 30 Central",
    "1: 18 15 0 Central",
    "1: 18 15 30 City",
    "2: 0 0 30 Central",
    "2: 0 15 0 Central",
    "2: 18 0 0 Central",
    "2: 0 15 30 City",
    "2: 18 0 30 City",
    "2: 18 15 0 City",
  ]
}
