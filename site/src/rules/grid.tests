test "two digits have fourteen bars, and three places to bridge the gap between them" {
  var rows = List<Text>()
  for y in -1..=5 {
    var row = ""
    for x in -1..=8 {
      point = Point { x, y }
      row.add(if is_bar(point, 2) { "#" } else if is_gap(point, 2) { "-" } else { "." })
    }

    rows.push(row)
  }

  expect rows == [
    "..........",
    "..#.-.#...",
    ".#.#.#.#..",
    "..#.-.#...",
    ".#.#.#.#..",
    "..#.-.#...",
    "..........",
  ]
}

test "the eight poses all differ" {
  expect Set.of(all_poses.map(pose => pose.apply(Point { x: 1, y: 2 }))).size == 8
}

test "four turns, or two flips, bring a piece back" (pose: Pose) {
  expect pose.turned().turned().turned().turned() == pose
  expect pose.flipped().flipped() == pose
}
