fn points(pairs: [(Int, Int)]) -> List<Point> { pairs.map(((x, y)) => Point { x, y }) }

test "a wire has a bar at the middle of each capital, and a link at each small letter" {
  wire = Wire.parse("DRrU") else panic("it should be a wire")
  expect wire.joints == points([(0, 0), (0, 2), (2, 2), (4, 2), (4, 0)])
  expect wire.bars == points([(0, 1), (1, 2), (4, 1)])
  expect wire.links == points([(3, 2)])
}

test "a wire can close a loop, but can't double back" {
  expect Wire.parse("RDLU") is not none
  expect Wire.parse("RDLUR") is none
  expect Wire.parse("RL") is none
}

expect Wire.parse("RX") is none
expect Wire.parse("") is none and Wire.parse("r") is none
