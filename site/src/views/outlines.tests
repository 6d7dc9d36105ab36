import ../rules/digits

test "a wire is drawn whole, and glows everywhere but along its link" {
  wire = Wire.parse("DrU") else panic("it should be a wire")
  expect wire_path(wire) == "M-50 -32L-50 32Q-50 50 -32 50L32 50Q50 50 50 32L50 -32"
  expect glow_path(wire) == "M-50 -32L-50 32M50 32L50 -32"
}

test "a 7 is drawn as a bar along the top and two down the right" {
  expect bars_path(digits.form(7), 100.0) == "M18 0H82M100 18V82M100 118V182"
}

test "a wire has a tick between two bars in line, and none at a corner or a link" {
  expect ticks_path(Wire.parse("DDRr") else panic("it should be a wire")) == "M-106 0L-94 0"
}
