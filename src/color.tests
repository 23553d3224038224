test "lightness agrees with CIE's published values" {
  for (reflectance, expected) in [(0.0, 0.0), (0.005, 4.52), (0.184187, 50.0), (1.0, 100.0)] {
    expect lightness(reflectance).is_near(expected, 0.01)
  }
}

test distance {
  [0.3, 0.6], [0.3, 0.6] => 0
  [0.0], [1.0]           => 100
  [0.0, 0.5], [1.0, 0.5] => 70.72
  [0.5], [0.500001]      => 0.01
}

test "a distance is from 0 to 100, and the same both ways" (a: Reflectance, b: Reflectance) {
  expect 0 <= distance([a], [b]) <= 100
  expect distance([a], [b]) == distance([b], [a])
}
