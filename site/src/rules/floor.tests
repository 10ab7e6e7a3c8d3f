test "a splash wets just the tile that it lands on" {
  var floor = Floor()
  expect floor.splash(1200, 400) == 0
  expect [999, 1000, 1499, 1500].map(at => floor.wetness(at)) == [0, 40, 40, 0]
}

test "what a tile can't hold runs off, even at the very end of the walk" {
  var floor = Floor()
  expect floor.splash(walk_length, 5000) == 3600
  expect floor.wetness(walk_length) == 100
}

test "the deepest puddle is gone in fourteen seconds" {
  var floor = Floor()
  _ = floor.splash(0, 1400)
  for _ in 0..699 { _ = floor.dry() }
  expect floor.water() == 2
  expect floor.dry() == 2 and floor.dry() == 0
}

test "mopping takes from just one tile, and no more than is on it" {
  var floor = Floor()
  for at in [1200, 1700] { _ = floor.splash(at, 400) }
  expect floor.mop(1000, 100) == 100 and floor.mop(1499, 5000) == 300
  expect floor.puddles[2..4] == [0, 400]
}
