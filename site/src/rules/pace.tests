test "a full bucket slows the weak far more than the strong" {
  expect pace(1, 0, 0) == 2860 and pace(1, bucket_size, 0) == 408
  expect pace(10, 0, 0) == 3400 and pace(10, bucket_size, 0) == 2125
}

test "a soaked floor halves the pace" {
  expect pace(6, bucket_size, 0) == 1580
  expect pace(6, bucket_size, 50) == 1185
  expect pace(6, bucket_size, 100) == 790
}

test "every point of strength shows in a carrier's stride on a dry floor" {
  for strength in 1..10 {
    expect stride(strength, bucket_size, 0) < stride(strength + 1, bucket_size, 0)
  }
}
