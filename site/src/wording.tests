import ./rules/shift { Shift }

test "a night that's saved by a whisker doesn't read as having reached the brim" {
  var shift = Shift(:classic(:first_drip))
  for _ in 0..977 { _ = shift.advance() }
  expect shift.move(:nana, :room(0), 0) and shift.move(:bruno, :room(0), 2)
  while shift.ending is none { _ = shift.advance() }
  expect shift.stars() == 1 and shift.peak() == 99_114
  expect liters(shift.peak()) == "99 L"
}
