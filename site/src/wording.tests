import ./rules/playing { run_to, run_to_end }
import ./rules/shift { Shift }

test "a night that's saved by a whisker doesn't read as having reached the brim" {
  var shift = Shift(:classic(:first_drip))
  run_to(edit shift, 977)
  expect shift.move(:nana, :room(0), 0) and shift.move(:bruno, :room(0), 2)
  run_to_end(edit shift)
  expect shift.stars() == 1 and shift.peak() == 99_114
  expect liters(shift.peak()) == "99 L"
}
