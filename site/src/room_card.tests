import test_tabs { css, wait }
import ./helpers { bruno, color_in, nana, open_game, yusuf }
import ./rules/shift { Shift }

with test_tabs

const water = "#3fb4e6"

test "the bathers are drawn in their order, evenly along the walk" {
  tab = open_game()
  expect color_in(tab, "Plunge Pool", 1333.0, 38.0) == bruno
  expect color_in(tab, "Plunge Pool", 4050.0, 32.0) == yusuf
  expect color_in(tab, "Plunge Pool", 6720.0, 26.0) == nana
}

test "the strip and the picture agree about the flood" {
  tab = open_game()
  expect tab.texts(css(".pipe")) == ["Leaking 3.5 L/s"]
  expect color_in(tab, "Plunge Pool", 500.0, -30.0) != water
  tab.click("Start")
  wait(20s)
  tab.click("Pause")

  // The basin is 47 units deep for 100 liters.
  [reading] = tab.texts(css(".flood")) else panic("there should be one room")
  liters = reading.cut(' ').0.to_float() else panic("the reading should be a number")
  expect 40.0 < liters < 60.0
  surface = -47.0 * (1.0 - liters / 100.0)
  expect color_in(tab, "Plunge Pool", -300.0, surface - 5.0) == water
  expect color_in(tab, "Plunge Pool", -300.0, surface + 5.0) == "#123f48"
}

test "a backward line is called chaos, and leaves puddles on the walkway" {
  tab = open_game()
  expect color_in(tab, "Plunge Pool", 3250.0, -2.0) == "#f7f1e1" and tab.count(css(".mood")) == 0
  tab.click("Start")
  wait(20s)
  expect tab.texts(css(".mood")) == ["Chaos"]

  // The rules say which tiles are wet. Those near someone's feet may be hidden.
  var shift = Shift(:first_drip)
  while shift.seconds() < 20 { _ = shift.advance() }
  line = shift.house.lines[0]
  clear = List
    .filled_by(16, tile => tile * 500 + 250)
    .filter(at => line.walkers.all(w => (w.at - at).abs() > 700))
  (wet, dry) = (
    clear.filter(at => line.floor.wetness(at) > 50),
    clear.filter(at => line.floor.wetness(at) == 0),
  )
  expect not wet.is_empty() and not dry.is_empty()
  for at in wet { expect color_in(tab, "Plunge Pool", F64(at), -2.0) == water }
  for at in dry {
    expect color_in(tab, "Plunge Pool", F64(at), -2.0) == "#f7f1e1"
  }
}
