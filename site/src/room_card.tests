import test_tabs { BrowserTab, css, wait }
import ./helpers {
  bruno, choose_night, color_in, drag_tag, nana, open_game, picture, pixel_at, sort_first_night,
  yusuf,
}
import ./rules/playing { play }

with test_tabs

const water = "#3fb4e6"

test "the bathers are drawn in their order, evenly along the walk" {
  tab = open_game()
  expect color_in(tab, "Plunge Pool", 1333.0, 38.0) == bruno
  expect color_in(tab, "Plunge Pool", 4050.0, 32.0) == yusuf
  expect color_in(tab, "Plunge Pool", 6720.0, 26.0) == nana
}

test "the strip and the picture agree about the flood" {
  tab = open_game()
  expect tab.texts(css(".pipe")) == ["Leaking 3.9 L/s +20 L surge"]
  expect color_in(tab, "Plunge Pool", 500.0, -30.0) != water
  tab.click("Start")
  wait(20s)
  tab.click("Pause")

  // The basin is 47 units deep for 100 liters.
  [reading] = tab.texts(css(".flood")) else panic("there should be one room")
  liters = reading.cut(' ').0.to_float() else panic("the reading should be a number")
  expect 40.0 < liters < 60.0
  surface = -47.0 * (1.0 - liters / 100.0)
  expect color_in(tab, "Plunge Pool", -300.0, surface - 5.0) == water
  expect color_in(tab, "Plunge Pool", -300.0, surface + 5.0) == "#123f48"
}

test "a backward line is called chaos, and leaves puddles on the walkway" {
  tab = open_game()
  expect color_in(tab, "Plunge Pool", 3250.0, -2.0) == "#f7f1e1" and tab.count(css(".mood")) == 0
  tab.click("Start")
  wait(20s)
  expect tab.texts(css(".mood")) == ["Chaos"]

  // The rules say which tiles are wet. Those near someone's feet may be hidden.
  shift = play(:classic(:first_drip), seconds: 20)
  line = shift.house.lines[0]
  clear = List
    .filled_by(16, tile => tile * 500 + 250)
    .filter(at => line.walkers.all(w => (w.at - at).abs() > 700))
  (wet, dry) = (
    clear.filter(at => line.floor.wetness(at) > 50),
    clear.filter(at => line.floor.wetness(at) == 0),
  )
  expect not wet.is_empty() and not dry.is_empty()
  for at in wet { expect color_in(tab, "Plunge Pool", F64(at), -2.0) == water }
  for at in dry {
    expect color_in(tab, "Plunge Pool", F64(at), -2.0) == "#f7f1e1"
  }
}

test "each room shows its own people and its own water" {
  tab = open_game()
  choose_night(tab, 2)
  drag_tag(tab, "Bruno", "Steam Room")
  expect color_in(tab, "Steam Room", 4000.0, 38.0) == bruno
  expect color_in(tab, "Plunge Pool", 4000.0, 38.0) != bruno
  tab.click("Start")
  wait(10s)
  [plunge, steam] = tab.texts(css(".flood")) else panic("there should be two rooms")
  expect plunge != "0 L" and steam == "0 L"
}

// Looks along the walk, at the height of the bottom of Bruno's bucket.
fn sees_a_full_bucket(tab: BrowserTab) -> Bool {
  List
    .filled_by(40, step => 3000.0 + F64(step) * 60.0)
    .any(at => color_in(tab, "Plunge Pool", at, 29.0) == "#1583d1")
}

test "a bucket looks full only while there's water in it" {
  tab = open_game()
  drag_tag(tab, "Nana", "The bench")
  drag_tag(tab, "Yusuf", "The bench")
  expect not sees_a_full_bucket(tab)

  // He has filled it after 79 ticks, and is halfway back 95 strides later.
  tab.click("Start")
  wait(3600ms)
  tab.click("Pause")
  expect sees_a_full_bucket(tab)
}

test "the gold arrows gather where the line has come to hand over" {
  tab = open_game()
  sort_first_night(tab)
  tab.click("Start")
  wait(45s)
  tab.click("Pause")
  is_gold = [1630.0, 2500.0, 4650.0, 5550.0].map(at => {
    (x, y) = pixel_at(tab, "Plunge Pool", at, -12.0)
    color = tab.color_at(picture("Plunge Pool"), x, y)
    color.r > 200 and color.b < 100
  })

  expect is_gold == [true, false, true, false]
}

test "a room's badge and the tip follow the moves that are made in a pause" {
  tab = open_game()
  choose_night(tab, 2)
  tab.click("Start")
  wait(3s)
  tab.click("Pause")
  expect tab.texts(css(".mood")) == ["All dry", "Nobody here"]

  for name in ["Greta", "Pip"] { drag_tag(tab, name, "Steam Room") }
  expect tab.texts(css(".mood")) == ["Nobody here", "Settling"]
  expect tab.texts(css(".tip")) == ["The Plunge Pool is flooding, and nobody's there!"]
}

test "steady bunching is called chaos, until the line is put right" {
  tab = open_game()
  choose_night(tab, 2)
  tab.click("Start")
  wait(10200ms)
  tab.click("Pause")
  expect tab.texts(css(".mood"))[0] == "Chaos"
  expect tab.texts(css(".tip"))[0].starts_with("Greta can't get past Pip")

  drag_tag(tab, "Pip", "Plunge Pool", to_front: true)
  expect tab.texts(css(".mood"))[0] == "Settling"
  tab.click("Resume")
  wait(18200ms)
  expect tab.texts(css(".clock")) == ["0:52"] and tab.texts(css(".mood"))[0] == "In rhythm"
}

test "a room mentions the surge until its burst is two seconds old" {
  tab = open_game()
  choose_night(tab, 2)
  expect tab.count(css(".pipe"), showing: "+20 L surge") == 2
  tab.click("Start")
  wait(3400ms)
  expect tab.texts(css(".pipe"))
    == ["Leaking 3.6 L/s for 37 s", "Bursts in 17 s, at 3.6 L/s +20 L surge"]
  wait(18s)
  expect tab.texts(css(".pipe")) == ["Leaking 3.6 L/s for 19 s", "Leaking 3.6 L/s +20 L surge"]
  wait(2s)
  expect tab.texts(css(".pipe")) == ["Leaking 3.6 L/s for 17 s", "Leaking 3.6 L/s"]
}
