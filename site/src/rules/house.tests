fn busy_house() -> House {
  var house = House([:nana, :yusuf, :bruno, :pip], 2)
  for room in 0..2 { house.leak(room, 500_000) }
  for place, bather in [Bather.nana, :yusuf, :bruno] { _ = house.move(bather, :room(0), place) }
  for _ in 0..400 { _ = house.tick(0) }
  house
}

test "someone can go forward or back in their own line" {
  var house = busy_house()
  expect house.move(:nana, :room(0), 1)
  expect house.people_at(:room(0)) == [:yusuf, :nana, :bruno]
  expect house.move(:bruno, :room(0), 0)
  expect house.people_at(:room(0)) == [:bruno, :yusuf, :nana]
}

test "putting someone back where they were costs nothing" {
  var house = busy_house()
  expect not house.move(:yusuf, :room(0), 1) and not house.move(:bruno, :room(0), 9)
  expect house == busy_house()
}

test "a stranger can't be moved, and nobody can go to a room that isn't there" {
  var house = busy_house()
  expect not house.move(:greta, :room(0), 0)
  expect not house.move(:pip, :room(2), 0) and not house.move(:pip, :room(-1), 0)
}

test "whoever is moved back has their old place, spot and bucket, from wherever they went" {
  (bather, to) = (each(Bather.nana, :yusuf, :bruno, :pip), each(Spot.bench, :room(0), :room(1)))
  var house = busy_house()
  origin = house.origin_of(bather) else panic("they're one of the crew")
  if not house.move(bather, to, each(0, 1, 2)) { return }
  expect house.move_back(origin) == to and house.origin_of(bather) == origin
  for room, was in busy_house().lines {
    now = house.lines[room]
    expect now.walkers.map(w => (w.bather, w.bucket)) == was.walkers.map(w => (w.bather, w.bucket))
    expect now.flood == was.flood and now.floor == was.floor
  }
}

type Few = Int where 0 <= it <= 2
type Step = move(Bather, to: Few, place: Few) | work(ticks: u8)

test "people end up where plain lists would put them, whatever happens in between" (
  steps: List<Step>,
) {
  var house = House(Bather.all, 2)
  for room in 0..2 { house.leak(room, 500_000) }
  spots: List<Spot> = [:room(0), :room(1), :bench]
  var model: List<List<Bather>> = [[], [], Bather.all]

  for step in steps {
    match step {
      :move(bather, to, place) => {
        _ = house.move(bather, spots[to], place)
        for edit people in model { people.retain(other => other != bather) }
        model[to].insert(min(place, model[to].size), bather)
      }
      :work(ticks) => for _ in 0..ticks {
        for room in 0..2 { _ = house.tick(room) }
      }
    }

    expect spots.map(spot => house.people_at(spot)) == model
  }
}

test "people who wait for the start stand evenly along the walk" {
  var house = busy_house()
  _ = house.move(:pip, :room(0), 0)
  house.spread_out()
  expect house.lines[0].walkers.map(w => w.at) == [1000, 3000, 5000, 7000]
}
