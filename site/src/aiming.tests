import ./paint/shapes { point }
import ./rules/walker { Bucket }

// In a picture 1008 wide, the walk starts at 132 and every unit is 10 mm. The ground is at 136.
const wide = Stage.fit(1008.0, 190.0)

fn standing(bather: Bather, at: Int) -> Walker {
  Walker { bather, at, bucket: Bucket { number: 0 } }
}

test "a press picks the nearest bather, unless it's well clear of them" {
  walkers = [standing(:pip, 1000), standing(:bruno, 1600)]
  expect bather_at(wide, walkers, point(261.0, 100.0)) == some(:pip)
  expect bather_at(wide, walkers, point(263.0, 100.0)) == some(:bruno)
  expect bather_at(wide, walkers, point(340.0, 100.0)) is none
  expect bather_at(wide, walkers, point(232.0, 40.0)) is none
  expect bather_at(wide, [], point(232.0, 100.0)) is none
}

test "the one who's held doesn't count as being in the way" {
  walkers = [standing(:pip, 1000), standing(:otto, 3000), standing(:bruno, 5000)]
  expect [100.0, 300.0, 500.0, 900.0].map(x => place_at(wide, walkers, :pip, x)) == [0, 0, 1, 2]
  expect [100.0, 300.0, 500.0, 900.0].map(x => place_at(wide, walkers, :dara, x)) == [0, 1, 2, 3]
}

test "among tags that wrap, a point is in the nearest row, after each tag whose middle it's past" {
  tags = [
    (Bather.pip, 0.0, 0.0),
    (:nana, 70.0, 0.0),
    (:otto, 140.0, 0.0),
    (:mabel, 70.0, 44.0),
  ].map(((bather, x, y)) => (bather, Rect { x, y, width: 60.0, height: 40.0 }))
  aims = [(29.0, 20.0), (31.0, -50.0), (300.0, 41.0), (0.0, 43.0), (101.0, 200.0)]
  expect aims.map(((x, y)) => place_among(tags, :dara, point(x, y))) == [0, 1, 3, 3, 4]
  expect aims.map(((x, y)) => place_among(tags, :nana, point(x, y))) == [0, 1, 2, 2, 3]
  expect place_among([], :pip, point(0.0, 0.0)) == 0
}
