import ./design { broken_nights, full_house, twin_taps, twin_taps_json }

fn bests(shelf: Shelf) -> List<(Text, Peak?)> { shelf.nights.map((id, kept) => (id, kept.best)) }

test "a best outlasts a worse result and a new name, and no other change" {
  var shelf = Shelf()
  expect shelf.overwrite("a", twin_taps()) and shelf.overwrite("b", twin_taps())
  for peak in [60_000, 52_000, 70_000] { shelf.enter("a", twin_taps().course, peak) }
  expect shelf.overwrite("a", Design { ..twin_taps(), name: "Renamed" })
  expect bests(shelf) == [("a", 52_000), ("b", none)] and shelf.find(twin_taps()) == "b"

  // The old course may still be being played in another tab.
  expect shelf.overwrite("a", full_house(1000))
  shelf.enter("a", twin_taps().course, 40_000)
  expect bests(shelf) == [("a", none), ("b", none)]
}

test "the shelf holds 20, oldest first, and a full one can still be edited" {
  var shelf = Shelf()
  for n in 1..=21 { expect shelf.overwrite("n{n}", twin_taps()) == (n <= 20) }
  expect shelf.overwrite("n2", full_house(1000))
  shelf.remove("n1")
  expect shelf.overwrite("n0", twin_taps())
  expect shelf.nights.keys() == List.filled_by(19, n => "n{n + 2}") + ["n0"]
  expect read_shelf(json.encode(shelf)) is some(again)
    and bests(again) == bests(shelf)
    and again == shelf
}

test "a stored night that breaks a limit is left out, and its neighbors stay" {
  for broken in broken_nights() {
    text = `{"nights":{"b":{"design":GOOD,"best":7},"x":{"design":BAD},"a":{"design":GOOD}}}`
    shelf = read_shelf(text.replace("GOOD", twin_taps_json).replace("BAD", broken))
    expect shelf.map(it => bests(it)) == [("b", 7), ("a", none)]
  }
}

test "keeping a night twice keeps it once, with the better of its bests" {
  var shelf = Shelf()
  expect keep_on(edit shelf, "a", twin_taps(), 60_000) == "a"
  for best in [Peak.of(52_000), Peak.of(70_000), none] {
    expect keep_on(edit shelf, "b", twin_taps(), best) == "a"
  }

  expect keep_on(edit shelf, "c", Design { ..twin_taps(), name: "Other" }, none) == "c"
  expect bests(shelf) == [("a", 52_000), ("c", none)]
}
