// Where someone lands when they're dragged and let go, by any hand and on any screen. What holding
// them stops is in holding.tests, and moves by taps and keys are in lineup.tests.
import random
import test_tabs { BoundingBox, BrowserTab, css, role, wait }
import ./helpers {
  Hand, Way, carry_along, carry_to, choose_night, color_in, drag_tag, names_in, nana, open_game,
  open_night, pick_up, picture, pixel_at, place_of, press_on, release, send, slide_to, tag, tags_in,
  tap_across,
}

with test_tabs

test "dragging tags reorders the line, and the bathers in the picture" {
  tab = open_game()
  drag_tag(tab, "Nana", "Plunge Pool", to_front: true)
  expect names_in(tab, "Plunge Pool") == ["Nana", "Bruno", "Yusuf"]
  expect color_in(tab, "Plunge Pool", 1386.0, 26.0) == nana
  drag_tag(tab, "Bruno", "Plunge Pool")
  expect names_in(tab, "Plunge Pool") == ["Nana", "Yusuf", "Bruno"]
}

test "a bather lands in the gap that was marked for them" {
  tab = open_game()
  pick_up(tab, "Nana", :body(6667.0))
  carry_along(tab, "Plunge Pool", 2000.0)

  // The mark is halfway between Bruno, at 1333, and Yusuf, at 4000.
  expect color_in(tab, "Plunge Pool", 2666.0, 0.0) == nana and tab.count(css(".dangling")) == 1
  tab.pointer_up()
  expect names_in(tab, "Plunge Pool") == ["Bruno", "Nana", "Yusuf"]
  expect tab.count(css(".dangling")) == 0
}

test "a bather can be carried to another room, and to the bench" {
  tab = open_game()
  choose_night(tab, 2)
  pick_up(tab, "Greta", :body(2000.0))
  carry_along(tab, "Steam Room", 4000.0)
  tab.pointer_up()
  expect names_in(tab, "Plunge Pool") == ["Pip"] and names_in(tab, "Steam Room") == ["Greta"]

  pick_up(tab, "Pip", :body(4000.0))
  expect tab.count(css(".aimed-at")) == 0
  tab.point_at(tags_in("The bench"), 10.0, 10.0)
  expect tab.count(css(".aimed-at")) == 1
  tab.pointer_up()
  expect tab.count(css(".aimed-at")) == 0
  expect names_in(tab, "The bench") == ["Pip", "Otto", "Yusuf", "Bruno"]
}

test "a tag that's dropped on a room's picture joins that room, where it was dropped" {
  tab = open_game()
  choose_night(tab, 2)
  for (name, room, at) in [
    ("Otto", "Steam Room", 4000.0), ("Bruno", "Steam Room", 7000.0),
    ("Yusuf", "Plunge Pool", 4000.0),
  ] {
    pick_up(tab, name, :tag)
    carry_along(tab, room, at, up: 150.0)
    release(tab)
  }

  expect names_in(tab, "Steam Room") == ["Otto", "Bruno"]
  expect names_in(tab, "Plunge Pool") == ["Greta", "Yusuf", "Pip"]
}

test "a drag that misses everyone, ends nowhere or is called off changes nothing" {
  tab = open_game()
  (x, y) = pixel_at(tab, "Plunge Pool", 2700.0, 40.0)
  press_on(tab, picture("Plunge Pool"), x, y)
  carry_along(tab, "Plunge Pool", 7900.0)
  tab.pointer_up()

  pick_up(tab, "Bruno", :body(1333.0))
  carry_along(tab, "Plunge Pool", 7900.0)
  tab.point_at(css("h1"), 5.0, 5.0)
  tab.pointer_up()

  pick_up(tab, "Bruno", :body(1333.0))
  carry_along(tab, "Plunge Pool", 7900.0)
  tab.press("escape")
  tab.pointer_up()
  expect names_in(tab, "Plunge Pool") == ["Bruno", "Yusuf", "Nana"]
  expect tab.count(css(".dangling")) == 0
}

test "on a phone, a finger fetches someone from the bench by their handle" {
  tab = open_night(5)
  tab.resize(360, 740)
  pick_up(tab, "Dara", :handle, hand: :finger)
  carry_to(tab, picture("Plunge Pool"), 170.0, 50.0, hand: :finger)
  release(tab, hand: :finger)
  expect names_in(tab, "Plunge Pool") == ["Dara"]
}

test "on a phone, a tag can be dropped on the bench even though that covers a room" {
  tab = open_game()
  tab.resize(390, 800)
  choose_night(tab, 2)
  drag_tag(tab, "Greta", "The bench")
  expect names_in(tab, "The bench") == ["Otto", "Yusuf", "Greta", "Bruno"]
}

fn drop_on(tab: BrowserTab, hand: Hand, target: Str) {
  box = tab.bounding_box(target)
  slide_to(tab, box.x + box.width / 2.0, box.y + box.height / 2.0, hand: hand)
  release(tab, hand: hand)
}

fn scroll_page_to(tab: BrowserTab, pixels: F64) {
  tab.scroll_by(css(".controls"), 0.0, pixels + tab.bounding_box(css("html")).y)
  wait(400ms)
}

test "a tag that's dropped on the bench doesn't join the room behind it" {
  set_time_limit(120s)
  (width, height, hand) =
    each((360, 800, Hand.finger), (390, 844, :finger), (768, 1024, :finger), (900, 700, :mouse))
  tab = open_night(4, hand: hand)
  send(tab, ["Bruno"], "Steam Room")
  tab.resize(width, height)
  scroll_page_to(tab, 0.0)
  expect names_in(tab, "Steam Room") == ["Bruno"]
  pick_up(tab, "Bruno", :tag, hand: hand)
  drop_on(tab, hand, tags_in("The bench"))
  expect names_in(tab, "The bench").has("Bruno") and tab.count(css(".room .tag")) == 0
}

test "a bather who's dropped on the clock doesn't join the room behind it" {
  set_time_limit(120s)
  tab = open_night(4, hand: :finger)
  send(tab, ["Bruno"], "Plunge Pool")
  tab.resize(360, 800)
  scroll_page_to(tab, 450.0)
  expect tab.bounding_box(role(:timer)).overlaps(tab.bounding_box(css("#room-0")))
  pick_up(tab, "Bruno", :body(4000.0), hand: :finger)
  expect tab.count(css(".dangling")) == 1
  drop_on(tab, :finger, role(:timer))
  expect names_in(tab, "Plunge Pool") == ["Bruno"]
}

test "a bather who's dropped on a sideways phone's tabs doesn't land in the room behind them" {
  tab = open_night(2)
  tab.resize(844, 390)
  tap_across(tab, "Bruno", "Steam Room")
  pick_up(tab, "Bruno", :body(4000.0))
  tab.point_at(css("[role=tablist]"), 20.0, 20.0)
  expect tab.count(css(".dangling")) == 1
  tab.pointer_up()
  expect names_in(tab, "Steam Room") == ["Bruno"]
}

test "a tag that's dropped on the title or the clock stays put, and the bench's heading is the bench" {
  tab = open_night(1)
  tab.resize(1366, 768)
  for target in [css("h1"), role(:timer)] {
    pick_up(tab, "Yusuf", :tag)
    drop_on(tab, :mouse, target)
    expect names_in(tab, "Plunge Pool") == ["Bruno", "Yusuf", "Nana"] and tab.is_disabled("Undo")
  }

  pick_up(tab, "Yusuf", :tag)
  words = tab.bounding_box(css(".bench h2"))
  slide_to(tab, words.x + 20.0, words.y + 10.0)
  release(tab)
  expect names_in(tab, "The bench") == ["Yusuf"]
    and names_in(tab, "Plunge Pool") == ["Bruno", "Nana"]
}

test "after a move by the keys, a handle drags whoever is on its tag now" {
  tab = open_game()
  pick_up(tab, "Bruno", :keys)
  for key in ["right", "space"] { tab.press(key) }
  wait(400ms)
  expect names_in(tab, "Plunge Pool") == ["Yusuf", "Bruno", "Nana"]

  press_on(tab, css(".room .sortable-row:first-of-type .sortable-handle"), 12.0, 16.0)
  carry_to(tab, css(".bench h2"), 20.0, 10.0)
  release(tab)
  expect names_in(tab, "The bench") == ["Yusuf"] and tab.count(css(".is-offered")) == 0
  expect names_in(tab, "Plunge Pool") == ["Bruno", "Nana"]
  tab.press("u")
  expect names_in(tab, "Plunge Pool") == ["Yusuf", "Bruno", "Nana"]
}

// Each of the page's layouts.
const screens: List<(Int, Int, Hand)> = [
  (360, 800, :finger), (768, 1024, :mouse), (844, 390, :finger), (900, 700, :mouse),
  (1366, 768, :mouse), (1240, 450, :mouse),
]

fn is_in(box: BoundingBox, x: F64, y: F64, margin: F64 = 0.0) -> Bool {
  box.x - margin < x < box.x + box.width + margin
    and box.y - margin < y < box.y + box.height + margin
}

// The room or "The bench" that shows at this point of the window, going by how the page is layered.
fn seen_at(tab: BrowserTab, x: F64, y: F64) -> Text? {
  plan = tab.bounding_box(css(".floor-plan"))
  if y < plan.y or is_in(tab.bounding_box(css(".controls")), x, y) { return none }
  if is_in(plan, x, y) and is_in(tab.bounding_box(css(".bench")), x, y) { return "The bench" }
  room = try tab.bounding_boxes(css(".room")).find_where(box => is_in(box, x, y))
  tab.texts(css(".room h2"))[room]
}

// Corners are rounded, so boxes can't say what shows this near an edge.
fn is_on_an_edge(tab: BrowserTab, x: F64, y: F64) -> Bool {
  tab.bounding_boxes(css(".controls, .floor-plan, .bench, .room"))
    .any(box => is_in(box, x, y, margin: 6.0) and not is_in(box, x, y, margin: -6.0))
}

// Brings someone's room out from behind the clock and the bench, if it's the page that scrolls.
fn show_room_of(tab: BrowserTab, name: Str, top: F64) {
  tab.focus("Move {name}")
  room = css(".room:has([aria-label='Move {name}'])")
  if tab.count(room) == 1 and tab.bounding_box(css(".controls")).x == 0.0 {
    tab.scroll_by(css(".controls"), 0.0, tab.bounding_box(room).y - top)
  }

  wait(400ms)
}

// Whether the marker's arrow hangs over this point of a room's walk.
fn is_marked(tab: BrowserTab, room: Str, millimeters: F64) -> Bool {
  color_in(tab, room, millimeters, 115.0) == "#0b2229"
}

// Where the page marks that Bruno would land.
fn marked(tab: BrowserTab) -> List<Text> {
  rooms = tab.texts(css(".room h2")).filter(room => is_marked(tab, room, 4000.0))
  rooms + tab.texts(css(".aimed-at h2"))
}

fn somewhere(edit rng: random.Rng, from: F64, size: F64, limit: Int) -> F64 {
  (from + size * rng.float()).clamp(1.0, F64(limit) - 1.0).round()
}

test "wherever someone is let go, they go to what shows there, or else stay where they were" {
  set_time_limit(240s)
  (width, height, hand) = screens[each(0..screens.size)]
  tab = open_night(4, hand: hand)
  tab.resize(width, height)
  var rng = random.new(width), seen = Set<Text>()
  for turn in 0..15 {
    before = place_of(tab, "Bruno")
    show_room_of(tab, "Bruno", top: 60.0 + F64(rng.below(130)))

    // He's never in a line with anyone else, so he stands in the middle of the walk.
    ways: List<Way> = [if before == "The bench" { :tag } else { :body(4000.0) }, :tag, :handle]
    pick_up(tab, "Bruno", ways[turn % 3], hand: hand)
    if ways[turn % 3] is :handle { wait(400ms) }
    slide_to(tab, F64(width) / 2.0, F64(height) / 2.0, hand: hand)
    part = tab.bounding_box(css([".rooms", ".controls", ".bench", ".rooms", "html"][turn % 5]))
    x = somewhere(edit rng, part.x, part.width, width)
    y = somewhere(edit rng, max(part.y, 0.0), min(part.height, F64(height)), height)
    slide_to(tab, x, y, hand: hand)
    if is_on_an_edge(tab, x, y) {
      release(tab, hand: hand)
      continue
    }

    wanted = seen_at(tab, x, y)
    expect marked(tab) == [wanted].filter_map(it => it)
    release(tab, hand: hand)
    expect place_of(tab, "Bruno") == (wanted else before)
    _ = seen.add(wanted else "nowhere")
  }

  expect seen.has("The bench") and seen.has("nowhere") and seen.size >= 3
}

test "a tag that's carried to the foot of a phone scrolls the last room into reach" {
  set_time_limit(120s)
  (width, height) = each((360, 800), (844, 390))
  tab = open_night(5, hand: :finger)
  tab.resize(width, height)
  pick_up(tab, "Otto", :tag, hand: :finger)
  slide_to(tab, 200.0, F64(height) - 5.0, hand: :finger)
  wait(4s)
  drop_on(tab, :finger, picture("Moon Bath"))
  expect names_in(tab, "Moon Bath") == ["Otto"]
}

test "eight tags that are dropped at the drain line up in that order, and one can go between" {
  set_time_limit(120s)
  (daras_point, wanted) = each(
    (8000.0, "Pip Nana Otto Mabel Inès Kenji Greta Dara"),
    (2300.0, "Pip Nana Dara Otto Mabel Inès Kenji Greta"),
  )

  tab = open_night(5)
  tab.resize(1366, 768)
  for name in names_in(tab, "The bench") {
    pick_up(tab, name, :tag)
    carry_along(tab, "Plunge Pool", if name == "Dara" { daras_point } else { 8000.0 })
    release(tab)
  }

  expect names_in(tab, "Plunge Pool").join(" ") == wanted
}

test "on a phone, tags that are dropped at the drain go to the end of the line" {
  set_time_limit(120s)
  tab = open_night(2, hand: :finger)
  tab.resize(360, 800)
  for name in ["Otto", "Yusuf", "Bruno"] {
    pick_up(tab, name, :tag, hand: :finger)
    carry_along(tab, "Plunge Pool", 8000.0, hand: :finger)
    release(tab, hand: :finger)
  }

  expect names_in(tab, "Plunge Pool") == ["Greta", "Pip", "Otto", "Yusuf", "Bruno"]
}

// Before the start, a line stands evenly along the walk.
fn spot_of(place: Int, count: Int) -> F64 { 8000.0 * (F64(place) + 0.5) / F64(count) }

test "a tag on a picture is marked and lands after just those who stand nearer the flood" {
  set_time_limit(240s)
  (width, height) = each((360, 1200), (844, 390), (1366, 768))
  tab = open_night(5)
  tab.resize(width, height)
  var rng = random.new(width), line = List<Text>()

  // The line grows to eight, and then people are moved within it.
  newcomers = names_in(tab, "The bench")
  for name in newcomers + newcomers[..4] {
    // Each point is well clear of the people on either side of it.
    gap = rng.below(line.size + 1)
    at = if line.is_empty() { 4000.0 } else { 8000.0 * F64(gap) / F64(line.size) }
    stands = List.filled_by(line.size, place => (line[place], spot_of(place, line.size)))
    behind = stands.filter(((other, spot)) => other != name and spot < at)
    ahead = stands.filter(((other, spot)) => other != name and spot > at)
    wanted = behind.map(it => it.0) + [name] + ahead.map(it => it.0)
    marker = if wanted == line {
      spot_of(behind.size, line.size)
    } else {
      ((behind.last()?.1 else 0.0) + (ahead.first()?.1 else 8000.0)) / 2.0
    }

    pick_up(tab, name, :tag)
    carry_along(tab, "Plunge Pool", at, up: F64(rng.below(170)) - 45.0)
    expect is_marked(tab, "Plunge Pool", marker)
    release(tab)
    line = names_in(tab, "Plunge Pool")
    expect line == wanted
  }
}

test "under the picture, a tag goes to the gap that's marked among the tags, which stay still" {
  set_time_limit(120s)
  (name, across, gap, wanted) = each(
    ("Nana", -20.0, "before Nana", "Pip Kenji Nana Otto Mabel Inès"),
    ("Inès", -20.0, "before Inès", "Pip Nana Otto Mabel Kenji Inès"),
    ("Inès", 50.0, "after Inès", "Pip Nana Otto Mabel Inès Kenji"),
  )

  tab = open_night(5)
  send(tab, ["Pip", "Nana", "Otto", "Mabel", "Inès"], "Plunge Pool")
  tab.resize(360, 1200)
  wait(400ms)
  boxes = tab.bounding_boxes(css(".sortable-row"))
  expect boxes[4].y > boxes[0].y
  box = tab.bounding_box(tag(name))
  pick_up(tab, "Kenji", :tag)
  slide_to(tab, box.x + across, box.y + 16.0)
  side = tab.attribute(css("[data-gap]"), "data-gap") else ""
  expect "{side} {tab.texts(css("[data-gap] .name")).join(" ")}" == gap
  expect tab.bounding_boxes(css(".sortable-row")) == boxes
  release(tab)
  expect names_in(tab, "Plunge Pool").join(" ") == wanted and tab.count(css("[data-gap]")) == 0
}
