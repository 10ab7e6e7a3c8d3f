// Where someone lands when they're dragged and let go.
import random
import test_tabs { BoundingBox, BrowserTab, css, role, wait }
import ./helpers { Hand, color_in, names_in, open_night, picture, pixel_at, send, tag, tags_in }

with test_tabs

fn drop_on(tab: BrowserTab, hand: Hand, target: Str) {
  box = tab.bounding_box(target)
  hand.slide(tab, box.x + box.width / 2.0, box.y + box.height / 2.0)
  hand.let_go(tab)
}

fn scroll_page_to(tab: BrowserTab, pixels: F64) {
  tab.scroll_by(css(".controls"), 0.0, pixels + tab.bounding_box(css("html")).y)
  wait(400ms)
}

test "a tag that's dropped on the bench doesn't join the room behind it" {
  set_time_limit(120s)
  (width, height, hand) =
    each((360, 800, Hand.finger), (390, 844, :finger), (768, 1024, :finger), (900, 700, :mouse))
  tab = open_night(4, hand)
  send(tab, ["Bruno"], "Steam Room")
  tab.resize(width, height)
  scroll_page_to(tab, 0.0)
  expect names_in(tab, "Steam Room") == ["Bruno"]
  hand.hold(tab, tag("Bruno"), 16.0, 16.0)
  drop_on(tab, hand, tags_in("The bench"))
  expect names_in(tab, "The bench").has("Bruno") and tab.count(css(".room .tag")) == 0
}

test "a bather who's dropped on the clock doesn't join the room behind it" {
  set_time_limit(120s)
  tab = open_night(4, :finger)
  send(tab, ["Bruno"], "Plunge Pool")
  tab.resize(360, 800)
  scroll_page_to(tab, 450.0)
  expect tab.bounding_box(role(:timer)).overlaps(tab.bounding_box(css("#room-0")))
  (x, y) = pixel_at(tab, "Plunge Pool", 4000.0, 40.0)
  Hand.finger.hold(tab, picture("Plunge Pool"), x, y)
  expect tab.count(css(".dangling")) == 1
  drop_on(tab, :finger, role(:timer))
  expect names_in(tab, "Plunge Pool") == ["Bruno"]
}

test "a tag that's dropped on the title or the clock stays put, and the bench's heading is the bench" {
  tab = open_night(1, :mouse)
  tab.resize(1366, 768)
  for target in [css("h1"), role(:timer)] {
    Hand.mouse.hold(tab, tag("Yusuf"), 16.0, 16.0)
    drop_on(tab, :mouse, target)
    expect names_in(tab, "Plunge Pool") == ["Bruno", "Yusuf", "Nana"] and tab.is_disabled("Undo")
  }

  Hand.mouse.hold(tab, tag("Yusuf"), 16.0, 16.0)
  words = tab.bounding_box(css(".bench h2"))
  Hand.mouse.slide(tab, words.x + 20.0, words.y + 10.0)
  Hand.mouse.let_go(tab)
  expect names_in(tab, "The bench") == ["Yusuf"]
    and names_in(tab, "Plunge Pool") == ["Bruno", "Nana"]
}

// Each of the page's layouts.
const screens: List<(Int, Int, Hand)> = [
  (360, 800, :finger), (768, 1024, :mouse), (844, 390, :finger), (900, 700, :mouse),
  (1366, 768, :mouse), (1240, 450, :mouse),
]

fn is_in(box: BoundingBox, x: F64, y: F64, margin: F64 = 0.0) -> Bool {
  box.x - margin < x < box.x + box.width + margin
    and box.y - margin < y < box.y + box.height + margin
}

// The room or "The bench" that shows at this point of the window, going by how the page is layered.
fn seen_at(tab: BrowserTab, x: F64, y: F64) -> Text? {
  plan = tab.bounding_box(css(".floor-plan"))
  if y < plan.y or is_in(tab.bounding_box(css(".controls")), x, y) { return none }
  if is_in(plan, x, y) and is_in(tab.bounding_box(css(".bench")), x, y) { return "The bench" }
  room = try tab.bounding_boxes(css(".room")).find_where(box => is_in(box, x, y))
  tab.texts(css(".room h2"))[room]
}

// Corners are rounded, so boxes can't say what shows this near an edge.
fn is_on_an_edge(tab: BrowserTab, x: F64, y: F64) -> Bool {
  tab.bounding_boxes(css(".controls, .floor-plan, .bench, .room"))
    .any(box => is_in(box, x, y, margin: 6.0) and not is_in(box, x, y, margin: -6.0))
}

fn place_of(tab: BrowserTab, name: Str) -> Text {
  tab.attribute(css("section:has([aria-label='Move {name}'])"), "aria-label")
    else panic("every section has a label")
}

// Brings someone's room out from behind the clock and the bench, if it's the page that scrolls.
fn show_room_of(tab: BrowserTab, name: Str, top: F64) {
  tab.focus("Move {name}")
  room = css(".room:has([aria-label='Move {name}'])")
  if tab.count(room) == 1 and tab.bounding_box(css(".controls")).x == 0.0 {
    tab.scroll_by(css(".controls"), 0.0, tab.bounding_box(room).y - top)
  }

  wait(400ms)
}

type Grip = body | face | handle

// Bruno is never in a line with anyone else, so he stands in the middle of the walk.
fn hold_bruno(tab: BrowserTab, hand: Hand, grip: Grip) {
  place = place_of(tab, "Bruno")
  if grip == :body and place != "The bench" {
    (x, y) = pixel_at(tab, place, 4000.0, 40.0)
    hand.hold(tab, picture(place), x, y)
  } else {
    hand.hold(tab, if grip == :handle { "Move Bruno" } else { tag("Bruno") }, 12.0, 16.0)
  }
}

// Whether the marker's arrow hangs over this point of a room's walk.
fn is_marked(tab: BrowserTab, room: Str, millimeters: F64) -> Bool {
  color_in(tab, room, millimeters, 115.0) == "#0b2229"
}

// Where the page marks that Bruno would land.
fn marked(tab: BrowserTab) -> List<Text> {
  rooms = tab.texts(css(".room h2")).filter(room => is_marked(tab, room, 4000.0))
  rooms + tab.texts(css(".aimed-at h2"))
}

fn somewhere(edit rng: random.Rng, from: F64, size: F64, limit: Int) -> F64 {
  (from + size * rng.float()).clamp(1.0, F64(limit) - 1.0).round()
}

test "wherever someone is let go, they go to what shows there, or else stay where they were" {
  set_time_limit(240s)
  (width, height, hand) = screens[each(0..screens.size)]
  tab = open_night(4, hand)
  tab.resize(width, height)
  var rng = random.new(width), seen = Set<Text>()
  for turn in 0..15 {
    before = place_of(tab, "Bruno")
    show_room_of(tab, "Bruno", top: 60.0 + F64(rng.below(130)))
    hold_bruno(tab, hand, Grip.all[turn % 3])
    hand.slide(tab, F64(width) / 2.0, F64(height) / 2.0)
    part = tab.bounding_box(css([".rooms", ".controls", ".bench", ".rooms", "html"][turn % 5]))
    x = somewhere(edit rng, part.x, part.width, width)
    y = somewhere(edit rng, max(part.y, 0.0), min(part.height, F64(height)), height)
    hand.slide(tab, x, y)
    if is_on_an_edge(tab, x, y) {
      hand.let_go(tab)
      continue
    }

    wanted = seen_at(tab, x, y)
    expect marked(tab) == [wanted].filter_map(it => it)
    hand.let_go(tab)
    expect place_of(tab, "Bruno") == (wanted else before)
    _ = seen.add(wanted else "nowhere")
  }

  expect seen.has("The bench") and seen.has("nowhere") and seen.size >= 3
}

test "a tag that's carried to the foot of a phone scrolls the last room into reach" {
  set_time_limit(120s)
  (width, height) = each((360, 800), (844, 390))
  tab = open_night(5, :finger)
  tab.resize(width, height)
  Hand.finger.hold(tab, tag("Otto"), 16.0, 16.0)
  Hand.finger.slide(tab, 200.0, F64(height) - 5.0)
  wait(4s)
  drop_on(tab, :finger, picture("Moon Bath"))
  expect names_in(tab, "Moon Bath") == ["Otto"]
}

// Carries a tag to this far along the Plunge Pool's picture.
fn carry_to_picture(tab: BrowserTab, hand: Hand, name: Str, millimeters: F64, up: F64 = 40.0) {
  hand.hold(tab, tag(name), 16.0, 16.0)
  box = tab.bounding_box(picture("Plunge Pool"))
  (x, y) = pixel_at(tab, "Plunge Pool", millimeters, up)
  hand.slide(tab, box.x + x, box.y + y)
}

test "eight tags that are dropped at the drain line up in that order, and one can go between" {
  set_time_limit(120s)
  (daras_point, wanted) = each(
    (8000.0, "Pip Nana Otto Mabel Inès Kenji Greta Dara"),
    (2300.0, "Pip Nana Dara Otto Mabel Inès Kenji Greta"),
  )

  tab = open_night(5, :mouse)
  tab.resize(1366, 768)
  for name in names_in(tab, "The bench") {
    carry_to_picture(tab, :mouse, name, if name == "Dara" { daras_point } else { 8000.0 })
    Hand.mouse.let_go(tab)
  }

  expect names_in(tab, "Plunge Pool").join(" ") == wanted
}

test "on a phone, tags that are dropped at the drain go to the end of the line" {
  set_time_limit(120s)
  tab = open_night(2, :finger)
  tab.resize(360, 800)
  for name in ["Otto", "Yusuf", "Bruno"] {
    carry_to_picture(tab, :finger, name, 8000.0)
    Hand.finger.let_go(tab)
  }

  expect names_in(tab, "Plunge Pool") == ["Greta", "Pip", "Otto", "Yusuf", "Bruno"]
}

// Before the start, a line stands evenly along the walk.
fn spot_of(place: Int, count: Int) -> F64 { 8000.0 * (F64(place) + 0.5) / F64(count) }

test "a tag on a picture is marked and lands after just those who stand nearer the flood" {
  set_time_limit(240s)
  (width, height) = each((360, 1200), (844, 390), (1366, 768))
  tab = open_night(5, :mouse)
  tab.resize(width, height)
  var rng = random.new(width), line = List<Text>()

  // The line grows to eight, and then people are moved within it.
  newcomers = names_in(tab, "The bench")
  for name in newcomers + newcomers[..4] {
    // Each point is well clear of the people on either side of it.
    gap = rng.below(line.size + 1)
    at = if line.is_empty() { 4000.0 } else { 8000.0 * F64(gap) / F64(line.size) }
    stands = List.filled_by(line.size, place => (line[place], spot_of(place, line.size)))
    behind = stands.filter(((other, spot)) => other != name and spot < at)
    ahead = stands.filter(((other, spot)) => other != name and spot > at)
    wanted = behind.map(it => it.0) + [name] + ahead.map(it => it.0)
    marker = if wanted == line {
      spot_of(behind.size, line.size)
    } else {
      ((behind.last()?.1 else 0.0) + (ahead.first()?.1 else 8000.0)) / 2.0
    }

    carry_to_picture(tab, :mouse, name, at, up: F64(rng.below(170)) - 45.0)
    expect is_marked(tab, "Plunge Pool", marker)
    Hand.mouse.let_go(tab)
    line = names_in(tab, "Plunge Pool")
    expect line == wanted
  }
}

test "under the picture, a tag goes to the gap that's marked among the tags, which stay still" {
  set_time_limit(120s)
  (name, across, gap, wanted) = each(
    ("Nana", -20.0, "before Nana", "Pip Kenji Nana Otto Mabel Inès"),
    ("Inès", -20.0, "before Inès", "Pip Nana Otto Mabel Kenji Inès"),
    ("Inès", 50.0, "after Inès", "Pip Nana Otto Mabel Inès Kenji"),
  )

  tab = open_night(5, :mouse)
  send(tab, ["Pip", "Nana", "Otto", "Mabel", "Inès"], "Plunge Pool")
  tab.resize(360, 1200)
  wait(400ms)
  boxes = tab.bounding_boxes(css(".sortable-row"))
  expect boxes[4].y > boxes[0].y
  box = tab.bounding_box(tag(name))
  Hand.mouse.hold(tab, tag("Kenji"), 16.0, 16.0)
  Hand.mouse.slide(tab, box.x + across, box.y + 16.0)
  side = tab.attribute(css("[data-gap]"), "data-gap") else ""
  expect "{side} {tab.texts(css("[data-gap] .name")).join(" ")}" == gap
  expect tab.bounding_boxes(css(".sortable-row")) == boxes
  Hand.mouse.let_go(tab)
  expect names_in(tab, "Plunge Pool").join(" ") == wanted and tab.count(css("[data-gap]")) == 0
}
