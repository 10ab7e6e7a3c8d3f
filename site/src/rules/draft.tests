import ./design { burst, full_house, twin_taps }
import ./nights { Classic }

fn changed(change: fn(edit Draft)) -> Draft {
  var draft = Draft.of(:own(twin_taps()))
  change(edit draft)
  draft
}

// The fields that are marked after one change to Twin Taps.
fn marked(change: fn(edit Draft)) -> List<Field> {
  draft = changed(change)
  expect (draft.finish() is none) == not draft.problems().is_empty()
  draft.problems().map(problem => problem.field)
}

test "a night that's opened and saved is the same night" {
  night = each(twin_taps(), full_house(500), full_house(12_000))
  expect Draft.of(:own(night)).finish() == night
}

test "a copy of one of the five has its rooms, pipes and crew, and nobody lined up" {
  classic = each(Classic.first_drip, :room_after_room, :three_pipes, :great_thaw)
  night = Night.own(Draft.of(:classic(classic)).finish() else panic("refused"))
  expect night.title() == classic.title and night.seconds() == classic.seconds
  expect night.rooms() == classic.rooms().map(plan => RoomPlan { ..plan, first_line: [] })
  expect night.volunteers() == classic.volunteers().sorted_by(it => it.bather.strength)
}

test "a copy of Night 3 has its 2.75 L/s rounded to 2.8, and nothing else changed" {
  night = Night.own(Draft.of(:classic(:wet_floor)).finish() else panic("refused"))
  var rooms = Classic.wet_floor.rooms()
  expect rooms[1].bursts[0].flow == 2750
  rooms[1].bursts[0].flow = 2800
  expect night.rooms() == rooms
}

test "of all the five nights' rates, only Night 3's 2.75 is said to be rounded" {
  bursts = Classic.all.flat_map(night => Draft.of(:classic(night)).rooms.flat_map(it => it.bursts))
  expect bursts.filter_map(it => it.rounded_from()) == [2750]
}

test "the order of bursts and drips, and the spelling of a number, make no other night" {
  draft = changed(it => {
    it.name = "\u{a0} Twin Taps "
    it.closing = " 060"
    it.rooms[0] = RoomDraft {
      room: :moon,
      bursts: [
        BurstDraft { from: "30", until: "60", rate: "4" },
        BurstDraft { from: "0", until: "20", rate: "3,0" },
      ],
      second_drip: 8,
    }

    it.regulars[1].arrives = "Nana isn't coming"
  })

  expect draft.finish() == twin_taps()
}

test "each broken limit is marked at its field" {
  for name in ["", "   ", "x".repeat(31)] { expect marked(it => it.name = name) == [:name] }
  for closing in ["", "29", "181", "60.5", "99999999999999999999"] {
    expect marked(it => it.closing = closing) == [:closing]
  }

  for rate in ["", "0.4", "12.1", "3.25", "fast", "-3", "1,000", "1e17"] {
    expect marked(it => it.rooms[0].bursts[0].rate = rate) == [:rate(:moon, 0)]
  }

  expect marked(it => it.closing = "59") == [:end(:moon, 1), :closing]
  expect marked(it => it.rooms[0].bursts[1].from = "24") == [:start(:moon, 1)]
  expect marked(it => it.rooms[0].bursts[0].from = "-1") == [:start(:moon, 0)]
  expect marked(it => it.rooms[0].bursts[0].until = "4") == [:end(:moon, 0)]
  expect marked(it => it.rooms[0].bursts.clear()) == [:bursts(:moon)]
  expect marked(it => it.rooms[0].second_drip = 8) == [:drips(:moon)]
  expect marked(it => it.rooms.clear()) == [:rooms]
  expect marked(it => it.regulars[9].arrives = "60") == [:arrival(:bruno), :closing]
  expect marked(it => for i in [0, 3, 8] { it.regulars[i].arrives = "1" }) == [:regulars]
  expect marked(it => for edit regular in it.regulars { regular.comes = false }) == [:regulars]
}

// Times are drawn in fives and nudged by a second, so that they often fall just at a limit.
type Fives = Int where 0 <= it <= 12
type Nudge = Int where -1 <= it <= 1
type Short = Int where 1 <= it <= 3
data DrawnBurst { start: Fives, start_nudge: Nudge, length: Short, end_nudge: Nudge }

test "Save takes just what a night's limits allow, and changes no number" (
  drawn: List<DrawnBurst>,
  closing_nudge: Nudge,
  arrival: Fives,
) {
  (closing, arrives) = (60 + closing_nudge, arrival * 5)
  spans = drawn[..min(drawn.size, 4)].map(
    it => (it.start * 5 + it.start_nudge, (it.start + it.length) * 5 + it.end_nudge)
  )
  draft = changed(it => {
    it.closing = "{closing}"
    it.regulars[9].arrives = "{arrives}"
    it.rooms[0].bursts =
      spans.map(((from, until)) => BurstDraft { from: "{from}", until: "{until}", rate: "2.3" })
  })

  var is_allowed = 1 <= spans.size <= 3 and arrives < closing
  for i, (from, until) in spans {
    if from < 0 or until > closing or until - from < 5 { is_allowed = false }
    if spans[..i].any(other => other.1 + 5 > from and until + 5 > other.0) { is_allowed = false }
  }

  expect draft.problems().is_empty() == is_allowed and (draft.finish() is not none) == is_allowed
  night = draft.finish() else return
  expect night.course.seconds == closing and night.course.volunteers[3].arrives == arrives
  expect night.course.rooms[0].bursts
    == spans.sorted().map(((from, until)) => burst(from, until, 2300))
}
