import ./bathers { Bather }

pub fn burst(from: Int, until: Int, flow: Int) -> Burst { Burst { from, until, flow } }

pub fn twin_taps() -> Design {
  moon = Plumbing { room: :moon, bursts: [burst(0, 20, 3000), burst(30, 60, 4000)], drips: [8] }
  volunteers = [
    Volunteer { bather: :pip },
    Volunteer { bather: :mabel },
    Volunteer { bather: :dara },
    Volunteer { bather: :bruno, arrives: 25 },
  ]

  Design { name: "Twin Taps", course: Course { seconds: 60, rooms: [moon], volunteers } }
}

// It has as much of everything as the limits allow.
pub fn full_house(flow: Int) -> Design {
  bursts: List<Burst> = [burst(0, 55, flow), burst(60, 115, flow), burst(120, 180, flow)]
  rooms =
    [Room.moon, :sauna, :steam, :plunge].map(room => Plumbing { room, bursts, drips: [1, 16] })
  volunteers = Bather.all.map(bather => Volunteer { bather })
  Design { name: "Full House", course: Course { seconds: 180, rooms, volunteers } }
}

// One room, with no drips, whose pipe is burst from the start. Everyone is there from the start
// too.
pub fn one_pipe(crew: [Bather], flow: Int, until: Int, closing: Closing) -> Design {
  rooms = [Plumbing { room: :plunge, bursts: [burst(0, until, flow)] }]
  volunteers = crew.sorted_by(bather => bather.strength).map(bather => Volunteer { bather })
  Design { name: "One Pipe", course: Course { seconds: closing, rooms, volunteers } }
}

// Links and browsers hold this text, so it has to go on being read.
pub const twin_taps_json = `{"name":"Twin Taps","course":{"seconds":60,"rooms":[{"room":"moon","bursts":[{"from":0,"until":20,"flow":3000},{"from":30,"until":60,"flow":4000}],"drips":[8]}],"volunteers":[{"bather":"pip","arrives":0},{"bather":"mabel","arrives":0},{"bather":"dara","arrives":0},{"bather":"bruno","arrives":25}]}}`

// Twin Taps, with just one limit broken in each.
pub fn broken_nights() -> List<Text> {
  moon = `{"room":"moon","bursts":[{"from":0,"until":20,"flow":3000},{"from":30,"until":60,"flow":4000}],"drips":[8]}`
  changes = [
    ("Twin Taps", ""),
    ("Twin Taps", "  "),
    ("Twin Taps", " Twin"),
    ("Twin Taps", "1234567890123456789012345678901"),
    (`"seconds":60`, `"seconds":181`),
    (`"seconds":60`, `"seconds":59`),
    (`"seconds":60`, `"seconds":60.5`),
    (moon, ""),
    (`"rooms":[`, `"rooms":[{"room":"moon","bursts":[{"from":0,"until":5,"flow":500}]},`),
    (`"moon"`, `"attic"`),
    (moon, `{"room":"moon","bursts":[]}`),
    (
      `"until":20,`,
      `"until":5,"flow":500},{"from":10,"until":15,"flow":500},{"from":20,"until":25,`,
    ),
    (`"from":30`, `"from":24`),
    (`"until":20`, `"until":4`),
    (`"from":0`, `"from":-1`),
    (`"from":0`, `"from":-9223372036854775808`),
    (`"until":20`, `"until":-9223372036854775808`),
    ("3000", "400"),
    ("3000", "12100"),
    ("3000", "3250"),
    ("[8]", "[0]"),
    ("[8]", "[17]"),
    ("[8]", "[8,8]"),
    ("[8]", "[1,2,3]"),
    ("mabel", "pip"),
    ("bruno", "pip"),
    (":25", ":60"),
    (":25", ":-1"),
    (`"arrives":0`, `"arrives":1`),
  ]

  changes.map(((was, now)) => twin_taps_json.replace(was, now))
}

test "a night is read as it was written" {
  expect json.encode(twin_taps()) == twin_taps_json
  expect json.decode<Design>(twin_taps_json) == twin_taps()
  expect json.decode<Design>(json.encode(full_house(12_000))) == full_house(12_000)
}

test "a night that breaks any one limit can't be read" {
  expect broken_nights().filter(text => json.try_decode<Design>(text) is not none) == []
}

test "a night that only just keeps a limit can be read" {
  (was, now) = each(
    ("Twin Taps", "x"),
    ("Twin Taps", "èèèèèèèèèè🛁🛁🛁🛁🛁🛁🛁🛁🛁🛁1234567890"),
    (`"seconds":60`, `"seconds":180`),
    (`"from":30`, `"from":25`),
    (`"until":20`, `"until":5`),
    ("3000", "500"),
    ("3000", "12000"),
    ("[8]", "[]"),
    ("[8]", "[1,16]"),
    (":25", ":59"),
  )

  expect json.decode<Design>(twin_taps_json.replace(was, now)) != twin_taps()
}
