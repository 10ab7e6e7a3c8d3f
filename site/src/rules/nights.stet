// A night: which pipes burst when, and who's there to help. Times are in seconds.
import ./bathers { Bather }
import ./design { Design }
import ./floor { middle_of }

pub table Room | title: Str {
  plunge       | "Plunge Pool"
  steam        | "Steam Room"
  sauna        | "Cedar Sauna"
  moon         | "Moon Bath"
}

// The flow is in milliliters a second. The plumber stops it at `until`.
pub data Burst { from: Int, until: Int, flow: Int }

pub data RoomPlan {
  room: Room,
  bursts: List<Burst>,
  // Where the pipe also drips on the walkway, for as long as it's burst.
  drips: List<Int> = [],
  // Who has lined up here before the player arrives.
  first_line: List<Bather> = [],
}

pub data Volunteer { bather: Bather, arrives: Int = 0 }

pub type Night = classic(Classic) | own(Design)

pub fn Night.title(self) -> Text {
  match self {
    :classic(classic) => classic.title
    :own(design) => design.name
  }
}

pub fn Night.seconds(self) -> Int {
  match self {
    :classic(classic) => classic.seconds
    :own(design) => design.course.seconds
  }
}

pub fn Night.volunteers(self) -> List<Volunteer> {
  match self {
    :classic(classic) => classic.volunteers()
    :own(design) => design.course.volunteers
  }
}

pub fn Night.rooms(self) -> List<RoomPlan> {
  match self {
    :classic(classic) => classic.rooms()
    :own(design) => design.course.rooms.map(it => RoomPlan {
      room: it.room,
      bursts: it.bursts,
      drips: it.drips.map(tile => middle_of(tile)),
    })
  }
}

// The five nights that come with the game.
pub table Classic | title: Str        | seconds: Int {
  first_drip      | "The First Drip"  | 60
  room_after_room | "Room after Room" | 80
  wet_floor       | "Mind the Floor"  | 90
  three_pipes     | "Three Bad Pipes" | 100
  great_thaw      | "The Great Thaw"  | 120
}

pub fn Classic.number(self) -> Int { Int(self) + 1 }

pub fn Classic.next(self) -> Classic? { Classic.all.get(Int(self) + 1) }

pub fn Classic.volunteers(self) -> List<Volunteer> {
  match self {
    :first_drip => on_time([:nana, :yusuf, :bruno])
    :room_after_room => on_time([:pip, :otto, :yusuf, :greta, :bruno])
    :wet_floor => on_time([:nana, :mabel, :ines, :dara]) + [late(:otto, 20), late(:bruno, 35)]
    :three_pipes =>
      on_time([:pip, :nana, :mabel, :yusuf, :kenji, :greta, :bruno]) + [late(:ines, 40)]
    :great_thaw => on_time([:pip, :nana, :otto, :mabel, :ines, :kenji, :greta, :dara])
      + [late(:yusuf, 30), late(:bruno, 60)]
  }
}

pub fn Classic.rooms(self) -> List<RoomPlan> {
  match self {
    :first_drip => [
      RoomPlan { room: :plunge, bursts: [burst(0, 60, 3900)], first_line: [:bruno, :yusuf, :nana] },
    ]
    :room_after_room => [
      RoomPlan { room: :plunge, bursts: [burst(0, 40, 3600)], first_line: [:greta, :pip] },
      RoomPlan { room: :steam, bursts: [burst(20, 80, 3600)] },
    ]
    :wet_floor => [
      RoomPlan { room: :sauna, bursts: [burst(0, 90, 2900)], drips: [4750, 5250] },
      RoomPlan { room: :moon, bursts: [burst(15, 90, 2750)], drips: [1250, 1750] },
    ]
    :three_pipes => [
      RoomPlan { room: :steam, bursts: [burst(0, 40, 4500), burst(75, 100, 3200)] },
      RoomPlan { room: :plunge, bursts: [burst(10, 70, 3300)], drips: [3750] },
      RoomPlan { room: :sauna, bursts: [burst(45, 100, 5400)] },
    ]
    :great_thaw => [
      RoomPlan { room: :plunge, bursts: [burst(0, 45, 4500), burst(95, 120, 3600)] },
      RoomPlan { room: :steam, bursts: [burst(10, 85, 2900)], drips: [2250, 2750] },
      RoomPlan { room: :sauna, bursts: [burst(30, 120, 2800)] },
      RoomPlan { room: :moon, bursts: [burst(55, 120, 4300)], drips: [5750] },
    ]
  }
}

fn on_time(bathers: [Bather]) -> List<Volunteer> { bathers.map(bather => Volunteer { bather }) }

fn late(bather: Bather, arrives: Int) -> Volunteer { Volunteer { bather, arrives } }

fn burst(from: Int, until: Int, flow: Int) -> Burst { Burst { from, until, flow } }

// The limits of a player's own night, in plain numbers, as the rules are given it.
pub proof fn own_night_keeps_its_limits(design: Design) {
  spec night = Night.own(design)
  claim 30 <= night.seconds() <= 180 and 1 <= night.rooms().size
  claim every room: Room { night.rooms().count(plan => plan.room == room) <= 1 }
  claim every plan in night.rooms() {
    1 <= plan.bursts.size <= 3
      and plan.drips.size <= 2
      and (every at in plan.drips { 0 < at < 8000 and at % 500 == 250 })
      and (every burst in plan.bursts {
        0 <= burst.from
          and burst.from + 5 <= burst.until <= night.seconds()
          and 500 <= burst.flow <= 12_000
          and burst.flow % 100 == 0
      })
      and every later in 0..plan.bursts.size {
        every earlier in 0..later { plan.bursts[earlier].until + 5 <= plan.bursts[later].from }
      }
  }

  claim every plan in night.rooms() { plan.first_line.is_empty() }
  claim every volunteer in night.volunteers() { 0 <= volunteer.arrives < night.seconds() }
  claim any volunteer in night.volunteers() { volunteer.arrives == 0 }
  claim every later in 0..night.volunteers().size {
    every earlier in 0..later {
      night.volunteers()[earlier].bather != night.volunteers()[later].bather
    }
  }
}
