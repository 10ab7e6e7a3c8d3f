// The whole bathhouse: a line in each room, and a bench for whoever isn't in one.
import ./bathers { Bather }
import ./floor { Position }
import ./line { Event, Line, holders, longest_line, places }
import ./pace { Load }
import ./promises
import ./walker { Bucket, Walker }

pub type Spot = bench | room(Int)

pub data Move { bather: Bather, to: Spot, place: Size }

// Where someone was before a move, and the water that they had there.
pub data Origin { bather: Bather, spot: Spot, place: Size, at: Position, water: Load }

pub type House {
  pub readonly crew: List<Bather>,
  pub readonly lines: List<Line>,
  pub readonly bench: List<Walker>,
}
  // There's a bucket for each of the crew, numbered from 0. Each is in exactly one pair of hands,
  // and there are no others.
  claim every number: Int {
    holders(@bench, number) + @lines.sum(line => holders(line.walkers, number))
      == (if 0 <= number < @crew.size { 1 } else { 0 })
  }
  // Nor is anyone ever lost, or in two places.
  claim every bather: Bather {
    places(@bench, bather) + @lines.sum(line => places(line.walkers, bather))
      == @crew.count(member => member == bather)
  }
  claim every method { @crew == old @crew and @lines.size == old @lines.size }
  claim every sitter in @bench { sitter.bucket.water == 0 }

pub fn House.new(crew: [Bather], room_count: Size) -> House {
  claim result.crew == crew and result.lines.size == room_count
  claim every line in result.lines { line.leaked == 0 }

  var bench = List<Walker>()
  for number, bather in crew { bench.push(Walker { bather, bucket: Bucket { number } }) }
  House { crew, lines: List.filled(room_count, Line()), bench }
}

pub fn House.people_at(self, spot: Spot) -> List<Bather> {
  match spot {
    :bench => @bench.map(w => w.bather)
    :room(room) => @lines[room].walkers.map(w => w.bather)
  }
}

// Returns where someone is, and their place there.
pub fn House.find(self, bather: Bather) -> (Spot, Size)? {
  claim match result {
    some((spot, place)) => place < promises.walkers_at(self, spot).size
      and promises.walkers_at(self, spot)[place].bather == bather
    none => @bench.all(w => w.bather != bather)
      and @lines.all(line => line.walkers.all(w => w.bather != bather))
  }

  claim if result is some((:bench, _)) {
    @lines.all(line => line.walkers.all(w => w.bather != bather))
  }

  for room, line in @lines {
    if line.walkers.find_where(w => w.bather == bather) is some(place) {
      return (:room(room), place)
    }
  }

  (:bench, try @bench.find_where(w => w.bather == bather))
}

// Moves someone so that they end up at this place, or last if there's no such place. Returns false
// if that changes nothing, and then they don't spill or lose any time.
pub fn House.move(edit self, bather: Bather, to: Spot, place: Size) -> Bool {
  claim result == promises.can_move(old self, bather, to, place)
  claim if result { promises.is_one_move(old self, self, bather, to, place) }
  claim if not result { identical(self, old self) }

  (from, old_place) = @find(bather) else return false
  if to is :room(room)
      and not (0 <= room < @lines.size and @lines[room].walkers.size < longest_line) {
    return false
  }

  others = @people_at(to).size - (if from == to { 1 } else { 0 })
  if from == to and min(place, others) == old_place { return false }

  mover = lift(edit @bench, edit @lines, from, old_place)
  match to {
    :bench => @bench.insert(min(place, others), mover)
    :room(room) => @lines[room].join(mover, min(place, others))
  }

  true
}

pub fn House.origin_of(self, bather: Bather) -> Origin? {
  claim match result {
    some(origin) => promises.is_origin(self, bather, origin)
    none => @find(bather) is none
  }

  (spot, place) = try @find(bather)
  walker = match spot {
    :bench => @bench[place]
    :room(room) => @lines[room].walkers[place]
  }

  Origin { bather, spot, place, at: walker.at, water: walker.bucket.water }
}

// Returns where they were taken from. Nobody else may have changed lines since they left.
pub fn House.move_back(edit self, origin: Origin) -> Spot {
  claim promises.is_one_undo(old self, self, origin)
  claim (old self).find(origin.bather) is some((spot, _)) and result == spot

  (from, place) = @find(origin.bather) else panic("only one of the crew can have been moved")
  mover = lift(edit @bench, edit @lines, from, place)
  match origin.spot {
    :bench => @bench.insert(origin.place, mover)
    :room(room) => @lines[room].rejoin(mover, origin.place, origin.at, origin.water)
  }

  from
}

fn lift(edit bench: List<Walker>, edit lines: List<Line>, from: Spot, place: Size) -> Walker {
  match from {
    :bench => bench.remove(place)
    :room(room) => lines[room].leave(place)
  }
}

pub fn House.spread_out(edit self) {
  claim promises.is_same_line_up(old self, self)

  for edit line in @lines { line.spread_out() }
}

pub fn House.leak(edit self, room: Size, water: Size) { @lines[room].leak(water) }

pub fn House.drip(edit self, room: Size, at: Position, water: Size) { @lines[room].drip(at, water) }

pub fn House.tick(edit self, room: Size) -> List<Event> {
  claim promises.is_one_tick(old @lines[room], @lines[room])
  claim is_same_but_for(room, old self, self)

  @lines[room].tick()
}

pub spec fn is_same_but_for(room: Int, before: House, after: House) -> Bool {
  after.bench == before.bench
    and after.lines.size == before.lines.size
    and every other, was in before.lines { other == room or after.lines[other] == was }
}
