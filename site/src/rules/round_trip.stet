// The proof that a move and its undo cancel out, as far as the lines' order goes. None of this
// runs.
import ./bathers { Bather }
import ./house { House, Origin, Spot }
import ./line { places }
import ./promises { are_same_people, can_move, is_one_move, is_one_undo, is_origin, walkers_at }

// However many ticks come between, an undo leaves every line in the order that it had before the
// move. This takes it that the crew doesn't list the mover twice.
pub proof fn undo_restores_every_order(
  before: House,
  moved: House,
  later: House,
  after: House,
  origin: Origin,
  to: Spot,
  place: Size,
) {
  require is_origin(before, origin.bather, origin) and can_move(before, origin.bather, to, place)
  require is_one_move(before, moved, origin.bather, to, place)
  require are_same_lines(moved, later) and is_one_undo(later, after, origin)
  require before.crew.count(member => member == origin.bather) == 1
  claim are_same_lines(before, after)

  landing = min(place, walkers_at(before, to).size - (if origin.spot == to { 1 } else { 0 }))
  move_keeps_the_others(before, moved, origin, to, place, landing)

  // Nobody else has their name, so the undo finds them just where the move put them.
  is_nowhere_else(before, origin)
  is_only_where_put(before, later, origin.bather, origin.spot, origin.place, to, landing)
  undo_keeps_the_others(later, after, origin, to, landing)
}

// But for this bather, who's at one place before and another after, the lines are the same.
spec fn is_reordered(
  before: House,
  after: House,
  bather: Bather,
  from: Spot,
  old_place: Int,
  to: Spot,
  place: Int,
) -> Bool {
  after.lines.size == before.lines.size and every room, was in before.lines {
    now = after.lines[room].walkers
    others = was.walkers.size - (if from == :room(room) { 1 } else { 0 })
    now.size == others + (if to == :room(room) { 1 } else { 0 })
      and (to != :room(room) or (0 <= place < now.size and now[place].bather == bather))
      and every i, walker in now {
        among_others = if to == :room(room) and i > place { i - 1 } else { i }
        old_i = if from == :room(room) and among_others >= old_place {
          among_others + 1
        } else {
          among_others
        }

        (to == :room(room) and i == place) or walker.bather == was.walkers[old_i].bather
      }
  }
}

proof fn move_keeps_the_others(
  before: House,
  moved: House,
  origin: Origin,
  to: Spot,
  place: Size,
  landing: Int,
) {
  require is_origin(before, origin.bather, origin)
    and is_one_move(before, moved, origin.bather, to, place)
  require landing
    == min(place, walkers_at(before, to).size - (if origin.spot == to { 1 } else { 0 }))
  claim is_reordered(before, moved, origin.bather, origin.spot, origin.place, to, landing)
}

proof fn is_only_where_put(
  before: House,
  after: House,
  bather: Bather,
  from: Spot,
  old_place: Int,
  to: Spot,
  place: Int,
) {
  require is_reordered(before, after, bather, from, old_place, to, place)
  require is_in_no_line_but(before, bather, from, old_place) and old_place >= 0
  claim is_in_no_line_but(after, bather, to, place)
}

proof fn undo_keeps_the_others(later: House, after: House, origin: Origin, from: Spot, place: Int) {
  require is_one_undo(later, after, origin)
  require later.find(origin.bather) is some((spot, at))
    and spot == from
    and (from == :bench or at == place)
  claim is_reordered(later, after, origin.bather, from, place, origin.spot, origin.place)
}

spec fn is_in_no_line_but(house: House, bather: Bather, spot: Spot, place: Int) -> Bool {
  every room, line in house.lines {
    every i, walker in line.walkers {
      walker.bather != bather or (spot == :room(room) and i == place)
    }
  }
}

proof fn is_nowhere_else(house: House, origin: Origin) {
  require is_origin(house, origin.bather, origin)
  require house.crew.count(member => member == origin.bather) == 1
  claim is_in_no_line_but(house, origin.bather, origin.spot, origin.place)

  (bather, place, lines) = (origin.bather, origin.place, house.lines)
  if origin.spot is :room(room) {
    walkers = lines[room].walkers
    prove lines == lines[..room] + [lines[room]] + lines[room + 1..]
    prove walkers == walkers[..place] + [walkers[place]] + walkers[place + 1..]
    prove lines[..room].sum(line => places(line.walkers, bather)) == 0
    prove lines[room + 1..].sum(line => places(line.walkers, bather)) == 0
    prove every other, line in lines { other == room or places(line.walkers, bather) == 0 }
    prove places(walkers[..place], bather) == 0 and places(walkers[place + 1..], bather) == 0
    prove every other, walker in walkers { other == place or walker.bather != bather }
  } else {
    prove every line in lines { places(line.walkers, bather) == 0 }
  }
}

spec fn are_same_lines(before: House, after: House) -> Bool {
  after.lines.size == before.lines.size
    and every room, was in before.lines { are_same_people(was.walkers, after.lines[room].walkers) }
}
