// The nights that a player has kept, oldest first, each with its own best.
import json { Json }
import ./design { Course, Design }
import ./shift { brim }

pub const capacity = 20

// The highest that the water came on a night that was saved.
pub type Peak = Int where 0 <= it < brim

pub data Kept { design: Design, best: Peak? = none }
Kept is Json

// Names may repeat, and so may whole nights, so each is known by an id.
pub type Shelf { pub readonly nights: Map<Text, Kept> = Map() }
  claim every method { @nights.size <= max(old @nights.size, 20) }
  // A best never passes to a night that plays differently, and only playing can set one.
  claim every method {
    every id, was in old @nights {
      if @nights.get(id) is some(now) and now.best is not none {
        now.design.course == was.design.course
      }
    }
  }
  claim every method except [enter] {
    every id, was in old @nights {
      if @nights.get(id) is some(now) { now.best is none or now.best == was.best }
    }
  }
  claim every method except [remove] {
    every id, _ in old @nights { @nights.has(id) }
  }

pub Shelf is Json

pub fn Shelf.new() -> Shelf { Shelf {} }

data UnreadShelf { nights: Map<Text, json.RawJson> }
UnreadShelf is Json

// A night that's damaged or breaks a limit is left out, and doesn't take the others with it.
pub fn read_shelf(text: Str) -> Shelf? {
  var nights = Map<Text, Kept>()
  for id, unread in (try json.try_decode<UnreadShelf>(text)).nights {
    if json.try_decode<Kept>(unread.text()) is some(kept) { nights[id] = kept }
  }

  Shelf { nights }
}

pub fn Shelf.is_full(self) -> Bool { @nights.size >= capacity }

// The id of a night that's identical to this one, name included.
pub fn Shelf.find(self, design: Design) -> Text? {
  claim match result {
    some(id) => @nights.get(id)?.design == design
    none => every _, kept in @nights { kept.design != design }
  }

  for id, kept in @nights {
    if kept.design == design { return id }
  }

  none
}

// Another tab may have changed or deleted a night since it was taken down to be played.
pub fn Shelf.holds(self, id: Str, course: Course) -> Bool {
  @nights.get(id) is some(kept) and kept.design.course == course
}

pub fn Shelf.best(self, id: Str, course: Course) -> Peak? {
  claim result
    == if @nights.get(id) is some(kept) and kept.design.course == course { kept.best } else { none }

  if @holds(id, course) { @nights.get(id)?.best } else { none }
}

// Puts a night under this id, without looking at what it replaces. Returns false if the id is new
// and there's no room.
pub fn Shelf.overwrite(edit self, id: Str, design: Design) -> Bool {
  claim result == (old @nights.has(id) or old @nights.size < 20)
  claim if result {
    @nights.get(id) == Kept { design, best: old @best(id, design.course) }
  } else {
    identical(self, old self)
  }

  claim is_same_but_for(id, old self, self)

  if @is_full() and not @nights.has(id) { return false }
  @nights[id] = Kept { design, best: @best(id, design.course) }
  true
}

pub type Saving = saved | full | changed_meanwhile

// Saves for an editor, which opened this design under this id, or none if it began a new night.
pub fn Shelf.save_if_unchanged(edit self, id: Str, opened: Design?, design: Design) -> Saving {
  // Nothing that the editor hasn't seen is lost.
  claim every other, was in old @nights {
    if other != id or was.design != opened { @nights.get(other) == was }
  }

  // A new best is no difference, and nor is a night's having been deleted.
  claim (result == :changed_meanwhile)
    == (old @nights.get(id) is some(was) and was.design != opened)
  claim (result == :full) == (not old @nights.has(id) and old @nights.size >= 20)
  claim if result == :saved {
    @nights.get(id) == Kept { design, best: old @best(id, design.course) }
      and is_same_but_for(id, old self, self)
  } else {
    identical(self, old self)
  }

  if @nights.get(id) is some(kept) and kept.design != opened { return :changed_meanwhile }
  if @overwrite(id, design) { :saved } else { :full }
}

// Notes that this course was saved with this peak.
pub fn Shelf.enter(edit self, id: Str, course: Course, peak: Peak) {
  claim if old @nights.get(id) is some(was) and was.design.course == course {
    @nights.get(id) == Kept { ..was, best: min(was.best else peak, peak) }
  } else {
    identical(self, old self)
  }

  claim is_same_but_for(id, old self, self)

  if edit @nights.get(id) is some(kept) and kept.design.course == course {
    kept.best = min(kept.best else peak, peak)
  }
}

pub fn Shelf.remove(edit self, id: Str) {
  claim not @nights.has(id) and is_same_but_for(id, old self, self)

  @nights.retain((other, _) => other != id)
}

// Keeps a night that came by link, with any best that it has earned, and returns its id. A night
// that's there already isn't added again.
//
// This isn't a method because it can set a best, and the shelf claims that no method but `enter`
// does. It changes the shelf only by calling `overwrite` and `enter`, which keep those claims.
pub fn keep_on(edit shelf: Shelf, new_id: Str, design: Design, best: Peak?) -> Text? {
  claim (result is none)
    == (old shelf.find(design) is none and not old shelf.nights.has(new_id) and old shelf.is_full())
  claim match result {
    some(id) => shelf.nights.get(id)?.design == design and is_same_but_for(id, old shelf, shelf)
    none => identical(shelf, old shelf)
  }

  claim if old shelf.find(design) is some(id) { result == id }

  id = shelf.find(design) else Text(new_id)
  if not shelf.overwrite(id, design) { return none }
  if best is some(peak) { shelf.enter(id, design.course, peak) }
  id
}

spec fn is_same_but_for(id: Str, before: Shelf, after: Shelf) -> Bool {
  every other: Text {
    other == id or after.nights.get(other) == before.nights.get(other)
  }
}
