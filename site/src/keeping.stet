// Where the own night that's being played came from, its best, and the offer to keep it.
import ./own_nights
import ./rules/design { Design }
import ./rules/nights { Night }
import ./rules/shelf { Peak }

data OwnNight {
  design: Design,
  // Where it was taken from on the shelf. A link's night has no id until it's kept.
  id: Text?,
  // The best since it was opened, which is the one that counts while it isn't kept.
  best_here: Peak? = none,
}

// This is none while one of the five is being played.
var playing: OwnNight? = none

pub live id_on_shelf: Text? = if @playing is some(own) { own.id } else { none }
pub live is_unkept_link = @playing is some(own) and own.id is none

// Having an id isn't enough, since another tab may have changed or deleted that night.
live is_kept =
  @playing is some(own) and own.id is some(id) and own_nights.shelf.holds(id, own.design.course)

pub live best: Peak? = if @is_kept and @playing is some(own) and own.id is some(id) {
  own_nights.shelf.best(id, own.design.course)
} else {
  @playing?.best_here
}

// A link to a night that the shelf already has opens that one.
pub fn find_on_shelf(night: Night) -> Text? {
  if night is :own(design) { own_nights.shelf.find(design) } else { none }
}

// The game calls this as each attempt begins. Another attempt at the same night keeps its best.
pub fn follow(night: Night, id: Text?) {
  if @playing is some(own) and night == :own(own.design) and id == own.id { return }
  @playing = if night is :own(design) { OwnNight { design, id } } else { none }
}

// Notes that the night was saved with this peak.
pub fn enter(peak: Peak) {
  own = copy @playing else return
  @playing = OwnNight { ..own, best_here: min(own.best_here else peak, peak) }
  if own.id is some(id) { own_nights.enter(id, own.design.course, peak) }
}

pub fn keep() {
  own = copy @playing else return
  @playing = OwnNight { ..own, id: own_nights.keep(own.design, own.best_here) }
}

pub view Keeping() {
  if @playing is some(own) {
    <div class="keeping">
      if @is_kept {
        <p role="status">"This night is on your shelf."</p>
      } else if own_nights.shelf.is_full() and own_nights.shelf.find(own.design) is none {
        <button disabled>"Keep this night"</button>
        <own_nights.Fullness/>
      } else {
        <button on.click={keep()}>"Keep this night"</button>
      }
      <own_nights.SaveFailure/>
    </div>
  }
}
