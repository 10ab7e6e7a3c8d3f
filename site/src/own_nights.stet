// The shelf of the player's own nights, which is kept in the browser.
import page
import storage
import ./rules/design { Course, Design }
import ./rules/shelf { Peak, Saving, Shelf, keep_on, read_shelf }

live saved = storage.slot("shelf", Shelf(), from_text: read_shelf, shows_notice: false)

// If the browser won't save, this still has every change until the page is closed.
pub live shelf = @saved.value

// This goes by the newest saved shelf, even if this tab hasn't heard of it yet.
pub fn save_if_unchanged(id: Str, opened: Design?, design: Design) -> Saving {
  @saved.change(it => it.save_if_unchanged(id, opened, design))
}

// Saves over whatever has been kept under this id meanwhile. Returns false if that's nothing, and
// the shelf is full.
pub fn overwrite(id: Str, design: Design) -> Bool { @saved.change(it => it.overwrite(id, design)) }

// Returns the night's id, or none if the shelf is full.
pub fn keep(design: Design, best: Peak?) -> Text? {
  new_id = page.uuid()
  @saved.change(it => keep_on(edit it, new_id, design, best))
}

pub fn enter(id: Str, course: Course, peak: Peak) {
  @saved.change(it => it.enter(id, course, peak))
}

pub fn remove(id: Str) { @saved.change(it => it.remove(id)) }

pub view SaveFailure() {
  if @saved.has_failed {
    <p class="problem" role="alert">
      "This browser won't save your nights. You can play them until the page is closed, and a link will still hold one."
    </p>
  }
}

pub view Fullness() {
  if @shelf.is_full() {
    <p class="problem" role="status">
      "The shelf is full. Delete a night to make room for another."
    </p>
  }
}
