// The list of the player's own nights.
import browser
import page
import widgets/dialog
import widgets/menus
import ./editor
import ./rules/design { Design }
import ./rules/nights { Classic }
import ./game
import ./keeping
import ./links
import ./own_nights
import ./rules/shelf { Kept, capacity }
import ./rules/shift { stars_for }
import ./wording

pub view ShelfScreen() {
  <section class="shelf sheet" aria-label="The shelf">
    <header>
      <hgroup>
        <h2>"Your nights"</h2>
        <p>"{own_nights.shelf.nights.size} of {capacity}, kept in this browser"</p>
      </hgroup>
      <menus.Menu
        id="new-night"
        class="primary"
        disabled={own_nights.shelf.is_full()}
        popup_label="Start from a copy of"
      >
        view label() { "New night" }
        for night in Classic.all {
          <menus.MenuItem on.click={editor.open(:classic(night), page.uuid())}>
            "Copy Night {night.number()}: {night.title}"
          </menus.MenuItem>
        }
      </menus.Menu>
    </header>
    <own_nights.Fullness/>
    <own_nights.SaveFailure/>
    // The player may have come here to make room for it.
    if keeping.is_unkept_link and not own_nights.shelf.is_full() {
      <p class="keeping">
        "The night that you opened from a link isn't kept yet."
        <button on.click={keeping.keep()}>"Keep this night"</button>
      </p>
    }
    if own_nights.shelf.nights.is_empty() {
      <p class="empty">"The shelf is empty. Make a night of your own, and send it to a friend."</p>
    } else {
      <ul class="list">
        for id, kept in own_nights.shelf.nights key id { <Row id={id} kept={kept}/> }
      </ul>
    }
  </section>
}

data Shared { design: Design, link: Text, was_copied: Bool }

view Row(id: Str, kept: Kept) {
  live name = kept.design.name
  live stars = kept.best.map(peak => stars_for(peak)) else 0

  // The link is shown for as long as it's this night's.
  var shared: Shared? = none

  action copy_link() {
    skip if running

    link = links.link_to(kept.design)
    @shared = Shared { design: kept.design, link, was_copied: await Clipboard.write(link) }
  }

  <li>
    <hgroup>
      <h3 class="own-name">{@name}</h3>
      <p>
        <span class="stars" role="img" aria-label="{@stars} of 3 stars">
          {wording.stars(@stars)}
        </span>
        if kept.best is some(peak) { " Best: {wording.liters(peak)}" } else { " No best yet" }
      </p>
    </hgroup>
    <div class="row">
      <button id="play-{id}" aria-label="Play {@name}" on.click={play(kept.design, id)}>
        "Play"
      </button>
      <button class="ghost" aria-label="Edit {@name}" on.click={editor.open(:own(kept.design), id)}>
        "Edit"
      </button>
      <button class="ghost" aria-label="Copy link to {@name}" on.click={copy_link()}>
        "Copy link"
      </button>
      <button class="ghost" aria-label="Delete {@name}" on.click={ask_to_delete(id, @name)}>
        "Delete"
      </button>
    </div>
    if @shared is some(shared) and shared.design == kept.design {
      <div class="shared">
        <p role="status">
          if shared.was_copied {
            "Copied. Anyone who opens this link can play the night."
          } else {
            "This browser wouldn't copy it, so copy the link from here."
          }
        </p>
        <input
          readonly
          aria-label="Link to {@name}"
          value={shared.link}
          on.click={select_all(event.handle)}
        />
      </div>
    }
  </li>
}

fn play(design: Design, id: Str) {
  game.play(design, id)

  // On a phone it's the page that scrolls, and a long shelf has taken it far down.
  Window.scroll("html", 0, 0)
}

fn select_all(press: EventHandle) {
  if browser.event_of(press)?.target?.as<HTMLInputElement>() is some(field) { field.select() }
}

action ask_to_delete(id: Text, name: Text) {
  skip if running

  may_delete = await dialog.confirm(
    "Delete this night?",
    detail: "“{name}” and its best will be gone from this browser.",
    accept: "Delete",
    is_destructive: true,
  )
  if may_delete { own_nights.remove(id) }
}
