// Making the link to a night, and opening the one that's in the page's address.
import browser
import router
import ./game
import ./rules/design { Design }
import ./rules/link { fragment_for, night_in }
import ./rules/nights { Night }

live page_path: Text = router.url.cut('#').0.cut('?').0
live is_broken = not router.fragment().is_empty() and night_in(router.fragment()) is none

pub fn link_to(design: Design) -> Text { "{window.origin}{@page_path}#{fragment_for(design)}" }

// A link stays in the address while its night is on, so that a reload opens it again. Then it goes,
// or else pasting it a second time would do nothing.
task open_the_link {
  restart on router.fragment()

  if router.fragment().is_empty() { return }
  night = night_in(router.fragment()).map(design => Night.own(design)) else :classic(:first_drip)
  game.open(night)
  await until not game.is_asking
    and (not game.is_showing(night) or (@is_broken and game.phase != :lining_up))
  if Href.on_this_site(@page_path) is some(bare) { router.replace(bare) }
}

pub view BrokenLink() {
  if @is_broken and not game.is_asking {
    <p class="broken-link" role="alert">"That link isn't a night that can be played."</p>
  }
}
