// Whether a player's own night is on the shelf, and the offer to keep it if it isn't.
import ./game
import ./own_nights

pub view Keeping() {
  if game.shift.night is :own(design) {
    <div class="keeping">
      if game.is_kept {
        <p role="status">"This night is on your shelf."</p>
      } else if own_nights.shelf.is_full() and own_nights.shelf.find(design) is none {
        <button disabled>"Keep this night"</button>
        <own_nights.Fullness/>
      } else {
        <button on.click={game.keep()}>"Keep this night"</button>
      }
      <own_nights.SaveFailure/>
    </div>
  }
}
