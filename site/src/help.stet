import widgets/dialog
import widgets/shortcuts
import ./keys

pub var is_open = false

pub fn open() { @is_open = true }

pub view Help() {
  if @is_open {
    <dialog.Dialog class="help" aria-label="How to play" on.close={@is_open = false}>
      <h2 tabindex="-1" autofocus>"How to play"</h2>
      <p>
        "Everyone follows one rule. "
        <em>"Carry a full bucket forward until someone takes it, then walk back for the next."</em>
        " Nobody can pass, and nobody is told where to stand."
      </p>
      <ul>
        <li>
          "Drag a bather, or their tag, to any place in any line. Time stands still while you hold them, and you can also pause."
        </li>
        <li>
          "The stronger someone is, the faster they carry. With the slowest at the flood and the fastest at the drain, a line balances itself."
        </li>
        <li>
          "A carrier who runs into a slower one spills. Wet tiles slow everyone, and a long wet stretch brings a carrier down."
        </li>
        <li>
          "When a pipe bursts, a surge lets in an extra 20 L over its first two seconds, on top of its rate."
        </li>
        <li>"Someone who's moved drops their water, and the line has to settle again."</li>
        <li>
          "Undo takes back your latest move, once, until three seconds of the night have passed. They get their old place back, and the water that they dropped."
        </li>
        <li>
          "Last until closing time with no room overflowing. The lower the water stays, the more stars you earn."
        </li>
      </ul>
      <shortcuts.Sheet commands={keys.commands}/>
      <p class="muted">
        "To move a tag with the keys, press Space on its handle, then the arrows, then Space again."
      </p>
      <button class="primary" on.click={@is_open = false}>"Got it"</button>
    </dialog.Dialog>
  }
}
