# Reviews

## 2027-01-09, of d468c29

Two bugs, both in how a player's own nights are kept. None was found in the walking, the water or Undo.

I read the rules and the page, and drove the built site in Chromium by mouse, keys and touch. I tried:

- Undo in a pause, twice, late in a night and with a second finger down. Keys, dialogs and closing
  time in the middle of a drag.
- Eight random plays of own nights, with ten people, drips, moves and undos. Each ended with the same
  fingerprint in the browser as outside it. A night of 180 s, four rooms and ten people kept time at
  double speed.
- Odd names and rates, links one after another, Back and reload, two tabs on one shelf, a full shelf,
  and storage that's full, damaged or cut short.
- Screens from 360 × 640 up. I didn't try a real phone, another browser or the sound.

### Bugs

**1. Save in an editor that was left open erases what another tab has saved since, and its best.**

- Input: in tab A, copy Night 1, save it, and press Edit. In tab B, edit that night: set its rate to
  3.0, add the Steam Room with a burst of 10–20 s at 1.0 L/s, and save. Play it with Nana, Yusuf, Bruno
  in the Plunge Pool, so that the shelf says "★★★ Best: 30 L". Back in tab A, change only the name, to
  "Renamed", and press Save.
- Right: the second room, the new rate and the best survive, or else the page warns before it replaces
  them. They're saved work, and README.md says that a best is cleared only by a change to something
  other than the name. It also allows for two tabs, and for an editor that waits.
- Seen: there's no warning. Both tabs show "Renamed ☆☆☆ No best yet". The stored night has one room at
  3.9 L/s again, and tab B's version and its best can't be got back.

**2. Saying "Keep playing" to a second link takes the first one out of the address.**

- Input: open the link to a night that isn't kept, and press Start. Paste another night's link, or a
  broken one, into the same tab's address. At "Leave this night?", press "Keep playing". Then reload.
- Right: the first night opens again. README.md says "A link stays in the address while its night is
  on, so a reload opens it again."
- Seen: the first night plays on, but the address has no link, and the reload opens Night 1. The
  browser's Back button does still find the first link.

### For the owner to decide

- **A slip that's undone at once can still cost a star, or the night.** README.md says so, but it's
  what the ticket set out to stop. Play Night 1 as Nana, Yusuf, Bruno, pause at 58 s, move Yusuf to the
  bench and press U. The flood goes from 47 L to 55 L and back with no time passing, and the night ends
  at a peak of 55 L, for two stars. Its report says "Still settling". With only Nana and Bruno, moving
  Bruno to the bench in a pause at 44.68 s takes 95 L to 103 L, and the night is lost with Undo
  disabled. Should Undo take back a peak or a loss when no time has passed?
- **A full shelf can't be reached from a waiting draft.** With 19 nights, begin a new one, then open a
  link in that tab and keep it. Save now says "Delete a night to make room for another", but "Your
  nights" and "Go to the shelf" both show the editor. The ways out are Cancel, which loses the draft,
  and a second tab.
- **Many latecomers crowd the rooms off a small upright phone.** With nine who come after 100 s, the
  bench is 420 px tall at a width of 360, and stays on screen. At 360 × 640, at most 164 px of a room's
  216 show, however it's scrolled. At 360 × 800 one room fits.
