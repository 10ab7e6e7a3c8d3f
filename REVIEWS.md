# Reviews

These are as they were written. Since then, Save's bug, the second review's five bugs, the lone
carrier's verdict and the drop that lands nowhere have been fixed. README.md gives the other findings
as settled questions or known limits.

## 2027-01-09, of d468c29

Two bugs, both in how a player's own nights are kept. None was found in the walking, the water or Undo.

I read the rules and the page, and drove the built site in Chromium by mouse, keys and touch. I tried:

- Undo in a pause, twice, late in a night and with a second finger down. Keys, dialogs and closing
  time in the middle of a drag.
- Eight random plays of own nights, with ten people, drips, moves and undos. Each ended with the same
  fingerprint in the browser as outside it. A night of 180 s, four rooms and ten people kept time at
  double speed.
- Odd names and rates, links one after another, Back and reload, two tabs on one shelf, a full shelf,
  and storage that's full, damaged or cut short.
- Screens from 360 × 640 up. I didn't try a real phone, another browser or the sound.

### Bugs

**1. Save in an editor that was left open erases what another tab has saved since, and its best.**

- Input: in tab A, copy Night 1, save it, and press Edit. In tab B, edit that night: set its rate to
  3.0, add the Steam Room with a burst of 10–20 s at 1.0 L/s, and save. Play it with Nana, Yusuf, Bruno
  in the Plunge Pool, so that the shelf says "★★★ Best: 30 L". Back in tab A, change only the name, to
  "Renamed", and press Save.
- Right: the second room, the new rate and the best survive, or else the page warns before it replaces
  them. They're saved work, and README.md says that a best is cleared only by a change to something
  other than the name. It also allows for two tabs, and for an editor that waits.
- Seen: there's no warning. Both tabs show "Renamed ☆☆☆ No best yet". The stored night has one room at
  3.9 L/s again, and tab B's version and its best can't be got back.

**2. Saying "Keep playing" to a second link takes the first one out of the address.**

- Input: open the link to a night that isn't kept, and press Start. Paste another night's link, or a
  broken one, into the same tab's address. At "Leave this night?", press "Keep playing". Then reload.
- Right: the first night opens again. README.md says "A link stays in the address while its night is
  on, so a reload opens it again."
- Seen: the first night plays on, but the address has no link, and the reload opens Night 1. The
  browser's Back button does still find the first link.

### For the owner to decide

- **A slip that's undone at once can still cost a star, or the night.** README.md says so, but it's
  what the ticket set out to stop. Play Night 1 as Nana, Yusuf, Bruno, pause at 58 s, move Yusuf to the
  bench and press U. The flood goes from 47 L to 55 L and back with no time passing, and the night ends
  at a peak of 55 L, for two stars. Its report says "Still settling". With only Nana and Bruno, moving
  Bruno to the bench in a pause at 44.68 s takes 95 L to 103 L, and the night is lost with Undo
  disabled. Should Undo take back a peak or a loss when no time has passed?
- **A full shelf can't be reached from a waiting draft.** With 19 nights, begin a new one, then open a
  link in that tab and keep it. Save now says "Delete a night to make room for another", but "Your
  nights" and "Go to the shelf" both show the editor. The ways out are Cancel, which loses the draft,
  and a second tab.
- **Many latecomers crowd the rooms off a small upright phone.** With nine who come after 100 s, the
  bench is 420 px tall at a width of 360, and stays on screen. At 360 × 640, at most 164 px of a room's
  216 show, however it's scrolled. At 360 × 800 one room fits.

## 2027-01-09, a second review, of c6fadb3

Five more bugs, all in where a dragged person lands. The code hasn't changed since the review above,
so its two are still open.

I drove the built site in Chromium, with a mouse and emulated touch, and tried:

- Dropping tags and bathers on each part of the page, and lifting them without moving, on phones,
  tablets and laptops.
- The report's verdicts, with a lone carrier, a line of ten, and every pair in the right order.
- The sound, by watching which notes start. Mute works, and lasts through a reload. I didn't listen.
- Blocked storage, a site without HTTPS, mangled and huge links, and two tabs that play Night 1 or
  that share a shelf after one has failed to save. Nothing was lost without a warning.
- About 6,000 random presses, drags, links and turns of the screen. Nothing threw an error or left the
  clock stuck.

I didn't try a real phone or another browser.

### Bugs

Undo takes back each of these wrong moves, if it's noticed in time.

**1. On an upright phone, a tag that's dropped on the bench goes to the room hidden behind it.**

- Input: at 360 × 800, choose Night 4, put Bruno in the Steam Room, and scroll to the top. Drag his tag
  to the middle of the bench's tags, and let go. Or choose Night 2, rest a finger on Otto's face on the
  bench until he lifts, and let go without moving.
- Right: both end up on the bench. README.md says to drag a tag "to any place in any line or to the
  bench", and that putting someone from the bench back on it is no move.
- Seen: Bruno joins the Plunge Pool, and Otto joins the Steam Room, also in mid-night. It happened
  whenever a room lay behind that part of the bench: on Nights 2, 4 and 5, and also at 390 × 844,
  768 × 1024, and 900 × 700 with a mouse. Taps do reach the bench.

**2. On an upright phone, just holding a tag can reorder a line and spill a bucket.**

- Input: on Night 5, put Pip, Nana, Otto, Mabel in the Plunge Pool. Start, and pause at about 3 s. Rest
  a finger on the face on Otto's tag until it lifts, and let go without moving.
- Right: nothing changes. TICKET.md's case 1 says that putting someone down where they already are is
  no move, and How to play offers holding someone as a way to stop time.
- Seen: the line is Pip, Otto, Nana, Mabel, which is out of order, and Otto has dropped his water. The
  flood goes from 5 L to 14 L. The line is reordered at widths of 360, 375, 390 and 412, and before the
  start too. It didn't happen to the other three, or in a line of five or six.

**3. A tag that's dropped at the drain end of a long line's picture lands in the middle of the line.**

- Input: at 1366 × 768, choose Night 5. Drag the eight tags from the bench, slowest first, and let go of
  each in the Plunge Pool's picture just left of the funnel, past everyone who's standing there.
- Right: Pip, Nana, Otto, Mabel, Inès, Kenji, Greta, Dara. Each was dropped at the drain end, and
  grabbing.tests says that a tag joins a picture "where it was dropped".
- Seen: Pip, Nana, Otto, Inès, Mabel, Dara, Greta, Kenji. Waiting two seconds before each drop still
  ends the line with Dara, Greta, Kenji. The marker does show the wrong gap first. At 360 × 800 it
  begins with the fourth in line: on Night 2, Otto, Yusuf and Bruno give Greta, Pip, Bruno, Yusuf, Otto.

**4. On a laptop, a tag that's dropped on the bench's heading goes to the drain end of a line.**

- Input: at 1366 × 768, on Night 1, drag Yusuf's tag onto the words "The bench", and let go.
- Right: he's on the bench, since that's inside its panel.
- Seen: the bench is empty, and the line has changed from Bruno, Yusuf, Nana to Bruno, Nana, Yusuf.

**5. On an upright phone, a bather who's dropped on the clock joins the room scrolled behind it.**

- Input: at 360 × 800, on Night 4, put Bruno in the Plunge Pool. Scroll until the foot of the Steam Room
  is behind the clock's bar. Lift Bruno out of the picture, and let go on the clock.
- Right: he stays where he was, as he does on a sideways phone (sideways.tests).
- Seen: he joins the Steam Room, which is out of sight.

### For the owner to decide

- **A lone carrier is judged by a line that's long gone.** Make a night of 180 s with one burst of
  1.4 L/s throughout. Start as Bruno, Pip, and bench Pip at 10 s. Bruno bails alone for 170 s and earns
  three stars, but the report says "Fell into chaos" and "Bruno can't get past Pip". README.md has the
  report look back only for a room that ends dry or deserted. Should this be "A lone carrier"?
- **Dara and Bruno don't settle, even in the right order.** How to play says that such a line balances
  itself. With 3.0 L/s for 180 s they end in chaos with no bump or fall, and bail the same 500 L either
  way round. Given endless water, they're still in chaos at 600 s. Of the other 44 pairs, 43 are in
  rhythm at 180 s, and Greta and Dara are still settling. The report does mention close strengths.
- **A tag's drag can't be called off by dropping it nowhere.** On Night 1, Yusuf's tag goes to the flood
  end if it's let go on the page's title, and to the drain end on the clock. A bather who's lifted from
  the picture and let go there stays put. Escape calls off either, but a phone has no Escape.
