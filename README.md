# The Bathhouse Bucket Line

A game in a web page. Pipes are bursting in a bathhouse, and bathers of very different strengths
offer to bail. Each carries a full bucket forward until someone takes it, and then walks back for
the next. Put them in the right order and they find their own handover points. Put a slow one in the
wrong place and they bunch up, spill and fall over. There are five nights, and each ends with a
chart of every line settling into rhythm or chaos. You can also make nights of your own, and send
them to a friend as links.

Drag a bather, or their name tag, to any place in any line or to the bench, and press Start. You can
also tap a tag's handle, and then its new place. Time stands still while you hold someone: from the
press on a bather in the picture, and from the moment that a tag lifts. Last until
closing time with no room reaching 100 L. Keeping every room to 75 L earns a second star, and to 50 L
a third. Undo takes back a slip. Press `?` for the rest, and for the keys.

    stet run --watch    # serves it at http://127.0.0.1:8080
    stet test           # the page tests need Chromium
    stet test --scripts # also tests the JavaScript that's shipped
    stet prove
    stet release        # writes the site to site/dist

It's written in Stet, whose pages are experimental, and has been tried only in Chromium. The tools
need Node 22.15 or later.

## Known limits

- **"Keep playing" can take a link out of the address.** If a second link is pasted while a link's
  night is in progress, and that's the answer, the night plays on but a reload opens Night 1. The
  browser's Back button still finds the first link.
- **A full shelf can't be reached from a waiting draft.** If the shelf fills up while a new night is
  in the editor, Save asks for one to be deleted, but the shelf's tab shows the editor. The ways out
  are Cancel, which loses the draft, and a second tab.
- **Many latecomers crowd a small upright phone.** The bench stays on screen and lists them all, so
  with nine still to come, no whole room fits at 360 × 640.

## Where a drop lands

A tag or a bather goes to what shows under the pointer as it's let go. All of the bench's panel is
the bench, and all that shows of a room is that room. Anywhere else, nothing is marked and nothing
moves.

On a picture, they join after everyone who stands nearer the flood than the pointer, and a marker
shows that gap. Under the picture, a tag goes between the tags that it's dropped among, where a gold
bar shows.

Letting go within 8 px of the press, with nothing scrolled meanwhile, is never a move. A tag that's
carried near an edge scrolls the page, but not until it has left those 8 px.

## Taking back a slip

Undo, or the key U, takes back the latest move, once. It works while lining up, running or paused,
until three seconds of the night have passed since the move. Pressing Start or beginning another
attempt leaves nothing to undo. It does nothing while someone is held, or the page is asking "Leave
this night?".

The person goes back to the bench, or to their old place in their old line. That's a move like any
other: they drop what they've picked up since, they take the usual moment to join, and the line is
judged afresh. The clock and everyone else stay as they are. After the start, there are two
differences.

- They stand on the very spot that they left, unless a neighbor is now past it or under 60 cm from
  it. Then they step in as after any move.
- They get back the water that they dropped, off the tile where it fell as far as that goes, and the
  rest out of that room's flood.

## Nights of your own

The sixth tab, "Your nights", is a shelf of up to 20 nights that are kept in this browser, oldest
first. Each can be played, edited, deleted or sent as a link. A new one starts as a copy of one of
the five. These are its limits, and Save says beside a field which one it breaks.

- A name has 1 to 30 characters, once trimmed. Closing time is from 30 to 180 whole seconds.
- There are one to four rooms, each once. A room has drips over up to two of its 16 tiles.
- A room has one to three bursts, of 0.5 to 12.0 L/s in tenths. Each lasts at least 5 seconds, ends
  by closing time, and is at least 5 seconds clear of the room's others.
- Each regular comes at most once, before closing time, and someone comes at 0. They all start on
  the bench.

If the kept night is no longer the one that the editor opened, in its name or anything else, Save asks
"This night was changed in another tab. Replace it?". "Keep editing", or Escape, leaves the shelf and
the typing alone. "Replace" saves over whatever is there by then. A new best is no difference, and a
night that was deleted meanwhile is saved as a new one.

Each kept night has its own best, which is cleared by saving a change to anything but its name. A
link holds the whole night and no best. Opening one lines its night up, and leaves the shelf alone
until "Keep this night" is pressed. If the shelf already has that very night, that one opens instead.

## What the owner has settled

- **Steady bunching is chaos.** That's 3 seconds or more, in all, of the last 15, counted in the
  tenths of a second that the chart marks. A tenth counts once, however many people are bunched, and
  only if it came after the line last changed or waited for water. Such a line is never called
  settling or in rhythm. "All dry" outranks bunching, as it does bumps.
- **A lone carrier isn't judged by an earlier line.** Once someone has tipped three buckets in one
  spell alone, any chaos before that is forgiven. If the night ends during that spell, with the badge
  at "Going it alone", the verdict is "A lone carrier", even after an earlier rhythm.
- **People who are close in strength may never settle,** even in the right order.
- **Undo gives back only what the tile and the flood still hold,** which may be a part of a bucket or
  nothing. It takes back neither a peak nor a loss.
- **Leaving a night asks first.** While one is running or paused, choosing another, starting over,
  opening a link or going to the shelf or the editor asks "Leave this night?". Time stands still, the
  shortcuts do nothing, and being asked changes nothing in the night. **Reloading or closing the page
  loses the night,** without asking. Only the shelf, the best results and the sound setting are kept.
- **Night 1 demands the exact order for three stars,** so its pipe leaks 3.9 L/s.
- **The page mentions the surge.** A room's line about its pipe says "+20 L surge" while a burst is
  still to come, and until that burst's first two seconds are over. It tells of one burst at a time.
- **A copy of Night 3 is ready to save.** Its Moon Bath opens at 2.8 L/s, with "Rounded from 2.75"
  beside that rate. Night 3 itself still leaks 2.75.

## The rules, and what's proved

Once a night has begun, only three things can change it: a *tick* of the clock, which is a fiftieth of
a second, a move, and an undo. The rules below are proved for every line-up, room and tick.
site/src/rules/promises.stet has the exact words for those three.

- **Time is the same for everyone.** Every room takes each tick exactly once, and a move or an undo
  takes no time. The compiler checks that only the page's clock makes time pass.
- **Nobody passes anybody.** A tick leaves the same people in the same order, at least 60 cm apart.
- **Handovers happen only where two meet.** A bucket changes hands only between neighbors who are
  exactly 60 cm apart, when the one nearer the flood had water and the other had none. All of its
  water goes with it. Two who meet like that always trade, unless one is busy.
- **Buckets are never created or lost.** There's one for each of the night's crew, and each is in
  exactly one pair of hands, however people are moved. Each of the crew is in exactly one place.
- **Nor is water.** Every milliliter that has leaked into a room is in its flood, on its floor, in a
  bucket or down its drain. A bucket is filled only by the first in line, at the flood, or by an
  undo. Water is bailed only by the last in line, at the drain, and by just what their bucket held.
  Otherwise a bucket loses water only when its carrier is right behind another, falls or is moved.
- **Pace follows from strength, load and wetness.** In each tick, everyone who isn't busy takes the
  whole stride that their own strength, their load and the tile underfoot give them, rounded down to
  a millimeter. They go forward with water and back without, and only a neighbor or the end of the
  walk cuts it short. More strength always raises the pace, more load never does, a full bucket takes
  off at least a third, a wetter floor always lowers it, and it's never zero.
- **Nobody is busy without a cause.** That's joining a line, dipping, handing over, tipping, or
  falling with water on a slippery tile, and each takes a fixed time.
- **A move in mid-night moves one person.** They get the place in the line that was asked for, with
  their own bucket, emptied. Its water fills the tile where they stood, up to 1.4 L, and the rest goes
  straight into that room's flood. Other tiles and rooms are untouched, and nobody moves in the line
  that they left. In the one that they join, the others keep their order and shuffle by at most 60 cm,
  and not at all if the gap is 1.2 m or more. Before the start, a move also respaces the lines, keeps
  their order and leaves nobody busy. Anyone who has arrived can be moved to any other place until the
  night ends, and a move that's refused changes nothing.
- **Undo takes back only the latest move, only once, and never late.** It goes ahead just when
  there's a move still to take back, that move is under three seconds old, and the night hasn't ended.
  Otherwise it changes nothing. That the old place is still there to go back to is checked on every
  call. The page's other reasons to refuse, such as Start or a held bather, are only tested.
- **An undo moves that one person back.** Their spot and their water are as "Taking back a slip" says.
  They never get more than they dropped, and less only if the flood is left empty. Only the rooms that
  they leave and return to are touched. Every line has the order that it had before the move, so long
  as the night doesn't list that person twice.
- **A night is lost as soon as a room's flood reaches 100 L,** whether from the pipe or a dropped
  bucket, and saved only by lasting until closing time. After that, no time, move or undo changes
  it. Every room starts dry, and its peak is never less than a flood that it has had, even one that an
  undo took back. That the peak is no higher than that, and the stars that it earns, are only tested.
- **Rounding never crosses a mark.** A figure in liters is on the same side of 50, 75 and 100 L as the
  water is.
- **A room's badge fits who's there.** It says "Nobody here" just when the room is empty, and judges a
  rhythm only of two or more. While the chart marks steady bunching, neither the badge nor the chart
  says settling or rhythm.
- **Leaving and deleting ask first.** The page gives up a night in progress, or deletes a kept one,
  only after a yes. That the question is about that night is only tested. That no night is replaced
  while it's still running or paused is checked on every call.

All of that holds on a player's own night too. And for those:

- **None that breaks a limit is played.** The limits are checked each time that a night is made,
  whether by the editor, from a link or from storage. It's proved that one which passes is played with
  its closing time, rooms, bursts, drips and arrivals within them.
- **A link gives exactly its night.** What's written after the # is proved to read back as the night
  that it was written for. Getting it into and out of an address is only tested.
- **A best stays with the night that earned it.** The shelf records or gives a best only if the kept
  night is the same as the one played, but for its name. Which night and peak the page passes in, and
  the best of a link that isn't kept yet, are only tested.
- **Saving, playing or deleting one night changes no other,** and a new night is refused just when
  there are 20. Save keeps the best just when the night in the editor matches the one now on the
  shelf, but for its name.
- **Save replaces another tab's changes only after a yes.** Without one, it's refused just when the
  kept night differs from the one that was opened, or there's no room, and then it changes nothing.
  That the editor passes in the night that it opened, and that the question is about that night, are
  only tested. A browser has no lock on its storage, so two tabs that save within a few milliseconds
  of each other can still lose a change.

The proofs are about the rules in the Stet source. They don't cover what the page passes in or draws,
the browser's storage, or the JavaScript that it runs. They're about calls that return: indexes and
sums that the compiler can't prove safe are checked at run time. They take the tuning as given, such
as the pace's formula, the 60 cm and how long each job takes, and tests pin those numbers.

## What's only tested

- That lines get anywhere: they keep bailing in any order, the right order settles at the points
  that arithmetic predicts, and a backward line bails much less.
- How much leaks and spills, where a spill lands, just when someone falls, and that the chart is told
  what really happened. Every tick of the five nights, and of some own ones, is compared with a
  plain model, in model.tests, also with moves at generated moments. So are undos of generated moves.
- Where people stand before the start, their order on the bench, when latecomers arrive, and that none
  of the five lists anyone twice.
- The verdicts of rhythm, chaos and a lone carrier, the advice, the stars and the saved records.
  verdict.tests holds 300 drawn nights to the lone carrier's rule.
- Where a drop lands and what's marked, at drawn points on six screens, and that holding someone
  changes nothing, even 3 px from the bench or the foot of the window. Touch is emulated.
- That each of the five can be won with three stars, and is lost if you do nothing. Night 1 is played
  in all six orders, and two plays of each other night are pinned tick by tick.
- That every way of leaving a night asks, and that being asked changes nothing.
- That a night without an undo plays just as it did before there was one, by those pinned plays.
- That an undo has its lines judged afresh, that Start leaves nothing to undo, and that Undo does
  nothing while someone is held or the page is asking. The compiler checks that the button and the
  key can't go around the one function that looks at those last two.
- That Save accepts all that keeps the limits, marks the right field otherwise, and saves what was
  typed. Also the timeline, the shelf's order, damaged or full storage, and two tabs on one shelf.
- That a room's tags cover neither its figures nor its picture, on twelve screens from 360 px wide and
  with up to ten in a line. And that a sideways phone, at 844 × 390, shows a whole room. The
  clock and all its buttons fit a phone either way up, also at the size that they have for a finger.
- All that the page shows and does, including how many ticks a frame is worth. Page tests move people
  by dragging, by taps and by the keys, and read back the figures and the pixels of rooms and charts.
- That a night in a browser plays out exactly as it does outside one. The scripts in test/ run the
  rules' tests as JavaScript, and play all five nights and the largest own one in the built site, in
  Chromium, some with undos. Each night's fingerprint, which covers its logs and its last state, has
  to match the native one.

The poses and the scenery were only looked at, and nobody has listened to the sound.

Stet 56 has two faults in its JavaScript that the code avoids, and the scripts watch for. It gets
`x == some(:case)` wrong if another case of that variant holds a value, so write `x is some(:case)`.
And it failed its own check on a swap of two walkers' buckets in place, which a build only warns of.

## Where the brief was silent

- Everyone holds one lettered bucket, so a handover trades a full one for an empty one.
- Someone who's moved drops their water where they stand, takes their bucket along, and steps in
  halfway between their new neighbors, who shuffle along if they have to. If that water fills the
  room, the night is lost there and then, even in a pause.
- The bench always shows people from the slowest, so putting someone from the bench back on it is no
  move, and leaves the move before it to be undone. Resume leaves it too.
- An undo can lose the night by what's dropped, which is judged once the old water is back in the
  bucket.
- Spilled water runs back into the flood as the floor dries. Nothing is random.
- A line is *in rhythm* when each pair's last three handovers are within a meter and nobody has
  bumped for 15 seconds. It's in *chaos* after two bumps or steady bunching in that time, or when a
  swing of 1.5 m or more isn't dying down. It's judged afresh whenever it changes or has to wait for
  water.
- If a room ends the night dry or deserted, the report gives the last rhythm or chaos that it saw.
  Chaos is forgiven once the line has been changed and has passed on three buckets.
- Any move into or out of a room ends a spell alone there, even one that's undone. Waiting for water
  doesn't.
- Someone who's dropped while the page is asking "Leave this night?" stays where they were.
- Undo is disabled while someone is held, which counts from the press on their tag or picture. To
  make room for it on a phone, Start, Pause and Resume have no icon there.
- A sideways phone shows one room at a time. The bench is beside it, and the story, the tip and the
  star marks scroll under the bench.
- A name's characters are Unicode code points, so an emoji that's made of several counts as several.
  A rate may be typed with a comma, as in 3,5. A room's two drips are over different tiles.
- The order in which bursts or drips were entered makes no difference to a night, so the editor shows
  them sorted the next time. The order of its rooms does.
- "Rounded from 2.75" shows only while that rate is still 2.8, and isn't saved with the night.
- What's typed in the editor waits there until Save, Cancel or a reload, even if another night is
  played meanwhile. No shortcut works on the shelf or in the editor.
- A link stays in the address while its night is on, so a reload opens it again, but see "Known
  limits". A link's night that isn't kept yet can also be kept from the shelf, after making room,
  until another night is opened.
- A stored night that's damaged or breaks a limit is left off the shelf, and the others stay. If the
  browser won't save, the shelf lasts until the page is closed.
- A night that another tab changes or deletes while it's being played is no longer that kept night.
  It can be kept afresh.

## The code

- site/src/rules has no vars or views. Read it in the order pace, floor, walker, line, house,
  logbook, nights and shift. promises.stet never runs, and says what the claims hold those to.
  round_trip.stet is a proof about undoing. A player's own night is in design, draft, link and shelf.
  Links and browsers hold a Design's JSON, so its layout has to stay readable.
- site/src/paint draws on the canvases, and only reads the rules' values.
- In site/src, game.stet has the state, clock.stet runs it, and app.stet puts the views together.
  own_nights.stet keeps the shelf, links.stet follows the address, and undoing.stet says when Undo
  may be used.

The tags are extra/sortable, which moves them by taps and keys. Tags and bathers are both dragged with
its `dragging`, in holding.stet. The page also uses Stet's look, icons, dialog, menus, tabs, tooltips
and shortcuts. It leaves out:

- extra/sortable's own drags, because they go to the nearest list even if it's hidden or far away, and
  rearrange the tags under the pointer. lineup.stet keeps presses from it.
- extra/data_table, because each line's five figures head its chart and aren't a table, and the shelf
  is a short list whose order is fixed.
- toasts, because they'd cover a room at just the moment that it needs watching, and a copied link
  has to stay beside its night.
- range_slider, because a burst's times are typed, and a wrong one has to be kept and explained.
