# The Bathhouse Bucket Line

This is a puzzle game in a web page. Pipes are bursting in a bathhouse, and bathers of very
different strengths offer to bail. Each carries a full bucket forward until someone takes it, and
then walks back for the next. Your job is to choose who stands in which line, and in what order. In
the right order they find their own handover points, and in the wrong one they bunch up, spill and
fall over. There are five nights, and you can make more to send to a friend.

## Start it

You need Stet 56 and Node 22.15 or later. Run this in the project's folder, and then open
http://127.0.0.1:8080.

    stet run --watch

Stet's pages are experimental, and the game has been tried only in Chromium.

## Play Night 1

The page opens on Night 1, where you have a minute to keep the Plunge Pool under 100 L. The flood is
on the left, and the drain is the funnel on the right. Bruno, Yusuf and Nana stand between them, and
the name tags under the picture give their strengths as 10, 5 and 2.

1. Press **Start** without moving anyone. Bruno keeps running into the slower people ahead of him,
   and the room's badge turns to "Chaos". After 35 seconds, a report says "The Plunge Pool
   overflowed" and "Bruno can't get past Nana".
2. Press **Try again**. Drag Nana's tag to the left of the others, and then Bruno's to the right of
   them. The line is now Nana, Yusuf, Bruno, with the slowest at the flood.
3. Press **Start**. Within half a minute the badge says "In rhythm", and the white dots on the
   chart, which are the handovers, fall into two level rows.
4. When the clock runs out, the report gives you three stars. It says "The bathhouse is saved", "The
   water peaked at 47 L" and "Settled into rhythm". Press **Next night** to go on.

Later nights have several rooms, so you'll move people between them. Press `?` for help and the
keys.

## What's proved

Under [The rules](#the-rules), **each rule that begins in bold is proved,** for every line-up, room
and moment, on your own nights too. It says so where a part of one isn't. In short, nobody passes
anybody, buckets change hands only where two people meet, no bucket or water is created or lost, and
pace follows from strength, load and wetness. A move or an undo moves just one person, and the page
asks before it gives up a night, deletes one or replaces another tab's changes.

The proofs are about the rules in the Stet source. They don't cover what the page passes in or
draws, the browser's storage, or the JavaScript that it runs. They're about calls that return:
indexes and sums that the compiler can't prove safe are checked at run time. They take the tuning as
given, such as the pace's formula, the 60 cm and how long each job takes, and tests pin those
numbers.

## What's only tested

The rules that don't begin in bold are only tested, and so are these things.

- Lines keep bailing in any order, the right order settles at the points that arithmetic predicts,
  and a backward line bails much less.
- How much leaks and spills, where a spill lands, just when someone falls and what the chart is told
  agree with a plain model at every tick, also with generated moves and undos.
- Each of the five nights can be won with three stars, is lost if you do nothing, and lists nobody
  twice.
- The page shows and does what it should, including the example above, the advice, arrivals,
  records, the editor and how many ticks a frame is worth. Touch is only emulated.
- The page gives the rules the right night and peak, keeps the best of a link that isn't kept yet,
  and asks each question about the right night.
- A night plays out in a browser exactly as it does outside one.

The poses and the scenery were only looked at, and nobody has listened to the sound.

## The rules

### Winning and losing

- **A night is lost as soon as a room's flood reaches 100 L,** whether from the pipe or a dropped
  bucket, even in a pause. It's saved only by lasting until closing time, and once it has ended,
  nothing changes it. Every room starts dry, and its peak is never less than a flood that it has
  had. That it's no higher is only tested.
- A saved night earns one star. Keeping every room to 75 L earns a second, and to 50 L a third.
  Night 1 demands the exact order for three, so its pipe leaks 3.9 L/s.
- **Rounding never crosses a mark.** A figure in liters is on the same side of 50, 75 and 100 L as
  the water is.
- **Time is the same for everyone.** Once a night has begun, only a move, an undo or a *tick* of a
  fiftieth of a second can change it. Every room takes each tick exactly once, the other two take no
  time, and only the page's clock makes time pass.

### Carrying water

- **Nobody passes anybody.** A tick leaves the same people in the same order, at least 60 cm apart.
- **Handovers happen only where two meet.** A bucket changes hands only between neighbors who are
  exactly 60 cm apart, when the one nearer the flood has water and the other has none. They trade
  buckets, and all of the water goes along. Two who meet like that always trade, unless one is busy.
- **Buckets are never created or lost.** Each of the night's crew is in exactly one place, and holds
  exactly one of its lettered buckets, which nobody else has.
- **Water is never created or lost.** Every milliliter that has leaked into a room is in its flood,
  on its floor, in a bucket or down its drain. A bucket is filled only by the first in line, at the
  flood, or by an undo. Water is bailed only by the last in line, at the drain, and by just what
  their bucket held. Otherwise a bucket loses water only when its carrier is right behind another,
  falls or is moved.
- **Pace follows from strength, load and wetness.** In each tick, everyone who isn't busy takes the
  whole stride that their own strength, their load and the tile underfoot give them, rounded down to
  a millimeter. They go forward with water and back without, and only a neighbor or the end of the
  walk cuts it short. More strength always raises the pace, more load never does, a full bucket
  takes off at least a third, a wetter floor always lowers it, and it's never zero.
- **Nobody is busy without a cause.** That's joining a line, dipping, handing over, tipping, or
  falling with water on a slippery tile, and each takes a fixed time.
- Spilled water runs back into the flood as the floor dries. Nothing is random.
- A room's line about its pipe says "+20 L surge" while a burst is still to come, and until that
  burst's first two seconds are over. It tells of one burst at a time.

### Moving people

- To move someone, drag them or their tag, tap the tag's handle and then its new place, or use the
  keys.
- Time stands still while you hold someone. For a bather in the picture, that's from the press. For
  a tag, it's only from when the tag lifts, as it does once it's dragged a few pixels, a finger has
  rested on it, or a tap or a key has picked it up.
- Someone who's dragged goes to what shows under the pointer as they're let go, which may be any
  part of a room or of the bench's panel. Anywhere else, nothing is marked and nothing moves.
- On a picture, they join after everyone who stands nearer the flood than the pointer, and a marker
  shows that gap. Under the picture, a tag goes between the tags that it's dropped among, where a
  gold bar shows.
- Letting go within 8 px of the press, with nothing scrolled meanwhile, is never a move. A tag
  that's carried near an edge scrolls the page, but not until it has left those 8 px.
- **A move moves one person.** Anyone who has arrived can go to any other place in any line, or to
  the bench, until the night ends, and a move that's refused changes nothing. They get the place
  that was asked for, with their own bucket, emptied. Its water fills the tile where they stood, up
  to 1.4 L, and the rest goes straight into that room's flood. Other tiles and rooms are untouched,
  and nobody moves in the line that they left. In the one that they join, the others keep their
  order and shuffle by at most 60 cm, and not at all if the gap is 1.2 m or more. Before the start,
  a move also respaces the lines, keeps their order and leaves nobody busy.
- They step in halfway between their new neighbors. Before the start, a line stands evenly along the
  walk.
- The bench always shows people from the slowest, so putting someone from the bench back on it is no
  move.

### Undo

- **Undo takes back only the latest move, only once, and never late.** It goes ahead just when
  there's a move still to take back, under three seconds of the night have passed since, and the
  night hasn't ended. Otherwise it changes nothing. That the old place is still there is checked on
  every call.
- Its button and the key U work while lining up, running or paused. Start, or beginning another
  attempt, leaves nothing to undo, but Resume and a change of seat on the bench leave the move as it
  is.
- It's disabled while the page is asking "Leave this night?", and while someone is held, which here
  counts from any press on them. The compiler checks that nothing goes around the function that
  looks at this.
- **An undo moves that one person back,** to the bench or to their old place in their old line. They
  drop what they've picked up since, and take the usual moment to join. Only the rooms that they
  leave and return to are touched. Every line has the order that it had before the move, so long as
  the night doesn't list that person twice.
- **After the start, they get back their spot and their water.** They stand on the very spot that
  they left, unless a neighbor is now past it or under 60 cm from it, and then they step in as after
  any move. The water comes off the tile where it fell as far as that goes, and the rest out of that
  room's flood. They never get more than they dropped, and get a part or nothing only if the flood
  is left empty.
- **It takes back neither a peak nor a loss,** and what's dropped can lose the night. That's judged
  once the old water is back in the bucket.

### The badge and the verdict

- **A room's badge fits who's there.** It says "Nobody here" just when the room is empty, and judges
  a rhythm only of two or more.
- A line is judged afresh whenever it's changed, by a move or an undo, or has to wait for water.
- It's *in rhythm* when each pair's last three handovers are within a meter, and nobody has bumped
  for 15 seconds. People who are close in strength may never settle, even in the right order.
- It's in *chaos* after two bumps or steady bunching in those 15 seconds, or when a swing of 1.5 m
  or more isn't dying down. "All dry" outranks all three.
- **A line that's steadily bunched is never called settling or in rhythm,** by the badge or the
  chart. That's 3 seconds or more, in all, of the last 15, counted in the tenths of a second that
  the chart marks since the line was last judged afresh. A tenth counts once, however many people
  are bunched.
- If a room ends the night dry or deserted, its verdict is the last rhythm or chaos that it saw.
- Chaos is forgiven once the line has been changed and has passed on three buckets, or once someone
  has tipped three buckets in one spell alone. Any move into or out of the room ends such a spell,
  even one that's undone, but waiting for water doesn't.
- If the night ends during a spell with three buckets tipped, and the badge at "Going it alone", the
  verdict is "A lone carrier", even after an earlier rhythm.

### Leaving a night

- While a night is running or paused, choosing another, starting over, opening a link or going to
  the shelf or the editor asks "Leave this night?". Meanwhile time stands still, the shortcuts do
  nothing, and someone who's dropped stays where they were, so being asked changes nothing.
- **A night in progress is given up only after a yes.** That none is replaced before it's given up
  is checked on every call.
- Reloading or closing the page loses the night, without asking. Only the shelf, the best results
  and the sound setting are kept.

### Making a night

A new night starts in the editor, as a copy of one of the five. It has these limits, and Save says
beside a field which one is broken.

- A name has 1 to 30 characters, once trimmed. They're Unicode code points, so an emoji that's made
  of several counts as several. Closing time is from 30 to 180 whole seconds.
- There are one to four rooms, each once. A room has 16 tiles, and drips over up to two different
  ones.
- A room has one to three bursts, of 0.5 to 12.0 L/s in tenths, and a rate may be typed with a
  comma, as in 3,5. Each burst lasts at least 5 seconds, ends by closing time, and is at least 5
  seconds clear of the room's others.
- Each regular comes at most once, before closing time, and someone comes at 0. They all start on
  the bench.
- **No night that breaks a limit is played.** The limits are checked each time that a night is made,
  whether by the editor, from a link or from storage. It's proved that one which passes is played
  with its closing time, rooms, bursts, drips and arrivals within them.
- The order of a night's rooms matters, but the order in which its bursts or drips were entered
  doesn't, so the editor shows those sorted the next time.
- Night 3's Moon Bath leaks 2.75 L/s, so a copy opens at 2.8, ready to save. "Rounded from 2.75"
  shows beside that rate while it's still 2.8, and isn't saved with the night.
- What's typed waits in the editor until Save, Cancel or a reload, even if another night is played
  meanwhile. No shortcut works in the editor or on the shelf.

### The shelf

The sixth tab, "Your nights", is a shelf of the nights that are kept in this browser, oldest first.
Each can be played, edited, deleted or sent as a link.

- **Saving, playing or deleting one night changes no other,** and a new night is refused just when
  there are 20. One is deleted only after a yes.
- **A best stays with the night that earned it.** The shelf records or gives a best only if the kept
  night is the same as the one played, but for its name. Save keeps the best just when the night in
  the editor matches the one now on the shelf in that way.
- **Save replaces another tab's changes only after a yes.** Without one, it's refused just when
  there's no room, or the kept night differs from the one that was opened, in its name or anything
  else, and then it changes nothing. A new best is no difference, and a night that was deleted
  meanwhile is saved as a new one.
- The question is "This night was changed in another tab. Replace it?". "Keep editing", or Escape,
  leaves the shelf and the typing alone, and "Replace" saves over whatever is there by then. A
  browser has no lock on its storage, so two tabs that save within a few milliseconds can still lose
  a change.
- A night that another tab changes or deletes while it's being played is no longer that kept night.
  It can be kept afresh.
- A stored night that's damaged or breaks a limit is left off the shelf, and the others stay. If the
  browser won't save, the shelf lasts until the page is closed.

### Links

- **A link gives exactly its night.** What's written after the # holds the whole night and no best,
  and reads back as the night that it was written for. Getting it into and out of an address is only
  tested.
- Opening one lines its night up, and leaves the shelf alone until "Keep this night" is pressed.
  That can also be done from the shelf, after making room, until another night is opened. If the
  shelf already has that very night, that one opens instead.
- A link stays in the address while its night is on, so a reload opens it again, but see the first
  of the known limits.

### Screens

- A room's tags cover neither its figures nor its picture, with up to ten in a line, on screens from
  360 px wide.
- The clock and all its buttons fit a phone either way up, also at the size that they have for a
  finger. To make room, Start, Pause and Resume have no icon there.
- A sideways phone shows one whole room at a time. The bench is beside it, and the story, the tip
  and the star marks scroll under the bench.

## Known limits

- *"Keep playing" can take a link out of the address.* If a second link is pasted while a link's
  night is in progress, and that's the answer, the night plays on but a reload opens Night 1. The
  browser's Back button still finds the first link.
- *A full shelf can't be reached from a waiting draft.* If the shelf fills up while a new night is
  in the editor, Save asks for one to be deleted, but the shelf's tab shows the editor. The ways out
  are Cancel, which loses the draft, and a second tab.
- *Many latecomers crowd a small upright phone.* The bench stays on screen and lists them all, so
  with nine still to come, no whole room fits at 360 × 640.

## The code

    stet test           # the page tests need Chromium
    stet test --scripts # also tests the JavaScript that's shipped
    stet prove
    stet release        # writes the site to site/dist

- site/src/rules has no vars or views. Read it in the order pace, floor, walker, line, house,
  logbook, verdict, nights and shift. A player's own night is in design, draft, link and shelf.
  Links and browsers hold a Design's JSON, so its layout has to stay readable.
- rules/promises.stet has the exact words that a tick, a move and an undo are proved to keep, and
  round_trip.stet is a proof about undoing. The spec functions and rules/model.tests look like
  copies of the code on purpose, so keep them apart from it.
- site/src/paint draws on the canvases, and only reads the rules' values.
- In site/src, game.stet has the night and its phase, clock.stet runs it, and app.stet puts the
  views together. holding.stet says who is held, where they'd land and what that stops.
  own_nights.stet has the shelf, keeping.stet the own night that's on, and links.stet the address.
- A test of what holding someone stops goes in holding.tests, of where a drag lands in
  dropping.tests, and of taps and keys in lineup.tests. helpers.tests drives the page, and
  rules/playing.tests plays a night without one.

Stet 56 has two faults in its JavaScript that the code avoids, and the scripts in test/ watch for.
It gets `x == some(:case)` wrong if another case of that variant holds a value, so write
`x is some(:case)`. And it failed its own check on a swap of two walkers' buckets in place, which a
build only warns of.

The tags are extra/sortable, which moves them by taps and keys. Tags and bathers are both dragged
with its `dragging`. The page also uses Stet's look, icons, dialog, menus, tabs, tooltips and
shortcuts. It leaves out:

- extra/sortable's own drags, because they go to the nearest list even if it's hidden or far away,
  and rearrange the tags under the pointer. lineup.stet keeps presses from it.
- extra/data_table, because each line's five figures head its chart and aren't a table, and the
  shelf is a short list whose order is fixed.
- toasts, because they'd cover a room at just the moment that it needs watching, and a copied link
  has to stay beside its night.
- range_slider, because a burst's times are typed, and a wrong one has to be kept and explained.
