# The Bathhouse Bucket Line

A game in a web page. Pipes are bursting in a bathhouse, and bathers of very different strengths
offer to bail. Each carries a full bucket forward until someone takes it, and then walks back for
the next. Put them in the right order and they find their own handover points. Put a slow one in the
wrong place and they bunch up, spill and fall over. There are five nights, and each ends with a
chart of every line settling into rhythm or chaos.

Drag a bather, or their name tag, to any place in any line or to the bench, and press Start. Time
stands still while you hold someone. Last until closing time with no room reaching 100 L. Keeping
every room to 75 L earns a second star, and to 50 L a third. Press `?` for the rest, and for the keys.

    stet run --watch    # serves it at http://127.0.0.1:8080
    stet test           # the page tests need Chromium
    stet prove
    stet release        # writes the site to site/dist

It's written in Stet, whose pages are experimental, and has been tried only in Chromium. The tools
need Node 22.15 or later.

## The rules, and what's proved

These are proved of the code in site/src/rules, for every line-up and every tick.

- **Nobody passes anybody.** A tick leaves the same people in the same order, at least 60 cm apart.
  When the player puts someone in or takes them out, the others keep their order.
- **Handovers happen only where two meet.** A bucket changes hands only between neighbors who are
  exactly 60 cm apart, when the one nearer the flood had water and the other had none.
- **Buckets are never created or lost.** There's one for each of the night's crew, and each is in
  exactly one pair of hands, however people are moved.
- **Nor is water.** Every milliliter that has leaked into a room is in its flood, on its floor, in a
  bucket or down its drain. It's bailed only when the last in line is at the drain.
- **Pace follows from strength, load and wetness.** More strength never slows someone, more load
  never speeds them up, a wetter floor always slows them, and the pace is never zero. Nobody goes
  further in a tick than their own pace allows.
- Once a night has ended, neither time nor a move changes it.

## What's only tested

- That lines get anywhere: they keep bailing in any order, the right order settles at the points
  that arithmetic predicts, and the wrong one bails much less.
- How much is spilled, when someone falls, and which tile is underfoot.
- That a moved bather ends up where they were put, and is never in two places.
- When pipes burst, the verdicts of rhythm and chaos, the advice, the stars and the saved records.
- That every night can be won with three stars, and is lost if you do nothing.
- All that the page shows and does. Page tests drag with a mouse, a finger and the keys, and read
  back the figures and the pixels of the rooms and charts.

The poses and the scenery were only looked at, and nobody has listened to the sound.

## Where the brief was silent

- Everyone holds one lettered bucket, so a handover trades a full one for an empty one.
- Someone who's moved drops their water where they stand, takes their bucket along, and steps in
  halfway between their new neighbors, who shuffle along if they have to.
- Spilled water runs back into the flood as the floor dries. Nothing is random.
- A line is *in rhythm* when each pair's last three handovers are within a meter and nobody has
  bumped for 15 seconds. It's in *chaos* after two bumps in that time, or when a swing of 1.5 m or
  more isn't dying down. It's judged afresh whenever it changes or has to wait for water.

## The code

- site/src/rules has no vars or views. Read it in the order pace, floor, walker, line, house,
  logbook, nights and shift.
- site/src/paint draws on the canvases, and only reads the rules' values.
- In site/src, game.stet has the state, clock.stet runs it, and app.stet puts the views together.

The tags are extra/sortable, and bathers are lifted out of the picture with its `dragging`. The page
also uses Stet's look, icons, dialog, tabs, tooltips and shortcuts. It leaves out extra/data_table,
because each line's five figures head its chart and aren't a table, and toasts, because they'd cover
a room at just the moment that it needs watching.
