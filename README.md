# Air for the Photo Dive

This page shows an underwater photographer why ten minutes with a deep seahorse cost so much air.
You drag a dive's depth over time, and see how each subject drains your tank and your buddy's, and
moves the moment to turn back. Then you print a slate to dive by.

**It doesn't calculate decompression.** It counts gas only, and is no substitute for a dive computer
or for training.

## Plan a first dive

The page is written in Stet, and runs in the browser with no server. With Stet and Node 22.15 or
later, run this in the project's folder, and open http://127.0.0.1:8080.

    stet run --watch

1. A first visit has a Seahorse at 28 m, a Turtle at 16 m and a Clownfish at 5 m. Their cards say
   that a minute costs you 5.7 bar with the Seahorse, and only 2.3 bar with the Clownfish. The plan
   runs short, so the heading is "Turn back by 40:00".
2. The gear is at the top. Your buddy breathes more than you, so type 20 in **Your buddy's** and
   press Enter. The chart now says "Buddy below reserve at 27:28", and the Seahorse has 5 min
   available.
3. Drag the round knob after the Seahorse to the left, until its stay is 5 min. The heading becomes
   "The reserve holds all the way".
4. Under **Dive slate**, set **Your gauge** to 10 bar and **Buddy's gauge** to 100 psi.
5. Click **Print slate**. The sheet has your gear and this table.

| Subject | Depth | Arrive | Leave | Your leaving pressure | Your reserve | Buddy's leaving pressure | Buddy's reserve |
|-|-|-|-|-|-|-|-|
| Seahorse | 28 m | 3:00 | 8:00 | 150 bar | 90 bar | 2300 psi | 1300 psi |
| Turtle | 16 m | 11:00 | 23:00 | 90 bar | 60 bar | 1300 psi | 900 psi |
| Clownfish | 5 m | 26:00 | 40:00 | 50 bar | 50 bar | 700 psi | 700 psi |

Under water, move on at the leaving time, or when either gauge is down to its leaving pressure,
whichever comes first.

For a dive of your own, add up to eight subjects, down to 40 m. Drag a subject up or down for its
depth, and sideways for how long the swim to it takes. The arrow keys do the same, and Escape
cancels a drag. A subject's card can rename, reorder or remove it. Point at the chart or press play
to see both tanks at any moment. Your buddy's lines are the dashed ones.

## The rules that must always hold

1. **Gas.** A minute takes a diver's surface rate × (1 + meters ÷ 10). You both dive the planned
   profile, each on your own tank and at your own rate. The count is never too low, and a tank's
   pressure is rounded down.
2. **Each tank has its own reserve,** which gets two divers up on that tank. You both breathe faster
   than usual while you sort things out, rise at the ascent limit, and make a safety stop if you
   start from 5 m or deeper. That gas is rounded up to a whole bar, and the pressure to keep at the
   surface is added. The **Reserve** button has the settings.
3. **The first second at which either tank is below its reserve is marked,** with whose it is, or
   both. Having exactly the reserve isn't below it. A plan that never gets there holds, and its
   closest margin is the smallest on either tank, in bar.
4. **Every ascent that's faster than the limit is marked,** and "Slow down" brings it within the
   limit. One that's exactly at the limit isn't marked.
5. **Available minutes** are the most whole minutes that you can spend with a subject, with the rest
   of the plan unchanged and neither tank ever below its reserve. They're 0 if even one wouldn't do.
   "Or N min" is the same figure if you go straight up from there. A card names the tank that allows
   fewer, and warns if the plan runs short or its subject has no minutes.
6. **Turning back by the time that's given keeps both reserves.** If the plan holds, that's the end
   of the last subject's available minutes, and the chart marks it. If it runs short, you go
   straight up from the last subject that you can spend a minute with. The time is then the end of
   its available minutes, or of its planned stay if it has none, and never later than going straight
   up allows.
7. **There's a slate only for a plan that holds,** has a subject and has no fast ascent. Every such
   plan gets one, with a row for each subject.
8. **A leaving pressure** is the fewest whole bar with which that diver can leave that subject, dive
   the rest as planned, and never be below the reserve. The slate rounds each one, and each reserve,
   by itself up to a mark on that diver's gauge. A bar is 14.504 psi, so 41 bar is written as
   41 bar, 50 bar or 600 psi.
9. **An edit changes only what it should.** A knob changes its own stay, and a subject its own depth
   and swim, as far as their limits. Adding, moving or removing a subject keeps the gear and the
   other stays, and never shortens a swim. Choosing a gauge changes no figure but that diver's
   pressures on the slate.

## The other rules

- **An entry counts** once you press Enter or leave its field. A finger leaves it by tapping,
  dragging or scrolling anywhere else. A field turns down a number that's outside its limits.
- **Your buddy's tank** follows yours while "Buddy's tank is the same as mine" is ticked, and its
  fields start from yours each time that you untick it. Each diver's gauge is part of the gear too,
  and the box doesn't affect it.
- **Units** are metric, apart from a psi gauge on the slate, whose fill is also given to the nearest
  psi. What a minute costs, and where the air goes, are about your own tank.
- **The swim to a subject stays with that subject,** and goes when it's removed. A new subject's
  swim is a gentle one, which rises at the limit or descends at 18 m/min, rounded up to 15 s. A swim
  that gets a new end takes the longer of its old time and a gentle one. Any other keeps its time,
  even if it's too fast.
- **A drag takes what shows at the spot that you press.** Knobs are on top of captions, and captions
  of pictures. Between two of a kind the later subject's is on top, but a picture comes forward
  while it's pointed at. A press that's only close to one takes that one, and a stay's bar takes its
  subject.
- **Nothing on the chart hides a caption or a speed tag.** One that would touch a knob, a picture, a
  fast ascent's mark or another label moves aside, and a caption that has moved is outlined in its
  subject's color. With more than three subjects, a short stay's caption waits until its subject is
  dragged, pointed at or has the focus, and only one of those shows at a time.
- **The plan and its gear are saved in the browser,** and **Copy link** shares them. Every change
  can be undone until the tab is closed or reloaded, or another tab changes the plan. A plan of
  yours that a link or an example replaces is kept, with its gear, under **Set aside**.
- **A save, a link or a plan set aside is checked as it's read,** apart from the length of its
  names. Gear that it leaves out gets its usual value, so an older one opens with the box ticked and
  gauges of 1 bar. It's bad if it breaks a limit, has an unknown gauge, or gives a buddy's tank
  without both its size and fill. A bad link leaves your plan alone.
- **Print slate** prints the slate alone. The browser's own Print has the whole page with each row
  whole, but without the knobs or the choice of gauges.

## Limits to know before you dive

- The model is an ideal gas, seawater and steady breathing. Nothing here shows that it fits a real
  diver, and the page lists what it leaves out.
- The page can't know the distances, so check the swims after you rearrange a dive.
- The minutes and the turn count every swim as you drew it, even one that's too fast. Slowing it
  down can lower them.
- A shortfall may be no more than the reserve's rounding, which makes it fall in steps. A stay that
  ends right on it can dip below as you start up, and that minute then isn't available.
- A coarse gauge can shorten or cancel a stay, with no warning, since its leaving pressure may be
  more than the plan leaves you, or even than the fill. Its needle can also go under the slate's
  reserve on a plan that holds.
- Ctrl+Z inside a field puts back only its number. The figures follow when you leave the field.
- A damaged save gives way to the example and the usual gear with no message, so check your gear.
- If the browser's storage is full, a link can replace your plan without setting it aside.
- Two plans under **Set aside** read the same if they differ only in a detail such as a breathing
  rate.
- At 320 px with large text, the time on the chart's mark can be cut off. The verdict gives it too.
- Stet's pages are experimental. This one has been tried only in Chromium, with an emulated finger
  and PDFs, and on no real phone or printer.

## What is proved

**The figures in the nine numbered rules are proved** for any gear and plan that can be entered,
saved or linked, with the exceptions in the next section. The claims are in site/src/rules, and
promises.stet there has the main ones in the diver's terms. These are proved too:

- Every plan gets an answer, and reads back the same from a save or a link. No sum, index or
  division in the page's own code can fail, and the chart has room for the whole dive and both
  fills.
- Whenever a tank isn't below its reserve, the gas that's really in it would get both divers up. The
  same goes for every second after leaving a subject with the slate's pressure, which is never under
  the reserve beside it.
- The gas that's counted is exact during a stay and at the end of a swim. In the middle of a swim
  it's too high by at most 0.05% of that swim's gas.
- A buddy's tank that's the same as yours follows it, and with the same breathing it has the same
  figures.
- Each caption and tag is given a place that's clear of the boxes that it's told to avoid, and of
  every other label that doesn't wait.

The proofs are about whole seconds, with depths rounded to the deeper centimeter and the time to
rise rounded up. They take Stet's libraries and the browser as given, and suppose that memory
doesn't run out. Their model is physics.stet, `is_enough` in reserve.stet, and `has_mark` and
`whole_bar` in gauge.stet. That was written from the rules above, so a mistake in a rule would be in
both.

## What is only tested

- The proofs begin at an edit that has reached the plan. That each field, button, key and drag makes
  the right edit is tested.
- They end at the figures that the views are given. All that's drawn, written or printed is read
  back by tests, which compare it with figures worked out by hand and with a plain model.
- For a plan that runs short, the time to turn back is proved to be safe. That it's just the time
  that rule 6 gives, and no earlier, is tested.
- A gauge is proved not to change the shortfall, the ascents, the minutes, the readings, the slate's
  times or the other diver's pressures. That it changes nothing else is tested.
- The other rules are tested, except as said above. So are where a subject is added or moved to, and
  how the reserve is divided into stages and the tank among the subjects.
- That eight subjects fit a sheet of A4 or Letter is tested. That the slate is black on white, and
  that lines which coincide both show, was only checked by eye.

## Working on the code

    stet test --scripts    # runs the tests, many in Chromium, and the scripts in test/
    stet prove             # proves the claims
    stet release           # writes the site to site/dist

Paths here are under site/src. The calculations are in rules/, which has no vars or views.
planner.stet holds the plan and any drag, cursor.stet the moment that's shown, and chart/ draws the
profile. Each other file is one part of the page, or a helper for them.

- rules/physics.stet, rules/numbering.stet, the other spec functions and model.tests repeat the code
  on purpose. Don't merge them with the code that they check.
- chart/sizes.stet repeats sizes from the chart's style sheets, and names the rule for each.
- art.css has an outline of each subject's picture, so trace it again if the picture changes.
- A new control that a finger can drag has to be added to entry.stet.
- Tests share their plans in rules/samples.tests, and their steps in helpers.tests. Measuring the
  chart sends a page test to Chromium, unless it has `Ruler = NoRuler {}`.

The page uses Stet's look, icons, menus, toasts, shortcuts, extra/sortable, extra/undo and, for the
slate, extra/data_table. It leaves out these parts:

- The subjects are cards that are ordered by hand, and the reserve's stages are a short sum, so
  neither uses extra/data_table.
- extra/gestures pans and zooms, and extra/sortable/dragging makes a finger rest first, where a grip
  on the chart should move at once.
- A click outside the menus' Popover would close it before its field had sent what was typed.
- A gauge has three fixed choices, so it needs no combobox.
- There are no dialogs or tooltips, since a change is undone and not confirmed, and hints always
  show.
