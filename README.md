# Air for the Photo Dive

Why do ten minutes with a deep seahorse cost so much air? Drag a dive's depth over time, and watch
each subject drain your tank and your buddy's, and move the moment to turn back. Then print a slate
to dive by.

**It doesn't calculate decompression.** It counts gas only, and is no substitute for a dive
computer or for training.

The page is written in Stet and runs in the browser, with no server. Stet's pages are experimental,
and this one has been tried only in Chromium.

## Using it

1. Enter your tank, your and your buddy's breathing rates, and your ascent limit. Untick
   **Buddy's tank is the same as mine** to enter another. **Reserve** has the settings for the shared
   ascent. An entry counts once you press Enter or leave its field. A finger leaves it by tapping,
   dragging or scrolling anywhere else.
2. Drag a subject up or down for its depth, and sideways for how long the swim to it takes. Drag
   the knob after it to linger. The arrow keys do the same, and Escape cancels a drag.
3. Read each subject's available minutes. Its card can rename, reorder or remove it.
4. Point at the chart or press play, to see both gauges and reserves at any moment. Your buddy's lines
   are the dashed ones.
5. Beside the slate, choose the marks on **Your gauge** and **Buddy's gauge**.
6. Once the plan holds, **Print slate** prints the slate alone. The browser's own Print still has
   the whole page, without the two choices or the chart's knobs.

The plan is saved in the browser, and **Copy link** shares it. Every change can be undone until the
tab is closed or reloaded, or another tab changes the plan. A plan of yours that a link or an example
replaces is kept, with its gear, under **Set aside**. Units are metric, apart from a psi gauge on
the slate. A plan has up to eight subjects, down to 40 m.

    stet run --watch    # serves it at http://127.0.0.1:8080, with Node 22.15 or later
    stet test           # runs the tests, some in Chromium, and with --scripts those in test/ too
    stet prove          # proves the claims
    stet release        # writes the site to site/dist

## The rules

- **Gas** for a minute is the surface rate × (1 + meters ÷ 10), for an ideal gas in seawater. Her
  buddy dives her profile, at the buddy's own rate.
- **Her buddy's tank** follows her size and fill while "Buddy's tank is the same as mine" is ticked.
  Each time that she unticks it, its fields start from hers. Older saves and links open ticked.
- **Each tank has its own reserve,** which gets two divers up on that tank. Both breathe faster than
  usual while they sort things out, rise at the ascent limit, and make a safety stop if they're at
  5 m or deeper at that moment. It's rounded up to a whole bar of that tank, and the pressure to keep
  at the surface is added.
- **The first second at which either tank is below its reserve is always marked,** with whose it is,
  or both. Having exactly the reserve isn't below it. If the plan never gets there, the chart marks
  the time to turn back instead, and the closest margin is the smallest on either tank, in bar.
- **The time to turn back** is the end of the last subject's available minutes. If the plan runs
  short, they go straight up from the last subject that they can spend a minute with. The time is
  then the end of its available minutes, or of its planned stay if it has none, and never later than
  going straight up allows.
- **The swim to a subject stays with that subject,** and goes when it's removed. Adding, moving or
  removing a subject never shortens another swim, or the one to the surface. A swim that gets a new
  end takes the longer of its old time and a gentle one, which rises at the limit or descends at
  18 m/min, rounded up to 15 s. A new subject's own swim is the gentle one. A swim whose two ends
  haven't changed keeps its time, even if it's too fast. **The page can't know the distances,** so
  check the swims after you rearrange a dive.
- **Every ascent that's faster than the limit is marked.** One that's exactly at the limit isn't.
- **Available minutes** are the most whole minutes that they can spend with a subject, with the rest
  of the plan unchanged, and neither tank ever below its reserve. They're 0 if even one wouldn't do.
  A card names the tank that allows fewer than the other. Every swim counts as she drew it, even one
  that's marked as too fast.
- **A leaving pressure** is the smallest whole number of bar with which that diver can
  leave that subject, dive the rest as planned, and never be below the reserve from then on.
- **Each diver's gauge** has a mark every 1 bar, 10 bar or 100 psi, and a bar is 14.504 psi. The two
  choices are part of the gear, and the box for the buddy's tank doesn't affect them. Older saves,
  links and plans set aside open with 1 bar. A link with any other gauge is a bad link.
- **Every leaving pressure and reserve on the slate is a mark on that diver's gauge.** It's the lowest
  mark that's at or above the figure in whole bar, so 41 bar is written as 50 bar, or as 600 psi.
  Each is rounded by itself, and not worked out from the next subject's mark. For a psi gauge, the
  fill is followed by the nearest whole psi.
- **Choosing a gauge changes no figure except that diver's pressures on the slate.** The rest of the
  page stays in bar, and with 1 bar so do they.
- **There's no slate** for a plan that runs short, has an ascent that's too fast, or has no subjects.
- **What a minute costs, and where the air goes,** are about her own tank.
- **With the same tank, fill and breathing rate,** every figure is that of her tank alone, though the
  slate still writes each diver's on that diver's gauge.
- **A drag takes hold of the knob, picture or caption that shows at the spot that's pressed.** Where
  two overlap, that's the one on top. Knobs are on top of captions, and captions of pictures. Between
  two of a kind, the later subject's is on top, except that a picture comes forward while it's
  pointed at. A press that's on none of these but close to one takes that one, and a stay's bar
  takes its subject.
- **Nothing on the chart hides a caption or a speed tag.** One that would touch a knob, a picture,
  a fast ascent's mark or another of them moves aside, and a caption that has moved is outlined in
  its subject's color. With more than three subjects, a short stay's caption waits until its subject
  is dragged, pointed at or has the focus, and only one of those shows at a time.

Gas is compared with the reserve after that's rounded up, so the mark always agrees with the figures
on the page. The rounded reserve falls in steps, so a stay that ends right on it can dip below in the
first seconds of the ascent. That minute doesn't count as available.

A mark can be more than the plan leaves in the tank at that subject, or even more than the fill. The
gauge then says to move on before the clock does, so a coarse gauge can shorten a stay.

## What's proved

These hold for any gear and plan that can be entered, saved or linked. The claims are in
site/src/rules, and promises.stet there has the main ones in the diver's terms.

- **Every plan gets an answer.** The calculation always ends, and never panics. A plan that's
  written as JSON, for a save or a link, reads back the same.
- **The dive that's checked is the planned one,** with her gear, depths and times. It starts and ends
  at the surface, and has no jumps between its legs.
- **Her buddy's dive** has the same profile and the same shared ascent, with the buddy's tank and
  rate. What's said below of the gas, the reserve and the gauge holds for each tank.
- **With the same tank, fill and rate,** both tanks' figures in bar are equal. The shortfall, the
  closest margin and the minutes are those of her tank alone, and no card names a tank.
- **An edit that reaches the plan changes only what it should.** A buddy's tank that's the same as
  hers follows it. Adding, removing or moving a subject keeps the gear and the other subjects'
  depths and minutes. A knob or a subject that's moved changes its own stay, or its own depth and
  swim, by that much and up to its limit.
- **Adding, moving or removing a subject never shortens a swim** to a subject that's still in the
  plan, or to the surface. Which swims get longer, and by how much, is only tested.
- **The gas that's counted is what the physics says,** as physics.stet adds it up second by second.
  That's exact during a stay and at the end of a swim. In the middle of a swim it may count up to
  0.05% more of that swim's gas, and never less.
- **The reserve** is the smallest whole number of bar that covers the shared ascent, with the time to
  rise rounded up to a second.
- **The shortfall is marked** if either tank is below its reserve at any whole second, and only then.
  The mark has the time, the leg and both tanks' figures for the first such second.
- **The closest margin** is that of a real second, and neither gauge ever has fewer bar to spare.
- **The pressure at each moment** is rounded down, and is less than the reserve exactly when the gas
  is short. Whenever it isn't short, the gas that she really has would get both divers up.
- **A swim is marked as too fast** exactly when it rises faster than the limit. It's marked once,
  from its start, and slowing it down brings it within the limit.
- **Available minutes:** if there are any, a stay of up to that long keeps both reserves for the
  whole dive. A stay that's a minute or more longer doesn't. A card names a tank exactly when that
  one allows fewer. A subject is flagged as too long exactly when the plan runs short, or it has no
  minutes.
- **"Or N min, if you go straight up from here":** the same holds for a dive that ends with that
  subject, and rises at the limit.
- **"Turn back by", for a plan that holds:** leaving the last subject at any second up to then keeps
  both reserves to the surface, and leaving a minute or more later doesn't.
- **"Turn back by", for a plan that runs short:** she's with the named subject then, and going
  straight up at the limit at any second of the stay until then keeps both reserves. So does going on
  as planned, if that subject has minutes available. No later subject has a minute to give. That
  the time is no earlier than it need be is only tested.
- **There's a slate** exactly when the plan has a subject, keeps both reserves and has no fast
  ascent. It has a row for each subject, in order, with its times and both reserves at its depth.
- **Each leaving pressure and reserve on the slate is a mark** on that diver's gauge. A reserve is the
  lowest mark that covers it, which with 1 bar is the reserve itself. A fill in psi is rounded to the
  nearest whole psi.
- **A diver who leaves with the slate's pressure,** or more, and dives the rest as planned, is never
  below the reserve from then on, and always has enough to get both divers up. The next mark down,
  rounded down to a whole bar, wouldn't keep the reserve. A leaving pressure is never under the
  reserve beside it, but it may be more than the plan leaves in the tank.
- **Choosing a gauge** changes no other gear, and neither the tanks' fields nor their box changes a
  gauge. The shortfall, the fast ascents, the minutes, each second's readings, whether there's a
  slate, its times and the other diver's pressures all stay as they were. That nothing else on the
  page changes is only tested.
- **Each caption and speed tag is given a place that's clear** of the boxes that it's told to avoid,
  and of every other that doesn't wait. The search for a place keeps the first one tried if that's
  clear. That those boxes are the knobs, pictures and marks, that the browser draws everything there,
  that the place is on the chart, and that one waiting caption shows at a time are only tested.
- **No sum, index or division in the page's own code can fail,** and the chart has room for the
  whole dive and both fills.

### Where the proofs stop

- They begin at an edit that has reached the plan. No claim says that what she types gets there, or
  that a drag takes hold of the knob or subject that she aimed at. Both are only tested.
- They end at the figures that the views are given. No claim says what's drawn or written.
- They're about whole seconds, with the depth rounded to the deeper centimeter.
- "Below the reserve" means that the gas that's counted is under the reserve in whole bar, so a
  shortfall may be no more than that rounding. The slate's reserve for a coarse gauge may be higher,
  and the needle can go under it on a plan that holds.
- The available minutes and "Turn back by" take the other swims as planned, even one that's marked
  as too fast. Slowing it down can lower them.
- physics.stet, `is_enough` in reserve.stet, and `has_mark` and `whole_bar` in dial.stet are the model
  that the code is proved against. They were written from the rules above, and a mistake in those
  would be in both.
- They take Stet's libraries and the browser as given, and suppose that memory doesn't run out.

## What's checked as it runs

- The numbers of a saved or linked plan are checked against their limits as it's read. A bad link
  leaves her plan alone, and a bad save gives way to the example. A name's length isn't checked, and
  any gear that a link leaves out gets its usual value. A buddy's tank needs both its size and fill.
- A field turns down a number that's outside its limits. That those are the plan's own limits is
  checked on every entry, and tested at both ends of each field.

## What's only tested

- All that's drawn or put into words: the curves, the marks, the gauges, the cards, the slate and
  the explanations. Page tests read them back and compare them with hand-worked figures. The marks,
  the minutes, the curves and the slate are also compared with a plain model, on generated plans.
- That the slate prints alone, and that eight subjects fit a sheet of A4 or Letter. That it's black
  on white, and that lines which coincide both show, was only checked by eye.
- That the browser's own Print has each row of the slate whole, with no words over it, in PDFs of
  many sizes.
- That nothing touches a caption or a speed tag in Chromium, on generated plans in windows from 320
  to 1400 px wide.
- That an entry counts whichever control a finger goes on to, and that a drag takes what shows at
  its spot. The finger is Chromium's emulation, and no real phone has been tried.
- That each field, button and handle makes the edit that it should, and that the page shows the
  figures of the current plan.
- That a subject is added or moved to the right place, and the times of the swims that this makes.
- How the reserve is divided into its stages, and the tank among the subjects.
- Dragging, touch, keys, undo, saving, two tabs, links, setting a plan aside, and small screens.

Neither proofs nor tests say that the model fits a real diver. The page lists what it leaves out.

## The code

site/src/rules has the calculations, with no vars or views. Most are about one tank: `seen_by` turns
a dive into her buddy's, and pair.stet puts the two answers together. planner.stet holds the plan, and
cursor.stet the moment that's shown. site/src/chart draws and drags the profile, and each other file
in site/src is one part of the page or a helper for them. rules/physics.stet and model.tests repeat
the calculations on purpose, so don't merge either with the code that it checks.

chart/captions.stet repeats some sizes from sea.css, so change the two together. It needs the plot
measured, which sends a page test to Chromium unless the test has `Ruler = NoRuler {}`. art.css has
the outline of each subject's picture, so trace it again if the picture changes. A new control that a
finger can drag has to finish her entry, as entry.stet says. The scripts in test/ drive Chromium
themselves, since a page test has no sheets of paper, and its finger has no width.

It uses Stet's look, icons, menus, toasts, shortcuts, extra/sortable, extra/undo and, for the slate,
extra/data_table. It leaves out:

- extra/data_table for the subjects, which are cards that are put in order by hand, and for the
  parts of the reserve, which are a short sum beside the gauges.
- extra/gestures and extra/sortable/dragging. The first pans and zooms, and the second makes a
  finger rest before it drags, where a handle on the chart should move at once.
- The menus' Popover, since a click outside closes it before its field has sent what was typed.
- The combobox, since a gauge has three fixed choices and nothing to type.
- Dialogs and tooltips, since a change is undone and not confirmed, and the hints are always shown.
