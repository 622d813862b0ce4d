# Air for the Photo Dive

Why do ten minutes with a deep seahorse cost so much air? Drag a dive's depth over time, and watch
each subject drain the tank and move the moment to turn back.

**It doesn't calculate decompression.** It counts gas only, and is no substitute for a dive
computer or for training.

The page is written in Stet and runs in the browser, with no server. Stet's pages are experimental,
and this one has been tried only in Chromium.

## Using it

1. Enter your tank, your and your buddy's breathing rates, and your ascent limit. **Reserve** has
   the settings for the shared ascent.
2. Drag a subject up or down for its depth, and sideways for how long the swim to it takes. Drag
   the knob after it to linger. The arrow keys do the same, and Escape cancels a drag.
3. Read each subject's available minutes. Its card can rename, reorder or remove it.
4. Point at the chart or press play, to see the gauge and the reserve at any moment.

The plan is saved in the browser, every change can be undone, and **Copy link** shares it. Units
are metric. A plan has up to eight subjects, down to 40 m.

    stet run --watch    # serves it at http://127.0.0.1:8080, with Node 22.15 or later
    stet test           # runs the tests, some of them in Chromium
    stet prove          # proves the claims
    stet release        # writes the site to site/dist

## The rules

- **Gas** for a minute is the surface rate × (1 + meters ÷ 10), for an ideal gas in seawater.
- **The reserve** gets two divers up on her tank. Both breathe faster than usual while they sort
  things out, rise at the ascent limit, and make a safety stop if they were at 5 m or deeper. It's
  rounded up to a whole bar, and the pressure to keep at the surface is added.
- **The first second below the reserve is always marked.** Having exactly the reserve isn't below
  it. If the plan never gets there, the chart marks the end of the last subject's minutes instead.
- **Every ascent that's faster than the limit is marked.** One that's exactly at the limit isn't.
- **Available minutes** are the most whole minutes that she can spend with a subject, with the rest
  of the plan unchanged, and never be below the reserve. They're 0 if even one wouldn't do.

Gas is compared with the reserve after that's rounded up, so the mark always agrees with the figures
on the page. The rounded reserve falls in steps, so a stay that ends right on it can dip below in the
first seconds of the ascent. That minute doesn't count as available.

## What's proved

These hold for any gear and plan, whenever the calculation gives an answer. The claims are in
site/src/rules.

- The reserve is the smallest whole number of bar that covers the shared ascent, with the time to
  rise rounded up to a second.
- A shortfall is reported if the gas is below the reserve at any whole second, and only then. The
  one that's reported is the first.
- The gauge is rounded down, and reads less than the reserve exactly when the gas is short. At any
  other second, what it reads would get both divers up.
- Staying for the available minutes, or any fewer down to one, keeps the reserve for the whole dive.
  Staying for one more doesn't.
- The ascents that are reported are exactly those over the limit, and one that's been slowed down is
  within it.
- The dive that's checked has the planned depths and times, starts and ends at the surface, and has
  no jumps between its legs.

## What's only tested

- The gas that she breathes along the profile, which the proofs about shortfalls and minutes take
  as given. It's compared with hand-worked dives, and with a separate second-by-second model.
- All that's drawn or put into words: the curves, the marks, the gauge, the cards and the
  explanations. Page tests read them back and compare them with hand-worked figures.
- The minutes "if you go straight up from here", and the turn that's marked when the plan holds.
- Dragging, touch, keys, undo, saving, two tabs, links and small screens.

Neither proofs nor tests say that the model fits a real diver. The page lists what it leaves out.

## The code

site/src/rules has the calculations, with no vars or views. planner.stet holds the plan, and
cursor.stet the moment that's shown. site/src/chart draws and drags the profile, and each other file
in site/src is one part of the page or a helper for them.

It uses Stet's look, icons, menus, toasts, shortcuts, extra/sortable and extra/undo. It leaves out:

- extra/data_table, since the subjects are cards that are put in order by hand, and nothing is
  sorted or filtered.
- extra/gestures and extra/sortable/dragging. The first pans and zooms, and the second makes a
  finger rest before it drags, where a handle on the chart should move at once.
- Dialogs and tooltips, since a change is undone and not confirmed, and the hints are always shown.
