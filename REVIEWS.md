# Reviews

## 2027-01-09, of cb4004e

Three bugs, all in using the chart on a phone. None was found in the sums.

**What was tried,** on the built site in Chromium, with a mouse and with emulated touch, and on no
real phone:

- 400 generated plans against a separate model in exact fractions, with gear at its limits, two
  tanks, all three gauges, and ascents at and just over the limit. The minutes, the chart's mark,
  the count of fast ascents and all 252 slates agreed.
- 2,250 generated plans at 375, 390 and 1280 px, for what covers each knob, picture and digit. No
  knob hid a caption's digit.
- Odd entries and names, bad and repeated links, a save cut short, two tabs, undo, reordering,
  Escape, playback, 25 plans set aside and the longest dive. Eight subjects in psi, with long names,
  printed to a PDF of one page on A4, Letter and A5.

The cases below have the usual gear and a window 375 px wide, unless they say otherwise.

### Bugs, worst first

**1. After typing in a field, a finger's drag ignores the entry, and can call a short plan safe.**

- Input: on a first visit, tap "Filled to" and type 150, without Enter. With a finger, drag the
  Clownfish's knob left to 7 min.
- Right: "Turn back by 18:00", both tanks below the reserve at 18:47, minutes of 2, 0 and 0, and no
  slate. The same steps with a mouse give that. She has gone on from the field to the chart, and
  SPEC.md says that the first moment below the reserve is always marked.
- Seen: the field reads 150, and below it the page says "The reserve holds all the way", with
  minutes of 10, 13 and 9 and a slate. Those are for 200 bar, and nothing says so. The drag is
  saved and the entry isn't, so a reload brings back 200.
- The entry can also be lost. Type 35 in the Seahorse's "Depth", and drag the Seahorse 2 m deeper.
  A mouse gives 37 m. A finger gives 30 m, and the 35 is gone.

**2. Dragging one subject's knob changes another subject's stay.**

- Input: on a first visit, at 375 or 390 px, choose "Add a subject" and "Jellyfish". Put a finger on
  the middle of the Clownfish's knob, which is in plain view, and drag it 24 px left.
- Right: the Clownfish's 14 min get shorter, and the Jellyfish keeps its 3. README.md says that a
  handle changes its own stay and no other, and the ticket that every knob must be easy to drag.
- Seen: the Clownfish stays at 14 min, and the Jellyfish goes from 3 min to 0. Only the left 9 px of
  the knob move the Clownfish.
- Of the 24 ways to add one subject to an example, 6 leave the middle of a knob belonging to
  another knob. It happens with a mouse at 1280 px too, once the Jellyfish's stay is 0.

**3. Dragging a subject's picture changes a different subject.**

- Input: 8 min at 21 m, 3 min at 18 m and 20 min at 5 m, with swims of 60, 60 and 180 s, and 60 s
  to the surface. Drag the middle of the second subject's picture 20 px left.
- Right: the swim to the second subject gets shorter, as README.md says.
- Seen: that swim is unchanged, and the first subject's stay goes from 8 min to 5. The same drag on
  the first subject's picture, which is partly under the second's caption, takes the swim to the
  second subject from 60 s to 15.
- On a first visit with a Manta ray added, dragging the middle of its picture down does nothing.

### For the owner to decide

- **Things other than knobs still hide a caption's figures.** Take 4 min at 28 m, 3 min at 18 m and
  10 min at 5 m, with swims of 120, 30 and 180 s, and 60 s up. The tag "↑ 20 m/min" covers the 46 of
  "46 min available". Captions cover each other too, as README.md says: with 11 min and then 4 min at
  33 m, and 7 min at 7 m (swims of 180, 60, 120 and 120 s), "11 min at 33 m" loses part of its last
  digit. The cards are right. Should the ticket's rule cover these?
- **A coarse gauge can cancel a stay, and the page doesn't say so.** Take 2 min at 5 m, 14 min at
  20 m and 35 min at 5 m, with swims of 30, 60 and 120 s, and 60 s up. The plan holds. With "10 bar",
  the slate says to leave the first subject at 200 bar, which is the fill, so they move on as they
  arrive. That's safe, and README.md allows it. Should the slate warn of it?
- **Plans that are set aside can look the same.** Two that differ only in a breathing rate and a
  gauge both read "Seahorse, Turtle · 30:00 · 12 L at 200 bar, buddy 15 L at 200 bar". She has to
  open each to tell them apart.
- **A damaged save gives way to the example and the usual gear, with no message.** README.md allows
  it. She could then plan on 12 L at 200 bar and take it for her own gear.

README.md's gap about minutes that count on a fast ascent is as it was (39 min, or 31 once it's
slowed). The owner has already settled that one.
