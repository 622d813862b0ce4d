# Reviews

## 2027-01-09, of cb4004e

Three bugs, all in using the chart on a phone. None was found in the sums.

**What was tried,** on the built site in Chromium, with a mouse and with emulated touch, and on no
real phone:

- 400 generated plans against a separate model in exact fractions, with gear at its limits, two
  tanks, all three gauges, and ascents at and just over the limit. The minutes, the chart's mark,
  the count of fast ascents and all 252 slates agreed.
- 2,250 generated plans at 375, 390 and 1280 px, for what covers each knob, picture and digit. No
  knob hid a caption's digit.
- Odd entries and names, bad and repeated links, a save cut short, two tabs, undo, reordering,
  Escape, playback, 25 plans set aside and the longest dive. Eight subjects in psi, with long names,
  printed to a PDF of one page on A4, Letter and A5.

The cases below have the usual gear and a window 375 px wide, unless they say otherwise.

### Bugs, worst first

**1. After typing in a field, a finger's drag ignores the entry, and can call a short plan safe.**

- Input: on a first visit, tap "Filled to" and type 150, without Enter. With a finger, drag the
  Clownfish's knob left to 7 min.
- Right: "Turn back by 18:00", both tanks below the reserve at 18:47, minutes of 2, 0 and 0, and no
  slate. The same steps with a mouse give that. She has gone on from the field to the chart, and
  SPEC.md says that the first moment below the reserve is always marked.
- Seen: the field reads 150, and below it the page says "The reserve holds all the way", with
  minutes of 10, 13 and 9 and a slate. Those are for 200 bar, and nothing says so. The drag is
  saved and the entry isn't, so a reload brings back 200.
- The entry can also be lost. Type 35 in the Seahorse's "Depth", and drag the Seahorse 2 m deeper.
  A mouse gives 37 m. A finger gives 30 m, and the 35 is gone.

**2. Dragging one subject's knob changes another subject's stay.**

- Input: on a first visit, at 375 or 390 px, choose "Add a subject" and "Jellyfish". Put a finger on
  the middle of the Clownfish's knob, which is in plain view, and drag it 24 px left.
- Right: the Clownfish's 14 min get shorter, and the Jellyfish keeps its 3. README.md says that a
  handle changes its own stay and no other, and the ticket that every knob must be easy to drag.
- Seen: the Clownfish stays at 14 min, and the Jellyfish goes from 3 min to 0. Only the left 9 px of
  the knob move the Clownfish.
- Of the 24 ways to add one subject to an example, 6 leave the middle of a knob belonging to
  another knob. It happens with a mouse at 1280 px too, once the Jellyfish's stay is 0.

**3. Dragging a subject's picture changes a different subject.**

- Input: 8 min at 21 m, 3 min at 18 m and 20 min at 5 m, with swims of 60, 60 and 180 s, and 60 s
  to the surface. Drag the middle of the second subject's picture 20 px left.
- Right: the swim to the second subject gets shorter, as README.md says.
- Seen: that swim is unchanged, and the first subject's stay goes from 8 min to 5. The same drag on
  the first subject's picture, which is partly under the second's caption, takes the swim to the
  second subject from 60 s to 15.
- On a first visit with a Manta ray added, dragging the middle of its picture down does nothing.

### For the owner to decide

- **Things other than knobs still hide a caption's figures.** Take 4 min at 28 m, 3 min at 18 m and
  10 min at 5 m, with swims of 120, 30 and 180 s, and 60 s up. The tag "↑ 20 m/min" covers the 46 of
  "46 min available". Captions cover each other too, as README.md says: with 11 min and then 4 min at
  33 m, and 7 min at 7 m (swims of 180, 60, 120 and 120 s), "11 min at 33 m" loses part of its last
  digit. The cards are right. Should the ticket's rule cover these?
- **A coarse gauge can cancel a stay, and the page doesn't say so.** Take 2 min at 5 m, 14 min at
  20 m and 35 min at 5 m, with swims of 30, 60 and 120 s, and 60 s up. The plan holds. With "10 bar",
  the slate says to leave the first subject at 200 bar, which is the fill, so they move on as they
  arrive. That's safe, and README.md allows it. Should the slate warn of it?
- **Plans that are set aside can look the same.** Two that differ only in a breathing rate and a
  gauge both read "Seahorse, Turtle · 30:00 · 12 L at 200 bar, buddy 15 L at 200 bar". She has to
  open each to tell them apart.
- **A damaged save gives way to the example and the usual gear, with no message.** README.md allows
  it. She could then plan on 12 L at 200 bar and take it for her own gear.

README.md's gap about minutes that count on a fast ascent is as it was (39 min, or 31 once it's
slowed). The owner has already settled that one.

## 2027-01-09, a second review, of 33cb9d0

One new bug, on paper, and two more ways into bug 1 above. None was found in the sums. The code is
the same as in the first review, so its three bugs are still open.

**What was tried,** on the built site in Chromium, with a mouse and with emulated touch. Printouts
were PDFs with the default margins. No real phone or printer was used.

- 200 generated plans against a separate model in exact fractions, for figures that the first review
  didn't compare: the verdict's shortfall, margin and surfacing pressures, "Or N min", that going
  straight up at "Turn back by" is safe, and both gauges and reserves at 800 moments. All agreed.
- The browser's own Print, on A4 and Letter, with one to eight subjects. "Print slate" from a
  phone's window and in landscape, which kept to one page.
- Back and Forward, with and without the browser's page cache, and after another tab's changes.
  Links with `+`, `%`, quotes, emoji and Hebrew in a name. A full store, and a damaged "Set aside".
- An unfinished entry followed by an example, the box, "Copy link", "Print slate", the slider or a
  reorder. Ctrl+Z in and out of fields, two fingers at once, and a drag that leaves the window.
- Windows from 320 to 1280 px, and text at 150%. Only 320 px with the large text cut off a figure,
  the time on the chart's mark, which the verdict also gives.

The cases below have the usual gear.

### Bugs, worst first

**1. The browser's own Print writes the tanks' details over the slate's last row.**

- Input: the ticket's wall, which is a swim of 120 s, 8 min at 24 m, a swim of 180 s, 15 min at 7 m,
  and 120 s to the surface. Use the browser's Print, and not "Print slate", on A4.
- Right: a row that can be read, with 7 m, leave at 28:00, leaving pressures of 44 bar and reserves
  of 43 bar. README.md says that the browser's Print has the whole page, and the ticket that the
  slate gives these figures on paper.
- Seen: the table breaks after its first row. On page 3, "Your tank", "Buddy's tank" and "Ascent
  limit" are printed on top of the second row's name, leaving time and buddy's leaving pressure.
  That's the row that tells them when to start up.
- It happened in every printout where the table ran over two pages. It's worse with eight stays of
  2 min, at 20, 18 and so on up to 6 m, with every swim 60 s, on Letter, where most of the last row
  can't be read. "Print slate" wasn't affected.

**2. The first review's bug 1 isn't only on the chart.** In a window 375 px wide, by touch:

- Input: 8 min at 28 m, 10 min at 16 m and 8 min at 5 m, with swims of 180 s to each and 60 s up.
  Type 150 in "Filled to", without Enter, and tap the slider for the time in the dive.
- Right: "Turn back by 16:00" and minutes of 3, 2 and 0, as the same steps give with a mouse.
- Seen: the field reads 150, and the page says "The reserve holds all the way", with minutes of 11,
  15 and 17. Those are for 200 bar.
- Dragging a card by its handle does the same. On a first visit, type 3 in the Seahorse's "Stay" and
  drag its card to the end. The field reads 3 and the plan has 10, until she taps elsewhere.

### For the owner to decide

- **Adding or moving a subject shortens swims that she entered, and can turn a short plan into one
  that holds.** Take 8 min at 28 m and 6 min at 16 m, with swims of 600 s to each and 120 s up. It
  runs short. Add an Octopus, and the 600 s between the two become 60 s and 30 s, so with one more
  subject "The reserve holds all the way". On a first visit, move the Seahorse one place later and
  back again: the swims go from 180 s each to 105, 90 and 75 s, and that plan holds too. README.md
  allows the retiming, and the fields show it, but no message does. The reef is as far away as it
  was. Should a swim keep at least the time that she gave it, or should the page say what it changed?
- **Ctrl+Z in a field puts back the number, but not the plan.** On a first visit, type 232 in "Filled
  to", press Enter and then Ctrl+Z. The field reads 200, which runs short, while the page still says
  that the reserve holds and gives the slate for 232 bar. It catches up when she leaves the field, as
  README.md says of any entry, but she may take the change as undone.
- **With the browser's store full, a link can replace her plan for good.** Enter a fill of 232, fill
  the site's storage, and open a link to a plan with two subjects. The link's plan is saved over hers,
  and hers isn't saved under "Set aside", so a reload loses it. The page says both "Your changes
  couldn't be saved on this device" and that "Set aside" brings back her own. The store was filled by
  hand, and the page alone is unlikely to fill it.
