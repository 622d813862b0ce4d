// A drag takes hold of what she sees at the spot that she presses.
import test_tabs { BrowserTab, css }
import ../helpers { Pointer, drag_from, first_plan, middle_of, open_on_phone, plan_of, saved_plan }
import ../rules/gear { Gear }
import ../rules/plan { Subject }

with test_tabs

fn first_visit_with(subject: Subject) -> BrowserTab {
  tab = open_on_phone(first_plan())
  tab.click("Add a subject")
  tab.click(subject.title)
  tab
}

fn stays(tab: BrowserTab) -> List<Int> { saved_plan(tab).stops.map(it => Int(it.minutes)) }

// The chart shows an hour in 290 pixels, so 24 of them are 5 minutes.
test "each of two knobs that are close together changes its own stay" {
  by = each(Pointer.all)
  (subject, after) = each(("clownfish", [10, 12, 9, 3]), ("jellyfish", [10, 12, 14, 0]))
  tab = first_visit_with(:jellyfish)
  drag_from(tab, middle_of(tab, ".subject-{subject} .knob"), -24.0, 0.0, by)
  expect stays(tab) == after
}

test "a picture beside another subject's knob moves its own subject" {
  tab = open_on_phone(plan_of(Gear {}, [(60, 8, 21), (60, 3, 18), (180, 20, 5)], 60))
  drag_from(tab, middle_of(tab, ".subject-wreck .subject img"), -20.0, 0.0, each(Pointer.all))
  expect saved_plan(tab) == plan_of(Gear {}, [(60, 8, 21), (15, 3, 18), (180, 20, 5)], 60)
}

test "so does a manta ray that's added to the first plan" {
  tab = first_visit_with(:manta)
  drag_from(tab, middle_of(tab, ".subject-manta .subject img"), 0.0, 20.0, each(Pointer.all))
  expect saved_plan(tab).stops.map(it => Int(it.depth)) == [28, 16, 18, 5]
  expect stays(tab) == [10, 12, 3, 14]
}
