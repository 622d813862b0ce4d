// How large the style sheets draw things on the chart, for captions.stet to place labels by. Each
// size names its rule, and has to change with it. captions.tests checks the two together.
//
// A size is a number of sixteenths of a rem, which are pixels at the usual size of text.
pub const rem = 16.0

// grips.css: `--knob-size` and `--knob-reach`.
const knob_size = 1.4 * rem
const knob_reach = 0.4 * rem

// This is all that a finger can grab, which is more than is drawn.
pub const knob_with_reach = (knob_size + 2.0 * knob_reach).ceil()

// grips.css: how far the margin of `.surfacing .knob` floats it from the end of the dive.
pub const surfacing_right = (0.35 * knob_size).ceil()
pub const surfacing_up = (0.3 * knob_size).ceil()

// grips.css: the width of `.picture`, which is a share of its stay's, between two limits.
pub const smallest_picture = 2.1 * rem
pub const picture_share = 0.9
pub const largest_picture = 2.9 * rem

// grips.css: from a stay's depth down to its picture. That's the top and the padding of `.subject`,
// less half the height of `.stay`.
pub const picture_drop = 0.4 * rem

// labels.css: `.caption`, as measured at the font size of `.chart`, with a hair's breadth to spare
// all round. A wider font takes up its padding. It's wide once its minutes have three digits.
pub const caption_width = 100.0
pub const wide_caption_width = 114.0
pub const caption_height = 34.0

// labels.css: `.speed-tag`, measured likewise. Its width is that of its padding and arrow, and of
// each character of its speed.
pub const bare_tag_width = 21.0
pub const tag_character_width = 6.7
pub const tag_height = 18.0

// labels.css: how far the transforms of `.speed-tag` and `.early` move it from the ascent's end.
pub const tag_gap = 0.5 * rem
pub const tag_rise = 0.75 * tag_height
pub const early_tag_rise = (1.3 * tag_height).round()

// sea.css: the stroke of `.too-fast`.
pub const mark_width = 6.0

// chart.css: a little less than `--left` and `--right` leave beside the plot on a phone.
pub const room_left = 3.0 * rem
pub const room_right = 0.875 * rem

// sea.css: what the padding of `.sea` leaves free. Above the plot that's as far as the label of
// `.turn-back` in chart.css, and below it as far as `.hint`.
pub const room_above = 13.5
pub const room_below = 66.0
