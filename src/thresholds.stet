// The numbers that decide which rows are listed, in the order that they come into play. Only the
// options and the plain halves, such as "most" and "half undone", are elsewhere.
//
// The vector code and ./plain both go by these, since a curve's very large totals go through one
// and its others through the other. The claims in ./rules spell out their own numbers.
// thresholds.tests, pairs.tests, labels.tests and troughs.tests try them at their limits.

// The smoothing widths are 1, 2, 4, 8 and 16 seconds.
pub const width_count = 5
pub const max_width = 1 << (width_count - 1)

// A change is ignored unless it's at least 1 part in this many of its larger side.
pub const faintest_change = 40

// A change stands out if it's more than this many times the median change around it. For
// Gaussian noise that's 5.4 standard deviations, and a steady slope never stands out from itself.
pub const noise_factor = 8

// The median is taken in blocks of this many widths, since noise varies with the audience.
pub const block_widths = 128

// At wide smoothing, that would be most of an episode, whose start has the most plays and noise.
pub const max_block_seconds = 512

// The median is also taken of this many counts on each side, as shares of their own plays, since a
// short stretch can have a much larger audience than its block.
pub const near_counts = 64

// Shares are rounded down to 1 part in this many.
pub const whole_share = 1 << 16

// A curve is still, and has no noise, where it changes fewer times than this in the `near_counts`
// seconds on each side. So the plays have to be counted at least every 12 seconds.
pub const fewest_changes = 5

// Totals that are repeated between counts are noisy only if most of their steps are under this
// share. Larger ones are the edges of clean shapes.
pub const max_noise_share = whole_share / 20

// A peak goes on for as long as the change is at least 1 part in this many of its top's.
pub const peak_foot = 4

// A change that takes longer than this many seconds is a slope, and not an edge.
pub const max_spread = 60

// Noise breaks up a slope's peak, so a slope is also known by going the same way at this many
// seconds, which are `slope_spacing` apart. The first and last are over `max_spread` apart.
pub const slope_points = 7
pub const slope_spacing = 12

// A change only counts beyond this many times the slope that it's on or beside.
pub const slope_factor = 2

// Peaks that go the same way, and are at most this many seconds apart, are one ragged edge.
pub const max_gap = 4

// So are any two between which the curve keeps going, over this many times as fast as their slope.
pub const trickle_factor = 4

// The level on each side of an edge is the median of at most this many seconds.
pub const level_seconds = 15

// It's taken no further than this from the edge.
pub const level_reach = max_spread + level_seconds

// It takes this many seconds to see that the curve has come to rest, beyond a level or between two
// sightings.
pub const rest_seconds = 8

// A fall and a rise are a pair only if they're at most this many seconds apart. Totals can't tell
// whether two distant edges are the same people.
pub const max_pair_seconds = 300

// Neither edge of a pair is over this many times the other. Nor is a trough's drop or its climb.
pub const max_size_ratio = 2

// An edge's partner is at most this many edges later, which keeps the work linear.
pub const pair_reach = 32

// Most of a dip or a bump is beyond both of its sides by more than 1 part in this many of its size.
// Asking for more would lose small skips in an audience that's shrinking.
pub const least_depth = 4

// A dip or a bump is over once it has been half undone for this many seconds in a row. Fewer could
// be the inner half of one of its own edges.
pub const lapse_seconds = max_spread / 2

// A pair of this many seconds gets half of the bonus for being short.
pub const typical_pair_seconds = 60

// A departure, or one edge of a pair, has to move 1 in this many of the audience to be listed.
// Edges are found down to half that size, so that a skip whose rise is a little too small to list
// isn't mistaken for a departure.
pub const faintest_finding = 20

// A trough has at least this many edges. One from second 0 needs only a rise.
pub const fewest_trough_edges = 3

// A trough lasts at most this long.
pub const max_trough_seconds = 300

// A stage's depth, or the difference between two stages, counts if it's 1 part in this many of the
// trough's base. With its lead, most of a skip has to be as far below a second after the trough.
pub const faintest_depth = 20

// The audience has to stay for more than half of this many seconds from a trough's last rise.
pub const stay_seconds = 600

// A shorter stage is a skip only if none is deeper.
pub const min_stage_seconds = 15
