// The choices that shape an answer. They travel together, from the command line to the table.

// The seconds by which a skip may be shown early.
pub type Lead = Int where 0 <= it <= 10

pub const default_min_plays = 200

pub data Options {
  min_plays: u32 = default_min_plays,  // the average that an episode needs, in plays a second
  with_stages: Bool = false,           // whether to look for troughs
  lead: Lead = 0,
}
