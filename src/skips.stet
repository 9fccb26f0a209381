// A stretch that gets a skip button: a dip between two edges, or some stages of a trough.
must not panic

import ./pairs { Pair }

// `trough_end` is the second of its trough's last rise, and `base` is that trough's.
pub data Staged { start: Size, end: Size, trough_end: Size, plays: u32, base: u32 }
  where start < end <= trough_end, 0 < plays <= base

pub type Dip = Pair where it.is_dip()
pub type Skip = dip(Dip) | staged(Staged)

pub fn Skip.start(self) -> Size {
  match self {
    :dip(pair) => pair.start()
    :staged(staged) => staged.start
  }
}

pub fn Skip.end(self) -> Size {
  match self {
    :dip(pair) => pair.end()
    :staged(staged) => staged.end
  }
}

// The plays that skip it.
pub fn Skip.size(self) -> Int {
  match self {
    :dip(pair) => pair.size()
    :staged(staged) => Int(staged.plays)
  }
}

// The plays that its share is a part of.
pub fn Skip.base(self) -> u32 {
  match self {
    :dip(pair) => pair.opening.higher_level()
    :staged(staged) => staged.base
  }
}
