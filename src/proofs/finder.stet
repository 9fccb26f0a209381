part of finder

proof fn still_sound(found: Found, curve: [u32], longer: [u32], min_plays: u32, end: Int) {
  require is_part_of(curve, longer, 0), is_sound(found, curve, min_plays, 0, end)
  claim is_sound(found, longer, min_plays, 0, end)

  prove every skip in found.skips {
    if skip is :staged(staged) { rules.is_in_trough(staged, longer, min_plays) }
  } by {
    if skip is :staged(staged) { troughs.still_in_trough(staged, curve, longer, min_plays) }
  }
}

proof fn sound_joins(
  found: Found,
  more: Findings,
  curve: [u32],
  min_plays: u32,
  middle: Int,
  end: Int,
) {
  require 0 <= middle <= end, is_sound(found, curve, min_plays, 0, middle)
  require is_sound(Found {}.plus(more), curve, min_plays, middle, end)
  claim is_sound(found.plus(more), curve, min_plays, 0, end)
}

// Whether `all` are apart and come from the two lists, and have a trough's skip if there's any.
spec fn are_merged(all: [Skip], dips: [Skip], staged: [Staged]) -> Bool {
  rules.are_apart(all) and (staged.is_empty() or has_trough(all)) and every skip in all {
    if skip is :staged(added) { staged.has(added) } else { dips.has(skip) }
  }
}

proof fn troughs_join(
  labeled: Findings,
  staged: [Staged],
  all: Findings,
  curve: [u32],
  min_plays: u32,
  start: Int,
  end: Int,
) {
  require is_sound(Found {}.plus(labeled), curve, min_plays, start, end),
    labeled.are_between(start, end)
  require are_skips_of(staged, curve, min_plays, start, end)
  require every skip in staged { rules.is_alone(skip, Found {}.plus(labeled)) }
  require are_merged(all.skips, labeled.skips, staged)
  require all.replays == labeled.replays, all.departures == labeled.departures
  claim is_sound(Found {}.plus(all), curve, min_plays, start, end) and all.are_between(start, end)
}

// Findings that end before a trough does, and keep out of it, end before it starts.
proof fn all_before(
  found: Findings,
  next: Staged,
  curve: [u32],
  min_plays: u32,
  start: Int,
  end: Int,
) {
  require is_sound(Found {}.plus(found), curve, min_plays, start, end),
    found.are_between(start, end)
  require end <= next.trough_end, rules.is_alone(next, Found {}.plus(found))
  require every skip in found.skips {
    skip is not :staged(staged) or rules.is_staged_before(staged, next)
  }

  claim is_sound(Found {}.plus(found), curve, min_plays, start, min(end, next.start))
  claim found.are_between(start, min(end, next.start))
}

proof fn sums_join(curve: [u32], part: [u32], origin: Int, start: Int, end: Int) {
  require is_part_of(part, curve, origin), 0 <= start <= end <= part.size
  claim curve[..origin + end].sum() == curve[..origin + start].sum() + part[start..end].sum()
  claim 0 <= curve[..origin + end].sum() <= (origin + end) << 32
}

proof fn sound_keeps_the_rules(found: Found, curve: [u32], min_plays: u32, end: Int) {
  require is_sound(found, curve, min_plays, 0, end)
  claim keeps_the_rules(found, curve, min_plays)

  // Each pair has a rise, whose levels are those of an earlier second and a later one.
  prove if rules.never_rises(curve) { found.skips.is_empty() and found.replays.is_empty() }
}

proof fn still_misses_none(found: Found, curve: [u32], longer: [u32], min_plays: u32, end: Int) {
  require is_part_of(curve, longer, 0), end <= curve.size
  require misses_none_before(end, found, curve, min_plays)
  claim misses_none_before(end, found, longer, min_plays)
}

// `found` is a clean curve's steps from second `start` to just before `end`.
proof fn labeled_steps(
  found: [Edge],
  links: [Link],
  labeled: Findings,
  earlier: Found,
  curve: [u32],
  min_plays: u32,
  start: Int,
  end: Int,
) {
  require is_clean(curve, min_plays), backlog.is_flat_before(start, curve)
  require is_in_order(found), every link in links { link.fits(found) }
  require are_linked_steps(found, links, curve, start, end)
  require labels_the_few(labeled, found, links, min_plays)
  require misses_none_before(start, earlier, curve, min_plays)
  claim misses_none_before(end, earlier.plus(labeled), curve, min_plays)

  backlog.steps_make_a_pair(found, curve, min_plays)
}
