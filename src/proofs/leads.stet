part of leads

// No skip that's found from this second on is shown before the result.
spec fn earliest_start(second: Int, lead: Int, previous: Skip?) -> Int {
  max(second - lead, previous?.end() else 0)
}

// Whether the curve has every second that the skip's lead depends on.
pub spec fn is_known(skip: Skip, curve: [u32]) -> Bool {
  if skip is :staged(staged) {
    staged.trough_end + 75 <= curve.size
  } else {
    skip.end() <= curve.size
  }
}

pub proof fn skips_are_known(skips: [Skip], curve: [u32], min_plays: u32) {
  require every skip in skips { rules.is_skip(skip, curve, min_plays) }
  claim every skip in skips { is_known(skip, curve) }
}

proof fn still_led(starts: [Int], skips: [Skip], curve: [u32], longer: [u32], lead: Int) {
  require is_part_of(curve, longer, 0), every skip in skips { is_known(skip, curve) }
  require are_led(starts, skips, curve, lead)
  claim are_led(starts, skips, longer, lead)
}

proof fn one_is_safe(
  start: Int,
  skip: Skip,
  previous: Skip?,
  curve: [u32],
  min_plays: u32,
  lead: Int,
) {
  require rules.is_skip(skip, curve, min_plays), is_led(start, skip, previous, curve, lead)
  claim 0 <= start <= skip.start()
    and skip.end() <= start + 300
    and (start > 0 or skip is :staged(_))
  claim buttons.jumps_what_is_skipped(start, skip, curve)
  claim start == skip.start()
    or previous is not some(earlier)
    or buttons.is_clear_of(earlier, start, skip)
}

proof fn found_keep_out(found: Found) {
  require rules.are_apart(found.skips), rules.are_troughs_alone(found)
  claim every j, skip in found.skips {
    every i in 0..j { buttons.keeps_out_of(found.skips[i], skip.start(), skip) }
  }
}

pub proof fn led_is_safe(starts: [Int], found: Found, curve: [u32], min_plays: u32, lead: Int) {
  spec skips = found.skips

  require are_led(starts, skips, curve, lead), rules.keeps_the_rules(found, curve, min_plays)

  claim buttons.are_safe(starts, skips, curve)

  found_keep_out(found)
  prove every j, skip in skips {
    0 <= starts[j] <= skip.start()
      and skip.end() <= starts[j] + 300
      and (starts[j] > 0 or skip is :staged(_))
      and buttons.jumps_what_is_skipped(starts[j], skip, curve)
      and (starts[j] == skip.start()
        or j == 0
        or buttons.is_clear_of(skips[j - 1], starts[j], skip))
  } by {
    one_is_safe(starts[j], skip, if j == 0 { none } else { skips[j - 1] }, curve, min_plays, lead)
  }
}
