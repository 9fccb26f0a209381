part of background

// Of three steps, two would go the same way.
proof fn two_steps_are_still(plays: [u32], start: Int, changes: u64) {
  require moves_once_each_way(plays)
  require every t in 0..64 {
    not has_bit(changes, t) or step_at(plays, start + t + 1) != 0
  }

  claim changes.count_ones() <= 2

  if changes.count_ones() > 2 {
    rest = masks.clear_first_set_bit(changes)
    marks.clearing_a_bit(changes)
    marks.clearing_a_bit(rest)
    a = start + 1 + masks.first_set_bit(changes)
    b = start + 1 + masks.first_set_bit(rest)
    c = start + 1 + masks.first_set_bit(masks.clear_first_set_bit(rest))
    clean.steps_are_unlike(plays, a, b)
    clean.steps_are_unlike(plays, a, c)
    clean.steps_are_unlike(plays, b, c)
  }
}

proof fn bits_span(mask: u64) {
  require mask != 0
  decreases mask.count_ones()
  claim mask.count_ones() <= mask.bit_width() - mask.trailing_zeros()

  rest = masks.clear_first_set_bit(mask)
  marks.clearing_a_bit(mask)
  prove rest.bit_width() <= mask.bit_width()
  if rest != 0 { bits_span(rest) }
}
