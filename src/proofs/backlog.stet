part of backlog

// A window's edges and links are those of the curve, once they're moved to follow the held ones.
proof fn joined_edges(
  held: [Edge],
  links: [Link],
  found: Candidates,
  all: [Edge],
  window: Window,
  curve: [u32],
) {
  require are_genuine(held, links, curve, 0, window.origin + window.start)
  require are_genuine(found.edges, found.links, window.plays, window.start, window.end)
  require is_part_of(window.plays, curve, window.origin)
  require all.size == held.size + found.edges.size, all[..held.size] == held
  require every i, edge in found.edges { is_moved(edge, all[held.size + i], window.origin) }
  claim every i in held.size..all.size {
    window.origin + window.start <= all[i].second < window.origin + window.end
  }

  claim are_genuine(all, links, curve, 0, window.origin + window.end)
  claim every link in found.links {
    (opening, closing) = (all[held.size + link.opening], all[held.size + link.closing])
    pairs.can_pair(opening, closing) and pairs.is_distinct(opening, closing, curve)
  }
}

// A clean curve has at most two steps, and two of them make a pair if they're near.
pub proof fn steps_make_a_pair(found: [Edge], plays: [u32], min_plays: u32) {
  require is_clean(plays, min_plays),
    is_in_order(found),
    every edge in found { edges.is_step(edge, plays) }
  claim found.size <= 2
  claim if found.size == 2 {
    pairs.are_similar(found[0], found[1]) and pairs.is_distinct(found[0], found[1], plays)
  }

  if found.size >= 2 { clean.flat_between(plays, found[0].second, found[1].second) }
}

proof fn joined_steps(
  held: [Edge],
  start: Int,
  found: [Edge],
  all: [Edge],
  window: Window,
  curve: [u32],
  min_plays: u32,
) {
  require is_clean(curve, min_plays),
    is_part_of(window.plays, curve, window.origin),
    window.origin == 0 or window.start > 0
  require 0 <= start <= window.origin + window.start,
    are_the_steps(held, curve, start, window.origin + window.start)
  require are_the_steps(found, window.plays, window.start, window.end)
  require is_in_order(all), all.size == held.size + found.size, all[..held.size] == held
  require every i, edge in found { is_moved(edge, all[held.size + i], window.origin) }
  claim are_the_steps(all, curve, start, window.origin + window.end) and all.size <= 2
  claim if all.size == 2 {
    pairs.are_similar(all[0], all[1]) and pairs.is_distinct(all[0], all[1], curve)
  }

  steps_make_a_pair(all, curve, min_plays)
}

pub proof fn still_holds(held: Backlog, curve: [u32], longer: [u32]) {
  require is_part_of(curve, longer, 0), held.follows(curve), held.holds_the_steps(curve)
  require held.seconds() <= curve.size
  claim held.holds_the_steps(longer)
}
