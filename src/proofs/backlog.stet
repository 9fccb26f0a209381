part of backlog

// What's true of a curve is still true when it has more seconds.
pub proof fn still_genuine(
  found: [Edge],
  links: [Link],
  curve: [u32],
  longer: [u32],
  start: Int,
  end: Int,
) {
  require is_part_of(curve, longer, 0), are_genuine(found, links, curve, start, end)
  claim are_genuine(found, links, longer, start, end)

  prove every edge in found { is_on_curve(edge, longer) } by {
    edges.edge_carries_over(edge, edge, curve, longer, 0)
  }

  prove every link in links { link.is_genuine(found, longer) } by {
    (opening, closing) = (found[link.opening], found[link.closing])
    pairs.pair_carries_over(opening, closing, opening, closing, curve, longer, 0)
  }
}

pub proof fn still_follows(held: Backlog, curve: [u32], longer: [u32]) {
  require is_part_of(curve, longer, 0), held.follows(curve)
  claim held.follows(longer)

  still_genuine(held.edges, held.links, curve, longer, 0, held.seconds())
}

// A window's edges and links are those of the curve, once they're moved to follow the held ones.
proof fn joined_edges(
  held: [Edge],
  links: [Link],
  found: Candidates,
  all: [Edge],
  window: Window,
  curve: [u32],
) {
  require are_genuine(held, links, curve, 0, window.origin + window.start)
  require are_genuine(found.edges, found.links, window.plays, window.start, window.end)
  require is_part_of(window.plays, curve, window.origin)
  require all.size == held.size + found.edges.size, all[..held.size] == held
  require every i, edge in found.edges { is_moved(edge, all[held.size + i], window.origin) }
  claim every i in held.size..all.size {
    window.origin + window.start <= all[i].second < window.origin + window.end
  }

  claim are_genuine(all, links, curve, 0, window.origin + window.end)
  claim every link in found.links {
    (opening, closing) = (all[held.size + link.opening], all[held.size + link.closing])
    opening.second < closing.second
      and pairs.are_similar(opening, closing)
      and pairs.is_distinct(opening, closing, curve)
  }

  prove every i in held.size..all.size {
    is_moved(found.edges[i - held.size], all[i], window.origin)
  }

  prove every i in held.size..all.size { is_on_curve(all[i], curve) } by {
    edges.edge_carries_over(found.edges[i - held.size], all[i], window.plays, curve, window.origin)
  }

  prove every link in found.links {
    pairs.is_distinct(all[held.size + link.opening], all[held.size + link.closing], curve)
  } by {
    pairs.pair_carries_over(
      found.edges[link.opening],
      found.edges[link.closing],
      all[held.size + link.opening],
      all[held.size + link.closing],
      window.plays,
      curve,
      window.origin,
    )
  }
}

// A simple curve has at most two steps, and two of them make a pair.
pub proof fn steps_make_a_pair(found: [Edge], plays: [u32], min_plays: u32) {
  require is_simple(plays, min_plays),
    is_in_order(found),
    every edge in found { edges.is_step(edge, plays) }
  claim found.size <= 2
  claim if found.size == 2 {
    pairs.are_similar(found[0], found[1]) and pairs.is_distinct(found[0], found[1], plays)
  }

  prove clean.is_clean(plays)
  prove every edge in found { step_at(plays, edge.second) == edge.after - edge.before }

  if found.size >= 2 {
    (opening, closing) = (found[0], found[1])
    (start, end) = (opening.second, closing.second)
    clean.steps_are_unlike(plays, start, end)
    prove every t in 0..plays.size { t == start or t == end or step_at(plays, t) == 0 } by {
      clean.steps_are_unlike(plays, start, t)
      clean.steps_are_unlike(plays, end, t)
    }

    prove found.size == 2 or step_at(plays, found[2].second) == 0
    clean.flat_between(plays, start, end)
    prove closing.before == opening.after
      and every total in plays[start..end] { total == opening.after }
    if opening.after < opening.before {
      prove plays[start..end].count(total => total < min(opening.before, closing.after))
        == end - start
    } else {
      prove plays[start..end].count(total => total > max(opening.before, closing.after))
        == end - start
    }
  }
}

proof fn joined_steps(
  held: [Edge],
  found: [Edge],
  all: [Edge],
  window: Window,
  curve: [u32],
  min_plays: u32,
) {
  require is_simple(curve, min_plays),
    is_part_of(window.plays, curve, window.origin),
    window.origin == 0 or window.start > 0
  require are_the_steps(held, curve, 0, window.origin + window.start)
  require are_the_steps(found, window.plays, window.start, window.end)
  require is_in_order(all), all.size == held.size + found.size, all[..held.size] == held
  require every i, edge in found { is_moved(edge, all[held.size + i], window.origin) }
  claim are_the_steps(all, curve, 0, window.origin + window.end) and all.size <= 2
  claim if all.size == 2 {
    pairs.are_similar(all[0], all[1]) and pairs.is_distinct(all[0], all[1], curve)
  }

  clean.part_is_simple(window.plays, curve, window.origin, min_plays)
  prove every t in 0..window.plays.size { window.plays[t] == curve[window.origin + t] }
  prove every i in held.size..all.size { edges.is_step(all[i], curve) } by {
    prove is_moved(found[i - held.size], all[i], window.origin)
  }

  prove every t in window.origin + window.start..window.origin + window.end {
    step_at(curve, t) == 0 or any edge in all { edge.second == t }
  } by {
    prove step_at(curve, t) == step_at(window.plays, t - window.origin)
  }

  steps_make_a_pair(all, curve, min_plays)
}

pub proof fn still_holds(held: Backlog, curve: [u32], longer: [u32]) {
  require is_part_of(curve, longer, 0), held.follows(curve), held.holds_the_steps(curve)
  require held.seconds() <= curve.size
  claim held.holds_the_steps(longer)

  prove every t in 0..curve.size {
    curve[t] == longer[t] and step_at(curve, t) == step_at(longer, t)
  }
}
