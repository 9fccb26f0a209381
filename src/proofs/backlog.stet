part of backlog

// What's true of a curve is still true when it has more seconds.
pub proof fn still_genuine(
  found: [Edge],
  links: [Link],
  curve: [u32],
  longer: [u32],
  start: Int,
  end: Int,
) {
  require is_part_of(curve, longer, 0), are_genuine(found, links, curve, start, end)
  claim are_genuine(found, links, longer, start, end)

  prove every edge in found { is_on_curve(edge, longer) } by {
    edges.edge_carries_over(edge, edge, curve, longer, 0)
  }

  prove every link in links { link.is_genuine(found, longer) } by {
    (opening, closing) = (found[link.opening], found[link.closing])
    pairs.pair_carries_over(opening, closing, opening, closing, curve, longer, 0)
  }
}

pub proof fn still_follows(held: Backlog, curve: [u32], longer: [u32]) {
  require is_part_of(curve, longer, 0), held.follows(curve)
  claim held.follows(longer)

  still_genuine(held.edges, held.links, curve, longer, 0, held.seconds())
}

// A window's edges and links are those of the curve, once they're moved to follow the held ones.
proof fn joined_edges(
  held: [Edge],
  links: [Link],
  found: Candidates,
  all: [Edge],
  window: Window,
  curve: [u32],
) {
  require are_genuine(held, links, curve, 0, window.origin + window.start)
  require are_genuine(found.edges, found.links, window.plays, window.start, window.end)
  require is_part_of(window.plays, curve, window.origin)
  require all.size == held.size + found.edges.size, all[..held.size] == held
  require every i, edge in found.edges { is_moved(edge, all[held.size + i], window.origin) }
  claim every i in held.size..all.size {
    window.origin + window.start <= all[i].second < window.origin + window.end
  }

  claim are_genuine(all, links, curve, 0, window.origin + window.end)
  claim every link in found.links {
    (opening, closing) = (all[held.size + link.opening], all[held.size + link.closing])
    opening.second < closing.second
      and pairs.are_similar(opening, closing)
      and pairs.is_distinct(opening, closing, curve)
  }

  prove every i in held.size..all.size {
    is_moved(found.edges[i - held.size], all[i], window.origin)
  }

  prove every i in held.size..all.size { is_on_curve(all[i], curve) } by {
    edges.edge_carries_over(found.edges[i - held.size], all[i], window.plays, curve, window.origin)
  }

  prove every link in found.links {
    pairs.is_distinct(all[held.size + link.opening], all[held.size + link.closing], curve)
  } by {
    pairs.pair_carries_over(
      found.edges[link.opening],
      found.edges[link.closing],
      all[held.size + link.opening],
      all[held.size + link.closing],
      window.plays,
      curve,
      window.origin,
    )
  }
}
