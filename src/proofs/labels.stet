part of labels

// What's known of the findings from second `start` to just before `end`. Unlike the rules,
// it's easily shown to stay true as the curve grows.
pub spec fn is_sound(found: Found, curve: [u32], min_plays: u32, start: Int, end: Int) -> Bool {
  opaque

  (every skip in found.skips {
    match skip {
      :dip(pair) => is_sound_between(pair, true, curve, min_plays, start, end)
      :staged(staged) => start <= staged.start
        and staged.trough_end < end
        and rules.is_in_trough(staged, curve, min_plays)
    }
  })
    and (every pair in found.replays {
      is_sound_between(pair, false, curve, min_plays, start, end)
    })
    and (every edge in found.departures {
      start <= edge.second < end and rules.is_departure(edge, curve, min_plays)
    })
    and rules.are_apart(found.skips)
    and rules.are_departures_unmatched(found)
    and rules.are_troughs_alone(found)
}

spec fn is_sound_between(
  pair: Pair,
  is_dip: Bool,
  curve: [u32],
  min_plays: u32,
  start: Int,
  end: Int,
) -> Bool {
  start <= pair.opening.second
    and pair.closing.second < end
    and (pair.opening.after < pair.opening.before) == is_dip
    and is_sound_pair(pair.opening, pair.closing, curve, min_plays)
}

spec fn is_sound_pair(opening: Edge, closing: Edge, curve: [u32], min_plays: u32) -> Bool {
  is_on_curve(opening, curve)
    and is_on_curve(closing, curve)
    and is_distinct(opening, closing, curve)
    and (rules.moves_five_percent(opening, min_plays)
      or rules.moves_five_percent(closing, min_plays))
}

spec fn is_linked(pair: Pair, found: [Edge], links: [Link]) -> Bool {
  any link in links {
    link.closing < found.size
      and pair.opening == found[link.opening]
      and pair.closing == found[link.closing]
  }
}

spec fn is_one_pair(found: [Edge], links: [Link], min_plays: u32) -> Bool {
  found.size == 2
    and pairs.are_neighbors(1, links)
    and (rules.moves_five_percent(found[0], min_plays)
      or rules.moves_five_percent(found[1], min_plays))
}

spec fn is_large_fall(edge: Edge, min_plays: u32) -> Bool {
  edge.after < edge.before and rules.moves_five_percent(edge, min_plays)
}

// Whether a lone pair is a skip or a replay, and large falls are departures if nothing is linked.
pub spec fn labels_the_few(
  labeled: Findings,
  found: [Edge],
  links: [Link],
  min_plays: u32,
) -> Bool {
  if is_one_pair(found, links, min_plays) {
    rules.spans(
      Found {}.plus(labeled),
      found[0].after < found[0].before,
      found[0].second,
      found[1].second,
    )
  } else if links.is_empty() {
    every edge in found {
      not is_large_fall(edge, min_plays) or labeled.departures.has(edge)
    }
  } else {
    true
  }
}
