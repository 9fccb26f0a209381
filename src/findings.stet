// Labels dips as skips, bumps as replays and unmatched falls as departures.
part proofs/findings

import ./backlog { Backlog, Candidates, are_genuine, are_linked_steps }
import ./series
import ./clean { is_clean, step_at }
import ./edges { Edge, is_in_order, is_on_curve, is_part_of }
import ./options { Options }
import ./pairs { Link, Pair, is_distinct }
import ./plain/findings as plain
import ./rules {
  Found, has_too_few, has_trough, keeps_the_rules, misses_no_step, misses_none_before,
}
import ./search { Search }
import ./skips { Skip, Staged }
import ./troughs { are_skips_of, is_outside }
import ./vectors
import ./windows { Cutter, Piece, Window }

// Each list is in order of time.
pub data Findings { skips: List<Skip> = [], replays: List<Pair> = [], departures: List<Edge> = [] }

pub fn Findings.append(edit self, take later: Findings) {
  @skips += later.skips
  @replays += later.replays
  @departures += later.departures
}

// Whether each list is in order of time, and starts from second `start` to just before `end`.
pub spec fn Findings.are_between(self, start: Int, end: Int) -> Bool {
  are_skips_in_order(@skips, start, end)
    and are_in_order(@replays, start, end)
    and is_in_order(@departures)
    and every departure in @departures { start <= departure.second < end }
}

pub spec fn Findings.has_one_at(self, second: Int) -> Bool {
  (any skip in @skips { skip.start() == second })
    or (any replay in @replays { replay.opening.second == second })
    or any departure in @departures { departure.second == second }
}

pub spec fn are_skips_in_order(found: [Skip], start: Int, end: Int) -> Bool {
  every j in 0..found.size {
    start <= found[j].start()
      and found[j].end() < end
      and every i in 0..j { found[i].start() < found[j].start() }
  }
}

pub spec fn are_in_order(found: [Pair], start: Int, end: Int) -> Bool {
  every j in 0..found.size {
    start <= found[j].opening.second
      and found[j].closing.second < end
      and every i in 0..j { found[i].opening.second < found[j].opening.second }
  }
}

type PieceSeconds = Size where it > 0

// Returns none if the episode averages fewer than `min_plays` plays a second. It takes
// `piece_seconds` at a time, which makes no difference to the answer.
pub fn find(plays: [u32], options: Options, piece_seconds: PieceSeconds = 65_536) -> Findings? {
  tested claim same as plain.find
  claim (result is none) == has_too_few(plays, options.min_plays)
  claim if result is some(found) { found.are_between(0, plays.size) }
  claim if result is some(found) {
    keeps_the_rules(Found {}.plus(found), plays, options.min_plays)
  }

  claim if result is some(found) {
    if has_trough(found.skips) {
      options.with_stages
    } else {
      misses_no_step(Found {}.plus(found), plays, options.min_plays)
    }
  }

  var all = Findings {}
  var finder = Finder.new(options)
  var piece = Piece.new()
  var start: Size = 0
  while not finder.is_finished() {
    invariant start <= plays.size and finder.curve == plays[..start] and finder.options == options
    invariant all.are_between(0, finder.settled())
    invariant finder.found == Found {}.plus(all)
      and (start == plays.size or not finder.is_finished())

    end = min(start + piece_seconds, plays.size)
    piece.clear()
    piece.extend(plays[start..end])
    all.append(finder.add_piece(edit piece, end == plays.size))
    start = end
  }

  proof finder_keeps_the_rules(finder)
  if finder.has_enough_plays() { all } else { none }
}

// All that can be learned from a window by itself.
pub type Survey {
  pub readonly window: Window,
  pub readonly min_plays: u32,
  candidates: Candidates,
  plays: i128,
}
  claim are_genuine(@candidates.edges, @candidates.links, @window.plays, @window.start, @window.end)
  claim if is_clean(@window.plays, @min_plays)
      and (@window.plays.size >= 5 or @window.start == @window.end) {
        are_linked_steps(
          @candidates.edges, @candidates.links, @window.plays, @window.start, @window.end,
        )
      }
  claim @plays == @window.plays[@window.start..@window.end].sum()

pub fn Survey.of(window: Window, min_plays: u32) -> Survey {
  claim result.window == window and result.min_plays == min_plays

  Survey {
    window,
    min_plays,
    candidates: backlog.candidates_in(window, min_plays),
    plays: vectors.total(window.plays[window.start..window.end]),
  }
}

// Turns the surveys of a curve's windows, in order, into findings. `curve` is all the plays that it
// has been given, and `found` is all that it has returned.
pub type Finder {
  pub readonly options: Options,
  pub readonly cutter: Cutter = Cutter.new(),
  search: Search = Search.new(),
  backlog: Backlog = Backlog.new(),
  plays: i128 = 0,
  pub readonly curve: ProofOnly<List<u32>> = proof_only([]),
  pub readonly found: ProofOnly<Found> = proof_only(Found {}),
}
  claim @cutter.origin <= @curve.size and @cutter.overlap == @curve[@cutter.origin..]
  claim @backlog.follows(@curve) and @backlog.seconds() == @cutter.origin + @cutter.done
  claim @search.follows(@curve, @options.min_plays, @backlog.seconds())
  claim @search.horizon >= @backlog.seconds() - search.delay
  claim @plays == @curve[..@cutter.origin + @cutter.done].sum()
  claim is_sound(@found, @curve, @options.min_plays, 0, @settled())
  claim not @cutter.has_ended or (@backlog.is_empty() and @search.skips.is_empty())
  claim @options.with_stages or not @has_met_trough()
  claim not @cutter.has_ended
    or @has_met_trough()
    or misses_no_step(@found, @curve, @options.min_plays)
  claim if not @cutter.has_ended
      and not @has_met_trough()
      and is_clean(@curve, @options.min_plays) {
        @backlog.holds_the_steps(@curve)
          and misses_none_before(@backlog.settled(), @found, @curve, @options.min_plays)
      }

spec fn Finder.has_met_trough(self) -> Bool {
  has_trough(@found.skips) or not @search.skips.is_empty()
}

// Every finding before this second has been returned, and no other has.
pub fn Finder.settled(self) -> Int { min(@backlog.settled(), @search.settled()) }

// Whether every second has been answered for, and every finding returned.
pub fn Finder.is_finished(self) -> Bool { @cutter.has_ended }

pub proof fn finder_keeps_the_rules(finder: Finder) {
  claim keeps_the_rules(finder.found, finder.curve, finder.options.min_plays)

  sound_keeps_the_rules(finder.found, finder.curve, finder.options.min_plays, finder.settled())
}

pub fn Finder.new(options: Options) -> Finder {
  claim result.options == options and result.curve == [] and result.found == Found {}
  claim not result.is_finished()

  Finder { options }
}

// The average is used and not the peak, which one person could raise by looping a few seconds.
pub fn Finder.has_enough_plays(self) -> Bool {
  proved require @is_finished()
  claim result != has_too_few(@curve, @options.min_plays)

  @plays >= i128(@options.min_plays) * @cutter.seconds()
}

// Surveys the curve's next piece, and adds that.
pub fn Finder.add_piece(edit self, edit piece: Piece, is_last: Bool) -> Findings {
  proved require not @is_finished()
  claim @curve == old @curve + (old piece).plays() and @found == (old @found).plus(result)
  claim (old self).settled() <= @settled() and result.are_between((old self).settled(), @settled())
  claim @is_finished() == is_last

  place = @cutter.place(edit piece, is_last)
  @add(Survey.of(piece.window(place), @options.min_plays))
}

// Returns the findings that are now certain, which all come after those that it returned before.
pub fn Finder.add(edit self, survey: Survey) -> Findings {
  proved require @cutter.expects(survey.window), survey.min_plays == @options.min_plays
  claim @curve == old @curve + survey.window.plays[old @cutter.overlap.size..]
  claim @found == (old @found).plus(result)
  claim (old self).settled() <= @settled() and result.are_between((old self).settled(), @settled())
  claim @is_finished() == survey.window.is_last

  (window, min_plays) = (survey.window, @options.min_plays)
  spec (settled, paired) = (@settled(), @backlog.settled())
  @curve = proof_only(@curve + window.plays[@cutter.overlap.size..])
  prove @curve[window.origin..] == window.plays and is_part_of(old @curve, @curve, 0)
  proof still_sound(@found, old @curve, @curve, min_plays, settled)
  proof search.still_follows(@search, old @curve, @curve, min_plays, @backlog.seconds())
  proof sums_join(@curve, window.plays, window.origin, window.start, window.end)
  proof if is_clean(@curve, min_plays) and not (old self).has_met_trough() {
    clean.part_is_clean(old @curve, @curve, 0, min_plays)
    clean.part_is_clean(window.plays, @curve, window.origin, min_plays)
    backlog.still_holds(@backlog, old @curve, @curve)
    still_misses_none(@found, old @curve, @curve, min_plays, paired)
  }

  @cutter.pass(window)
  @plays += survey.plays
  @search.add(window, survey.candidates.edges, @options, @curve)
  Candidates { edges, links } =
    @backlog.add(window, survey.candidates, @search.horizon, @curve, proof_only(min_plays))
  end = @backlog.settled()
  spec (linked, held, until) = (links, @search.skips, min(end, @search.horizon))
  spec has_no_trough = not has_trough(@found.skips) and held.is_empty()

  var found =
    label(edges, links, @search.skips, min_plays, @curve, proof_only(settled), proof_only(until))
  spec labeled = found
  staged = @search.take_before(end)
  add_in_order(edit found.skips, staged)

  proof troughs_join(labeled, staged, found, @curve, min_plays, settled, until)
  proof if not @search.skips.is_empty() {
    all_before(found, held[staged.size], @curve, min_plays, settled, until)
  }

  proof sound_joins(@found, found, @curve, min_plays, settled, min(end, @search.settled()))
  proof if has_no_trough
      and is_clean(@curve, min_plays)
      and (@curve.size >= 5 or not window.is_last) {
    labeled_steps(edges, linked, found, @found, @curve, min_plays, paired, end)
  }

  @found = proof_only(@found.plus(found))
  found
}

fn add_in_order(edit skips: List<Skip>, staged: [Staged]) {
  proved require rules.are_apart(skips), troughs.are_in_turn(staged), not has_trough(skips)
  proved require every other in staged {
    every skip in skips { rules.avoids(skip.start(), skip.end(), other) }
  }

  claim are_merged(skips, old skips, staged) and (not staged.is_empty() or skips == old skips)

  if staged.is_empty() { return }
  skips += staged.map(skip => Skip.staged(skip))
  prove every j in 0..skips.size {
    every i in 0..j {
      rules.is_before(skips[i], skips[j]) or rules.is_before(skips[j], skips[i])
    }
  }

  skips.sort_by_int(skip => skip.start())
}

// `staged` are the skips of the troughs among these edges. A trough's edges get no label, and no
// pair reaches across it.
fn label(
  edges: [Edge],
  take links: List<Link>,
  staged: [Staged],
  min_plays: u32,
  curve: ProofOnly<List<u32>>,
  start: ProofOnly<Int>,
  end: ProofOnly<Int>,
) -> Findings {
  proved require are_genuine(edges, links, curve, start, end), troughs.are_in_turn(staged)
  proved require every link in links { link.closing < edges.size }
  claim is_sound(Found {}.plus(result), curve, min_plays, start, end)
  claim result.are_between(start, end) and rules.are_apart(result.skips)
  claim every skip in staged { rules.is_alone(skip, Found {}.plus(result)) }
  claim not staged.is_empty() or labels_the_few(result, edges, old links, min_plays)
  claim every skip in result.skips { skip is :dip(pair) and is_linked(pair, edges, old links) }
  claim every pair in result.replays { is_linked(pair, edges, old links) }

  if not staged.is_empty() {
    links.retain(link => is_outside(edges[link.opening].second, edges[link.closing].second, staged))
  }

  prove every link in links {
    every skip in staged {
      rules.avoids(edges[link.opening].second, edges[link.closing].second, skip)
    }
  }

  var partners = pairs.partners(edges, links)
  series.mend(edit partners, edges, links, min_plays)

  var dips = List<Link>(), replays = List<Pair>(), departures = List<Edge>()
  dips.reserve(edges.size / 2)
  replays.reserve(edges.size / 2)
  for i, edge in edges {
    spec done = if i < edges.size { edges[i].second } else { end }

    invariant every link in dips {
      links.has(link)
        and link.fits(edges)
        and partners[link.opening] == link.closing
        and is_sound_pair(edges[link.opening], edges[link.closing], curve, min_plays)
        and edges[link.opening].direction() is :fall
    }

    invariant every pair in replays {
      pair.opening.second < done
        and not pair.is_dip()
        and is_linked(pair, edges, links)
        and is_sound_pair(pair.opening, pair.closing, curve, min_plays)
        and every k in 0..edges.size {
          partners[k] != k or (edges[k].second != pair.start() and edges[k].second != pair.end())
        }
    }

    invariant every departure in departures {
      departure.second < done
        and rules.is_departure(departure, curve, min_plays)
        and (every skip in staged { rules.avoids(departure.second, departure.second, skip) })
        and any k in 0..edges.size { edges[k] == departure and partners[k] == k }
    }

    invariant not staged.is_empty() or every k in 0..i {
      if partners[k] == k and is_large_fall(edges[k], min_plays) { departures.has(edges[k]) }
    }

    invariant if is_one_pair(edges, links, min_plays) {
      if edges[0].direction() is :fall {
        i < 2 or not dips.is_empty()
      } else {
        i == 0 or any pair in replays { pair.opening == edges[0] and pair.closing == edges[1] }
      }
    }

    partner = partners[i]
    if not edge.is_notable(min_plays) and not edges[partner].is_notable(min_plays) { continue }
    match edge.direction() {
      :fall => if partner == i and is_outside(edge.second, edge.second, staged) {
        departures.push(edge)
      }
      :rise if partner < i => dips.push(Link { opening: partner, closing: i })
      :rise => if partner > i {
        replays.push(Pair { opening: edge, closing: edges[partner] })
      }
    }
  }

  chosen = pairs.best_apart(edges, dips)
  skips = chosen.map(link => Skip.dip(link.pair(edges)))

  Findings { skips, replays, departures }
}

claim every edge: Edge {
  every min_plays: u32 {
    edge.is_notable(min_plays) == rules.moves_five_percent(edge, min_plays)
  }
}
