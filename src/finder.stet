// Finds a curve's skips, replays and departures a window at a time, and returns each as soon as no
// later window can change it.
part proofs/finder

import ./backlog { Backlog, Candidates, are_linked_steps }
import ./clean { is_clean }
import ./edges { Edge, is_in_order, is_part_of }
import ./findings { Findings }
import ./labels { is_sound, label, labels_the_few }
import ./options { Options }
import ./pairs { Link }
import ./plain/finder as plain
import ./rules {
  Found, has_too_few, has_trough, keeps_the_rules, misses_no_step, misses_none_before,
}
import ./search { Search }
import ./skips { Skip, Staged }
import ./survey { Survey }
import ./troughs { are_skips_of }
import ./windows { Cutter, Piece }

type PieceSeconds = Size where it > 0

// Returns none if the episode averages fewer than `min_plays` plays a second. It takes
// `piece_seconds` at a time, which makes no difference to the answer.
pub fn find(plays: [u32], options: Options, piece_seconds: PieceSeconds = 65_536) -> Findings? {
  tested claim same as plain.find
  claim (result is none) == has_too_few(plays, options.min_plays)
  claim if result is some(found) { found.are_between(0, plays.size) }
  claim if result is some(found) {
    keeps_the_rules(Found {}.plus(found), plays, options.min_plays)
  }

  claim if result is some(found) {
    if has_trough(found.skips) {
      options.with_stages
    } else {
      misses_no_step(Found {}.plus(found), plays, options.min_plays)
    }
  }

  var all = Findings {}
  var finder = Finder.new(options)
  var piece = Piece.new()
  var start: Size = 0
  while not finder.is_finished() {
    invariant start <= plays.size and finder.curve == plays[..start] and finder.options == options
    invariant all.are_between(0, finder.settled())
    invariant finder.found == Found {}.plus(all)
      and (start == plays.size or not finder.is_finished())

    end = min(start + piece_seconds, plays.size)
    piece.clear()
    piece.extend(plays[start..end])
    place = finder.cutter.place(edit piece, end == plays.size)
    all.append(finder.add(Survey.of(piece.window(place), options.min_plays)))
    start = end
  }

  proof finder_keeps_the_rules(finder)
  if finder.has_enough_plays() { all } else { none }
}

// Turns the surveys of a curve's windows, in order, into findings. `curve` is all the plays that it
// has been given, and `found` is all that it has returned.
pub type Finder {
  pub readonly options: Options,
  pub readonly cutter: Cutter = Cutter.new(),
  search: Search = Search.new(),
  backlog: Backlog = Backlog.new(),
  plays: i128 = 0,
  pub readonly curve: ProofOnly<List<u32>> = proof_only([]),
  pub readonly found: ProofOnly<Found> = proof_only(Found {}),
}
  claim @cutter.origin <= @curve.size and @cutter.overlap == @curve[@cutter.origin..]
  claim @backlog.follows(@curve) and @backlog.seconds() == @cutter.origin + @cutter.done
  claim @search.follows(@curve, @options.min_plays, @backlog.seconds())
  claim @search.horizon >= @backlog.seconds() - search.delay
  claim @plays == @curve[..@cutter.origin + @cutter.done].sum()
  claim is_sound(@found, @curve, @options.min_plays, 0, @settled())
  claim not @cutter.has_ended or (@backlog.is_empty() and @search.skips.is_empty())
  claim @options.with_stages or not @has_met_trough()
  claim not @cutter.has_ended
    or @has_met_trough()
    or misses_no_step(@found, @curve, @options.min_plays)
  claim if not @cutter.has_ended
      and not @has_met_trough()
      and is_clean(@curve, @options.min_plays) {
        @backlog.holds_the_steps(@curve)
          and misses_none_before(@backlog.settled(), @found, @curve, @options.min_plays)
      }

spec fn Finder.has_met_trough(self) -> Bool {
  has_trough(@found.skips) or not @search.skips.is_empty()
}

// Every finding before this second has been returned, and no other has.
pub fn Finder.settled(self) -> Int { min(@backlog.settled(), @search.settled()) }

// Whether every second has been answered for, and every finding returned.
pub fn Finder.is_finished(self) -> Bool { @cutter.has_ended }

pub proof fn finder_keeps_the_rules(finder: Finder) {
  claim keeps_the_rules(finder.found, finder.curve, finder.options.min_plays)

  sound_keeps_the_rules(finder.found, finder.curve, finder.options.min_plays, finder.settled())
}

pub fn Finder.new(options: Options) -> Finder {
  claim result.options == options and result.curve == [] and result.found == Found {}
  claim not result.is_finished()

  Finder { options }
}

// The average is used and not the peak, which one person could raise by looping a few seconds.
pub fn Finder.has_enough_plays(self) -> Bool {
  proved require @is_finished()
  claim result != has_too_few(@curve, @options.min_plays)

  @plays >= i128(@options.min_plays) * @cutter.seconds()
}

// Returns the findings that are now certain, which all come after those that it returned before.
pub fn Finder.add(edit self, survey: Survey) -> Findings {
  proved require @cutter.expects(survey.window), survey.min_plays == @options.min_plays
  claim @curve == old @curve + survey.window.plays[old @cutter.overlap.size..]
  claim @found == (old @found).plus(result)
  claim (old self).settled() <= @settled() and result.are_between((old self).settled(), @settled())
  claim @is_finished() == survey.window.is_last

  (window, min_plays) = (survey.window, @options.min_plays)
  spec (settled, paired) = (@settled(), @backlog.settled())
  @curve = proof_only(@curve + window.plays[@cutter.overlap.size..])
  prove @curve[window.origin..] == window.plays and is_part_of(old @curve, @curve, 0)
  proof still_sound(@found, old @curve, @curve, min_plays, settled)
  proof search.still_follows(@search, old @curve, @curve, min_plays, @backlog.seconds())
  proof sums_join(@curve, window.plays, window.origin, window.start, window.end)
  proof if is_clean(@curve, min_plays) and not (old self).has_met_trough() {
    clean.part_is_clean(old @curve, @curve, 0, min_plays)
    clean.part_is_clean(window.plays, @curve, window.origin, min_plays)
    backlog.still_holds(@backlog, old @curve, @curve)
    still_misses_none(@found, old @curve, @curve, min_plays, paired)
  }

  @cutter.pass(window)
  @plays += survey.plays
  @search.add(window, survey.candidates.edges, @options, @curve)
  Candidates { edges, links } =
    @backlog.add(window, survey.candidates, @search.horizon, @curve, proof_only(min_plays))
  end = @backlog.settled()
  spec (linked, held, until) = (links, @search.skips, min(end, @search.horizon))
  spec has_no_trough = not has_trough(@found.skips) and held.is_empty()

  var found =
    label(edges, links, @search.skips, min_plays, @curve, proof_only(settled), proof_only(until))
  spec labeled = found
  staged = @search.take_before(end)
  add_trough_skips(edit found.skips, staged)

  proof troughs_join(labeled, staged, found, @curve, min_plays, settled, until)
  proof if not @search.skips.is_empty() {
    all_before(found, held[staged.size], @curve, min_plays, settled, until)
  }

  proof sound_joins(@found, found, @curve, min_plays, settled, min(end, @search.settled()))
  proof if has_no_trough
      and is_clean(@curve, min_plays)
      and (@curve.size >= 5 or not window.is_last) {
    labeled_steps(edges, linked, found, @found, @curve, min_plays, paired, end)
  }

  @found = proof_only(@found.plus(found))
  found
}

fn add_trough_skips(edit skips: List<Skip>, staged: [Staged]) {
  proved require rules.are_apart(skips), troughs.are_in_turn(staged), not has_trough(skips)
  proved require every other in staged {
    every skip in skips { rules.avoids(skip.start(), skip.end(), other) }
  }

  claim are_merged(skips, old skips, staged) and (not staged.is_empty() or skips == old skips)

  if staged.is_empty() { return }
  skips += staged.map(skip => Skip.staged(skip))
  skips.sort_by_int(skip => skip.start())
}
