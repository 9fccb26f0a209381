// The command's answer for an input. However that was read, only this module can make one.
import ./buttons { are_led, are_safe }
import ./curve { Damaged, Problem, is_damage_of, without_mark }
import ./finder { Finder, finder_keeps_the_rules }
import ./leads { Leader }
import ./lines { breaks_after, is_whole, plays_of, spells }
import ./options { Options }
import ./report { Table }
import ./rules { Found, has_too_few, has_trough, keeps_the_rules, misses_no_step }
import ./survey { Survey }
import ./windows { Piece }

// `text` is the input, without any byte-order mark.
pub type Answer {
  pub readonly rows: Table,
  pub readonly is_turned_down: Bool,
  pub readonly options: Options,
  pub readonly text: ProofOnly<List<u8>>,
}
  // Every line is a total, and there's at least one.
  claim spells(@text, plays_of(@text)) and not plays_of(@text).is_empty()
  // An episode is turned down exactly when it has too few plays, and then has no findings.
  claim @is_turned_down == has_too_few(plays_of(@text), @options.min_plays)
  claim not @is_turned_down or @rows.found == Found {}
  // The table's findings keep the rules, where line N is second N - 1.
  claim keeps_the_rules(@rows.found, plays_of(@text), @options.min_plays)
  // Each skip is shown from up to `lead` seconds earlier, as far as the rules allow and no further.
  claim are_led(@rows.starts, @rows.found.skips, plays_of(@text), @options.lead)
  claim are_safe(@rows.starts, @rows.found.skips, plays_of(@text))
  // Troughs are listed only if they were asked for.
  claim @options.with_stages or not has_trough(@rows.found.skips)
  // A clean skip, replay or departure is found, unless a trough is.
  claim @is_turned_down
    or has_trough(@rows.found.skips)
    or misses_no_step(@rows.found, plays_of(@text), @options.min_plays)

pub fn of_whole(input: [u8], options: Options) -> Answer fails Damaged {
  claim if succeeds {
    result.text == without_mark(input) and result.options == options
  }

  claim if fails damage { is_damage_of(damage, without_mark(input)) }

  plays = curve.parse(input)
  proof lines.spelled_plays(without_mark(input), plays)
  found = finder.find(plays, options)
  var leader = Leader.new(options.lead)
  leader.extend(plays)
  if found is some(all) {
    proof leads.skips_are_known(all.skips, plays, options.min_plays)
    leader.add(all, plays.size)
  }

  rows = leader.finish()
  proof leads.led_is_safe(rows.starts, rows.found, plays, options.min_plays, options.lead)
  Answer { rows, is_turned_down: found is none, options, text: proof_only(without_mark(input)) }
}

// The findings so far of an input that comes in pieces. `text` is the lines of those pieces.
pub type Draft {
  pub readonly finder: Finder,
  pub readonly leader: Leader,
  pub readonly text: ProofOnly<List<u8>> = proof_only([]),
}
  claim spells(@text, @finder.curve)
  claim @leader.curve == @finder.curve
    and @leader.found == @finder.found
    and @leader.settled == @finder.settled()
    and @leader.lead == @finder.options.lead

pub fn Draft.new(options: Options) -> Draft {
  claim result.text == [] and not result.finder.is_finished() and result.finder.options == options

  Draft { finder: Finder.new(options), leader: Leader.new(options.lead) }
}

// Adds the survey of the piece that was read from the next lines, which are `text`.
pub fn Draft.add(edit self, survey: Survey, text: ProofOnly<List<u8>>) {
  proved require @finder.cutter.expects(survey.window), is_whole(@text) or text.is_empty()
  proved require survey.min_plays == @finder.options.min_plays
  proved require spells(text, survey.window.plays[@finder.cutter.overlap.size..])
  claim @text == old @text + text and @finder.options == old @finder.options
  claim @finder.is_finished() == survey.window.is_last

  plays = survey.window.plays[@finder.cutter.overlap.size..]
  proof lines.texts_join(@text, @finder.curve, text, plays)
  @leader.extend(plays)
  found = @finder.add(survey)
  proof finder_keeps_the_rules(@finder)
  proof leads.skips_are_known(found.skips, @finder.curve, @finder.options.min_plays)
  @leader.add(found, @finder.settled())
  @text = proof_only(@text + text)
}

// Returns the complaint about the next lines, of which only those in `piece` could be read.
pub fn Draft.damage(self, piece: Piece, problem: Problem, text: ProofOnly<List<u8>>) -> Damaged {
  proved require is_whole(@text), breaks_after(text, piece.plays())
  claim result is :line(_, _) and is_damage_of(result, @text + text)

  proof lines.texts_join(@text, @finder.curve, text, piece.plays())
  :line(@finder.cutter.seconds() + piece.seconds() + 1, problem)
}

pub fn Draft.finish(take self) -> Answer fails Damaged {
  proved require @finder.is_finished()
  claim if succeeds { result.text == @text and result.options == @finder.options }

  claim if fails damage { damage is :empty and @text.is_empty() }

  proof lines.spelled_plays(@text, @finder.curve)
  proof finder_keeps_the_rules(@finder)
  if @finder.cutter.seconds() == 0 { fail :empty }
  is_turned_down = not @finder.has_enough_plays()
  options = @finder.options
  spec finder = @finder
  rows = if is_turned_down { Table.new() } else { (take @leader).finish() }
  proof leads.led_is_safe(rows.starts, rows.found, finder.curve, options.min_plays, options.lead)
  Answer { rows, is_turned_down, options, text: @text }
}
