// Findings as plain rows, for the other modules' tests to compare.
import ./finder
import ./findings { Findings }
import ./options { Options }
import ./report { Kind }

// No episode has too few plays for these options.
pub const any_audience = Options { min_plays: 0 }

// These suit generated curves, which often have few plays.
pub const small_audience = Options { min_plays: 20 }

// A departure ends where it starts.
pub data Row { kind: Kind, start: Int, end: Int }

pub fn skip(start: Int, end: Int) -> Row { Row { kind: :skip, start, end } }
pub fn replay(start: Int, end: Int) -> Row { Row { kind: :replay, start, end } }
pub fn departure(second: Int) -> Row { Row { kind: :departure, start: second, end: second } }

// Fails the test if the episode was turned down.
pub fn accepted(take found: Findings?) -> Findings {
  found else panic("the episode has enough plays")
}

// Returns each row with its plays: first the skips, then the replays, and then the departures.
pub fn rows_with_plays(take outcome: Findings?) -> List<(Row, Int)> {
  found = accepted(outcome)
  found.skips.map(one => (skip(one.start(), one.end()), one.size()))
    + found.replays.map(one => (replay(one.start(), one.end()), one.size()))
    + found.departures.map(one => (departure(one.second), one.size()))
}

pub fn rows_of(take found: Findings?) -> List<Row> { rows_with_plays(found).map(((row, _)) => row) }

pub fn rows_in(plays: [u32], options: Options = Options {}) -> List<Row> {
  rows_of(finder.find(plays, options))
}

pub fn of_kind(kind: Kind, rows: [Row]) -> List<Row> { rows.filter(row => row.kind == kind) }
