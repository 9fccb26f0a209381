# Notes

## Open questions about the spec
None.

## Rules that must always hold
1. A skip is suggested only where the audience leaves and then comes back, so a curve that never rises gives none. In a trough, they may be away from second 0, and come back only at its end.
2. Each skip or replay is a range of whole seconds inside the episode, and lasts at most five minutes. No two skips share a second, and only a trough's may start at second 0, or where another ends.
3. An episode with too few plays gets no suggestions.
4. A skip button doesn't jump over a stretch that people mostly watch. For a trough's skip, that means that most of its seconds have at least 5% fewer plays than some second after the trough.
5. A clear skip, replay or departure is found at the second where it happens, and noise or a slow decline isn't taken for one, within the limits that README.md gives. On a clean curve those seconds are exact, and a dip or a bump that's too long gives a departure, if its fall is large enough. With `--stages`, a trough comes first, and goes by its own rules.
6. A damaged file is refused, and never gives buttons at the wrong seconds.
7. One set of thresholds applies to a whole curve, however large its totals are and however it's read.
8. `--stages` changes the answer only for an episode that has a trough. A trough's edges are in no other skip, replay or departure, and no pair reaches across it.
9. `--lead N` only moves the starts of skips, each to the earliest second, up to N before where it's found, at which the other rules hold. It never adds or removes a row, or changes where a button lands.

## Other rules that a user would notice
### Input
- A total is from 0 to 4,294,967,295. Spaces around it, CR LF and a byte-order mark are allowed. A heading, a blank line or an empty file is refused.
- A damaged pipe is read to its end before it's refused, so that its writer doesn't fail too. If it never ends, neither does the command.
- A file of over 512 KB that changes while it's read is refused as busy, with exit code 2. A change that keeps both its size and its time of last change may not be noticed.

### Edges
- The 5% that an edge has to move is of the plays on its higher side, or of `--min-plays` if that's more. The other edge of a pair needs only half of that.
- An edge has to be over 8 times the median change in the minutes around it, in plays, and in the 64 counts on each side, as a share of their plays. So in noisy totals a small skip can be missed, or only one of its edges found, which may be listed as a departure or paired with another.
- Where the total changes under 5 times in the 64 seconds on each side, the second of those tests isn't made, and no slope is allowed for.
- The plays are taken to be counted every few seconds where most new totals nearby are repeated. Their steps are then noise only if most of them, up to 512 seconds away, are under 5%. So a long run of such steps, up to 12 seconds apart, gives no edges.
- A curve of under 5 seconds may give no findings, since its own steps count as its noise.
- A slope is a change that takes over about a minute, however many people it loses. A flight of steps counts as one if they're up to 12 seconds apart.
- An edge on or beside a slope only counts by how much it's over twice as steep. So of two gradual falls that take well over a minute together, the gentler can be missed.
- An edge that takes several seconds is placed where half of it has happened. Steps that go the same way within 4 seconds are one edge.
- So are steps with a trickle between them, if the whole takes up to a minute. In every 8 seconds, the trickle has to be fast enough to match the smaller step in a minute, and over 4 times as fast as any slope that they're on.
- An edge that's partly gradual and has one sharp part is placed there. Its size is the whole change, if that takes no more than about 45 seconds and the curve is seen to rest on both sides, which needs at least 23 seconds with no other edge. Otherwise it's measured in the 15 seconds beside its sharp part.
- An edge's size includes the drift in the seconds beside it. So a small, gradual skip can be listed as a departure where the audience is shrinking fast, as in the first minute.

### Pairs and departures
- A skip can be listed as a departure if over one and a half times as many people drift away during it as skip it, since too little of it is then lower than what follows.
- There's no shortest skip, and one second is enough to count as coming back.
- Outside a trough, one rise answers one fall. If people leave at three separate points and all land on the same second, each fall may be too small for the rise, and they're listed as departures.
- An unmatched fall that's in no trough is a departure even if the audience returns some other way: over more than a minute, in several small steps, or straight into a replay that makes the rise over twice the fall.
- Outside a trough, a rise with no fall to match isn't listed. So a dip needs at least one second before it and one after, and credits that are skipped to the end are a departure.
- If an edge could pair either way, larger, better matched and shorter pairs win. A pair has fewer than 32 other edges inside it.
- But where neighboring edges would give a departure, one or more replays and an unmatched rise, and each fall could pair with the next rise, they're a series of skips. A run that ends in a fall isn't read that way, since a false button is worse than a missing one.
- Of dips that overlap, only the best scoring are suggested, which usually means the deepest. The others aren't listed.
- A dip's skip doesn't reach over a sharp return of more than half of those who left, or a gradual one that lasts 30 seconds. It may hold a smaller bump, which is listed as a replay.

### Troughs
- A trough is three or more neighboring edges. Its *base* is the level before it, and its *return* is the level after. A stage's *depth* is how far its median is below the lower of those two.
- Every depth has to be at least 5% of the base, and 5% of `--min-plays`. The edges need only be large enough to be found, which is 2.5%.
- Of the drop from the base to the lowest stage, and the climb from there to the return, neither may be over twice the other.
- Of the 600 seconds from its last rise, at least 301 have to be above the middle of that rise, and above every stage.
- Second 0 can serve as the first fall. That trough's base is its return, and it needs only one other edge. So any lasting rise of 5% that's the first edge, and is in the first five minutes, gives a skip from second 0. Totals can't tell those who skip a recap from those who join late.
- Of troughs that share an edge, the one with the most edges is taken, and then the earliest. Second 0 counts as an edge, so a trough from there wins a tie.
- A stage is a skip if it lasts at least 15 seconds, or if none is deeper. Its `plays` is its depth, and its `share` is that as a part of the base.
- Any other stage is joined to the front of the trough's next skip. If there's none it's left out, and the button lands early.
- Neighboring skips whose `plays` differ by under 5% of the base are then joined, and keep the least `plays`.

### Leads
- A skip gets less of a lead, or none, where the whole of it would break rule 2 or rule 4, or reach the last rise of an earlier trough. So only the first of a trough's skips moves, and a skip of 298 seconds moves by 2. The seconds of a lead usually are watched, so a clean dip of 5 seconds moves by 4.
- A lead shows only in a skip's `start`, and in the first half of its `time`. Rows that come to have the same `start` keep the order that they have without it.
- A skip's lead may cover a departure, or the end of a replay.
