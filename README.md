# scenes

Finds the stretches of an episode that audiences skip, replay or abandon, from nothing but the total plays of each second. The skips are where to put skip buttons.

## Running it
Build it with `stet build`, which writes tmp/main. The input has one total on each line, starting with second 0:

```sh
plays() { yes "$2" | head -n "$1"; }  # SECONDS TOTAL
{ plays 30 1000; plays 60 600; plays 500 980; plays 20 1200; plays 500 970; plays 90 300; } > tmp/episode
tmp/main tmp/episode
```
```text
kind       start  end  plays  share  time
skip          30   90    380    38%  0:30-1:30
replay       590  610    220    18%  9:50-10:10
departure   1110    -    670    69%  18:30
```

- `start` is the first second of the stretch, and `end` is the first one after it, where a skip button should land.
- `plays` is the size of the smaller edge. For a skip, that's how many leave and come back.
- `share` is that as a part of the plays just before a skip or a departure, or at the start of a replay.

A skip or a replay lasts at most five minutes: `end` less `start` is 300 or under. Totals can't tell whether two edges that are further apart are the same people. So a real skip of over five minutes is listed as a departure, and so is the end of a replay that long, unless its fall pairs with some other rise nearby. A longer stretch isn't cut down or split to fit.

The last line needs no newline. So beware of input that's cut off inside its last number: it's read as whole, and can show a false departure at its last second.

With no file, or `-`, it reads standard input. An episode that averages fewer than 200 plays a second gets just the heading, and a note on standard error. `--min-plays N` changes that number.

It exits with 0 if it read the episode, whatever it found, with 1 for damaged input, with 2 for a bad option or a file that can't be read, and with 3 if output was lost.

## What it can tell apart
Noise can always look like an edge by chance. Within these limits, at least 95 random episodes in 100 get the right rows and no others. "2% noise" multiplies each total by a Gaussian draw with mean 1 and standard deviation 0.02.

- **Noise** of up to 3% gives no rows, even in a short stretch with many times the plays of the rest. A 90-second skip of 10% is found in 2% noise that's new each second.
- **The plays may be counted as seldom as every 10 seconds,** or every 5 for an audience of a few hundred. The counts have to be evenly spaced, with each total repeated until the next. **Counts that are further apart, or repeated ones with over 3% noise, can give many false rows.** Fewer counts also show less: at every 5 seconds in 2% noise, a skip of 20% is found, but one of 10% is usually missed.
- **A slow decline,** of two minutes or more, gives no rows, whether it's smooth, noisy or in steps of up to 10 seconds. A change of up to a minute is an edge, and one in between may be read either way. **A steep decline can still give false departures if it starts from under 1,000 viewers,** who leave in lumps. So can one that loses over 60% where the counts are both noisy and repeated.
- **People who are slow to skip** make one skip, if their delays average up to 10 seconds. Where they leave in several lumps, it starts where half of those have left. This needs a count at least every 3 seconds. **If they're counted every 5 seconds or more, each count can be an edge, and they may be listed as departures.** Two gradual falls that run into each other are one edge too.

Totals can't always tell a return from a replay. Where neighboring edges would give a departure, one or more replays and an unmatched rise, and each fall could pair with the next rise, they're a row of skips. A run that ends in a fall isn't read that way, since a false button is worse than a missing one. So beware of these:
- **Credits before a last scene can be listed as a departure and a replay,** with no button.
- **One odd second inside a skip can cost it its button.** If one second of a 90-second skip has no plays, only that second is listed.
- **A skip straight after a replay is missed,** since one fall ends the replay and starts the skip.

## Recaps and titles
With `--stages`, it first looks for *troughs*, where people leave or come back in steps, or skip the opening. Here a recap runs straight into the titles:

```sh
{ plays 30 1000; plays 45 700; plays 60 400; plays 600 1000; } | tmp/main --stages
```
```text
kind  start  end  plays  share  time
skip     30   75    300    30%  0:30-1:15
skip     75  135    600    60%  1:15-2:15
```

A trough is three or more neighboring edges: falls, and then rises. Its *base* is the level before it, and its *return* is the level after. A *stage* runs from one edge to the next, and its *depth* is how far its median is below the lower of those two. All of these have to hold:
1. The trough lasts at most 300 seconds.
2. Every depth is at least 5% of the base, and 5% of `--min-plays`.
3. Of the drop from the base to the lowest stage, and the climb from there to the return, neither is over twice the other.
4. Of the 600 seconds from its last rise, at least 301 are above the middle of that rise, and above every stage. **So a trough in the last five minutes isn't found.**

Second 0 can serve as the first fall, so a skip may start there. That trough's base is its return, and it needs only one other edge. Of troughs that share an edge, the one with the most edges is taken, and then the earliest.

- A stage is a skip if it lasts at least 15 seconds, or if none is deeper. Its `plays` is its depth, and `share` is that as a part of the base.
- Any other stage is joined to the front of the trough's next skip. If there's none it's left out, and the button lands early.
- Neighboring skips whose `plays` differ by under 5% of the base are then joined, and keep the least `plays`.

A trough's edges are in no other row. The rest are listed as they are without the option, but never pair across a trough.

It has two limits:
- A stage is judged by its median alone. So a trough's skip can jump over a stretch that everyone gradually comes back for, if that's under half of the stage.
- The titles count against the audience staying after an opening recap, if a scene comes between the two. So **an opening recap is often missed where 15% or more drift away in the first six minutes.**

## Showing the button sooner
People take a few seconds to reach for the remote, so the fall comes after the scene has begun. `--lead N` starts each skip N seconds earlier, where N is from 0 to 10, and is 0 by default:

```sh
{ plays 30 1000; plays 60 600; plays 600 1000; } | tmp/main --lead 3
```
```text
kind  start  end  plays  share  time
skip     27   90    400    40%  0:27-1:30
```

Only a skip's `start` changes, with the first half of its `time`. Rows are in order of the `start` that's shown, and at a tie they keep the order that they have without the option.

A skip gets less of a lead, or none, where the whole of it would break one of these rules:
- It starts inside the episode, and shares no second with another skip. Only a trough's skip may start at second 0, or where another ends. So of a trough's skips, only the first moves.
- It starts after the last rise of any earlier trough.
- It lasts at most five minutes, so one of 298 seconds moves by 2.
- It doesn't jump over a stretch that people mostly watch. The seconds of a lead usually are watched, so a clean dip of 5 seconds moves by 4.

## Speed
An episode takes about a millisecond. 20,000 of them end to end, which are 54 million lines and 380 MB, take about 0.1 s and 8 MB on four cores, or 0.3 s on one. A file of over 512 KB is read on all cores, unless `STET_CORES` allows fewer, and a pipe on one. To time it:

```sh
stet build bench/episodes.stet -o tmp/episodes && tmp/episodes 20000 > tmp/load
stet build && time tmp/main tmp/load > tmp/out
```

Memory grows with what can't be settled yet: 4 bytes for each second after one of the last 32 edges that later ones haven't half undone, even beyond five minutes, and the edges of an unbroken chain of possible pairs. Ten million seconds with an edge every four take about 0.5 s and up to 210 MB. Stretches with a total of 134,217,728 or more don't fit the 32-bit lanes, and take about ten times as long. Noisy plays that are counted every few seconds are about as slow as those.

`--stages` adds about a tenth to the time of those episodes. Ten million seconds of nothing but steps, five seconds apart, take 0.3 to 0.5 s with it.

`--lead` adds about a tenth too, and keeps 4 more bytes for each second that can't be settled yet.

## How it works
1. **Read** (src/episode.stet, src/source.stet, src/curve.stet, src/digits.stet). Lines of the same length are parsed 16 at a time. A long curve is cut into overlapping windows (src/windows.stet), which makes no difference to the answer.
2. **Smooth** (src/vectors.stet). Vector code compares the 1, 2, 4, 8 and 16 seconds on either side of each second.
3. **Sight** (src/sightings.stet, src/background.stet). At each width, a large change that stands out from the noise and the slope nearby is a sharp rise or fall. Each is kept at the finest width that shows it, and src/trickles.stet joins the lumps of a slow one.
4. **Measure** (src/edges.stet). Its size is measured on the curve.
5. **Pair** (src/pairs.stet). Opposite edges of similar size, at most 300 seconds apart, are paired, so that the whole episode fits best, and src/chains.stet mends a row of skips. Edges wait in src/backlog.stet until later windows can't change that.
6. **Label** (src/findings.stet). Dips are skips, bumps are replays, and unmatched falls are departures. With `--stages`, edges also wait until src/search.stet has looked for troughs among them, by the rules in src/troughs.stet.
7. **Print** (src/answer.stet, src/report.stet, src/cells.stet). src/leads.stet gives each skip its lead. However the input was read, the findings end up in an `Answer`, whose table is printed.

src/plain has a slow, plain version of the same steps. The command only runs it to find the edges of those very large totals, so both take their thresholds from src/thresholds.stet.

NOTES.md gives the thresholds, and the cases that totals can't settle.

## How we know it's right
The claims to read are those on `main` and on `Answer`, in src/answer.stet. Their terms are in src/rules.stet, src/buttons.stet, src/clean.stet, src/lines.stet and src/listing.stet, which only claims use, and in the spec functions that those import from src/edges.stet and src/pairs.stet. src/proofs has lemmas.

### Proved of the command
These hold for short files, long files and pipes, whenever it reads an episode and exits with 0. "Most" means over half, and "shortly" means within 75 seconds. A skip's start is where it's found, before any lead, except under **Lead** and **The table**.
- **Skips.** Each is a range of whole seconds inside the episode, and no two share a second. Only a trough's can start at second 0, and only two of one trough's can meet.
- **A dip's skip.** The plays fall and come back: most of its seconds are below some second shortly before it, and some second shortly after, by over a quarter of the row's `plays`. It never jumps over 30 seconds in a row that are above the middle of its fall.
- **A trough's skip** is listed only with `--stages`, and the trough ends within 300 seconds of its start.
  - The plays come back: most of its seconds are at least 5% below some second shortly after the trough.
  - They stay: of the 600 seconds after the trough, at least 301 are above most of its seconds.
  - Its `plays` is at least 5% of the base, and of `--min-plays`.
  - No dip, replay or departure has a second from its start to the trough's end.
- **Replays.** Each is inside the episode. Most of its seconds are above some second shortly before it, and some second shortly after, by over a quarter of the row's `plays`. It never has 30 seconds in a row that are below the middle of its fall.
- **Length.** No skip or replay is longer than 300 seconds.
- **Departures.** Each is inside the episode, and isn't where a listed skip or replay starts or ends. Some second shortly after it is below some second shortly before, by at least 5% of the earlier one's plays, and of `--min-plays`.
- **Sizes.** An edge is measured from some second shortly before it to some second shortly after. The two edges of a dip or a replay go opposite ways, neither is over twice the other, and at least one moves 5%.
- **A curve that never rises** gives no skips and no replays.
- **Too few plays.** An episode is turned down exactly when its average is under `--min-plays`, and then it gets no findings.
- **Clean shapes are found,** at their exact seconds. A clean curve is flat but for one fall, dip or bump, whose edges each take one second and have sizes as above. It has enough plays, at least 5 seconds, and totals under 134,217,728. With `--stages`, this holds unless a trough is listed.
  - A dip of up to 300 seconds gets a skip, and such a bump gets a replay.
  - A lone fall, or the fall of a longer dip or bump, gets a departure if it moves 5%.
- **Lead.** Each skip is shown from the earliest second, up to `--lead` before its start, that keeps the rules under "Showing the button sooner". So with a lead of 0 it doesn't move. Counting its lead:
  - It's still inside the episode, lasts at most 300 seconds, and shares no second with another skip.
  - A dip's skip still keeps the rules under **A dip's skip**, where "shortly before" is counted from its fall.
  - Most of a trough's skip is still at least 5% below some second shortly after the trough.
- **Lines.** Line N is second N - 1, and every line is a total. On a long file this also rests on a check, below.
- **The table** is all that's printed on standard output. It has one row for each finding, in order of the start that's shown, with its kind, seconds, plays, share and time, and spaces between them. A skip's lead shows only in its start and time.

And on any run:
- A complaint about damage is true: the input is empty, or the line that it names is the first that isn't a total. On a long file this rests on the same check.
- No index, conversion or sum in the program's own code can stop it, other than a 64-bit counter running out. It can still stop at the checks below.

### Where the proofs stop
- They take it that the input doesn't change while it's read. They don't cover parsing the options, choosing which file to open, or panics inside Stet's own libraries.
- They don't say that a run ends, what it costs, or that it exits with 0 on good input.
- **They don't say that a row is a real skip, replay or departure.** Most of the rules above compare it with just one second on each side, so noise or a slow decline can meet them. They don't say that an edge is sharp, or that the audience stays away after a departure, or stays back after a dip.
- They don't say that a row's `plays` and `share` are the right size. Except on clean shapes, an edge could also be up to 75 seconds from the real change.
- Only on clean shapes do they say that nothing is missed. So they don't say that a skip is found among noise or beside other edges, or that the best pairs are chosen.
- They don't say that any trough is found, that anyone left at its start, or that its skips start and end at edges and have the right base and depth.

### Checked as it runs
- A proof can't follow what one core hands to another, which happens for a file of over 512 KB. Each part of it is proved to be the file's own bytes, and its totals to be their lines. That the parts follow on from each other and cover the file is checked as each is added. If their bytes don't, the command exits with 2, and if their seconds don't, it panics. Either way it prints no findings.
- It panics on a curve of over 2^55 seconds.

### Only tested
- That skips, replays and departures have the right size, and are found at the right second on curves that aren't clean. The tests use clean shapes of any height, generated staircases, edges that are part step and part slope, and simulated audiences of 2,000 viewers.
- That noise and slow declines give no rows, and that people who are slow to skip give one. src/draws.tests draws 100 curves of each kind.
- That a row of skips gets its buttons, and that a run which ends in a fall doesn't.
- That edges over five minutes apart leave each other free to pair, and don't hide a skip between them.
- That troughs are found, chosen and turned into rows as above, with each of their thresholds at its limit, and that the other edges are then paired as before.
- That an episode with no trough gets the same answer with `--stages` as without.
- That the same rows are found with `--lead` as without, so that no button lands elsewhere, and that rows with the same start keep their order.
- Each other threshold at its limit, on both ordinary totals and very large ones.
- That the command gives the plain version's totals, findings, table and complaints about damage, wherever the input is cut and in whatever order the cores run. Three `tested claim`s compare the two on the other tests' calls too.
- That the plain version's choice among overlapping pairs agrees with trying every choice.
- That a long file is refused if it changes while it's read, or if a read fails.
- The words of each message, and which failure gets which exit code.
