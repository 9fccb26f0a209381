# scenes

This command finds the stretches of an episode that audiences skip, replay or abandon, so that you can put skip buttons where people already skip. All that it needs is the total plays of each second, with nothing about who watched.

## Getting an episode's skip buttons
Put the totals in a file, one on each line, starting with second 0. This example builds the command, makes up a 20-minute episode and reads it:

```sh
stet build
plays() { yes "$2" | head -n "$1"; }  # SECONDS TOTAL
{ plays 30 1000; plays 60 600; plays 500 980; plays 20 1200; plays 500 970; plays 90 300; } > tmp/episode
tmp/main tmp/episode
```
```text
kind       start  end  plays  share  time
skip          30   90    380    38%  0:30-1:30
replay       590  610    220    18%  9:50-10:10
departure   1110    -    670    69%  18:30
```

Each `skip` row is a button. Show it from `start`, and make it jump to `end`, which is the first second after the stretch. Here 380 people, or 38% of those watching, leave at 0:30 and are back at 1:30. Read the [warnings](#warnings) before you rely on a row.

With no file, or `-`, the command reads standard input. It exits with 0 if it read the episode, whatever it found, with 1 for damaged input, with 2 for a bad option or a file that can't be read, and with 3 if output was lost.

## What the rows mean
The totals make a curve, and an **edge** is a sharp rise or fall in it. A **pair** is a fall and a rise of similar size, at most five minutes apart, which are taken to be the same people. A pair is a **dip** if its fall comes first, and a **bump** if its rise does.

A dip is listed as a skip, a bump as a replay, and a fall that's in no pair as a departure. To be listed, each needs an edge that moves 5% of the audience.

The `plays` column is the size of a departure's fall, or of a pair's smaller edge. The `share` column gives that as a part of the plays just before a skip or a departure, or at the start of a replay.

## Options
**Use `--min-plays N` to choose how small an audience you trust.** An episode that averages fewer than N plays a second gets just the heading, and a note on standard error. N is 200 by default.

**Use `--stages` if the episode opens with a recap, or has one that runs into the titles.** People then skip from second 0, or leave and come back in steps, so the edges don't pair up. This option first looks for such a **trough**, which is some falls and then some rises within five minutes. The stretch from one of its edges to the next is a **stage**, and each stage can get a button:

```sh
{ plays 30 1000; plays 45 700; plays 60 400; plays 600 1000; } | tmp/main --stages
```
```text
kind  start  end  plays  share  time
skip     30   75    300    30%  0:30-1:15
skip     75  135    600    60%  1:15-2:15
```

**Use `--lead N` to show each button up to N seconds sooner.** People take a few seconds to reach for the remote, so the fall comes after the scene has begun. N is from 0 to 10, and is 0 by default. The button still lands on the same second:

```sh
{ plays 30 1000; plays 60 600; plays 600 1000; } | tmp/main --lead 3
```
```text
kind  start  end  plays  share  time
skip     27   90    400    40%  0:27-1:30
```

[NOTES.md](NOTES.md) has the fine print, including the exact rules for troughs, and when a skip gets less of a lead.

## Warnings
**Noise can always look like an edge by chance.** Within the limits below, at least 95 random episodes in 100 get the right rows and no others. "2% noise" multiplies each total by a Gaussian draw with mean 1 and standard deviation 0.02.
- Noise of up to 3% gives no rows, even in a short stretch with many times the plays of the rest. A 90-second skip of 10% is found in 2% noise that's new each second.
- The plays may be counted as seldom as every 10 seconds, or every 5 for an audience of a few hundred. The counts have to be evenly spaced, with each total repeated until the next. Counts that are further apart, or repeated ones with over 3% noise, can give many false rows.
- Fewer counts also show less. At every 5 seconds in 2% noise, a skip of 20% is found, but one of 10% is usually missed.
- A decline of two minutes or more gives no rows, whether it's smooth, noisy or in steps of up to 10 seconds. A change of up to a minute is an edge, and one in between may be read either way.
- A steep decline can still give false departures if it starts from under 1,000 viewers, or if it loses over 60% where the counts are both noisy and repeated.
- People who are slow to skip make one skip, if their delays average up to 10 seconds and they're counted at least every 3. If they're counted every 5 seconds or more, they may be listed as departures. Two gradual falls that run into each other are read as one edge too.

**Totals can't always tell who came back.**
- A real skip of over five minutes is listed as a departure, and so is the end of a replay that long, unless its fall pairs with some other rise nearby. Neither is cut down or split to fit.
- Credits before a last scene can be listed as a departure and a replay, with no button.
- One odd second inside a skip can cost it its button. If one second of a 90-second skip has no plays, only that second is listed.
- A skip straight after a replay is missed, since one fall ends the replay and starts the skip.

**`--stages` has limits of its own.**
- A trough in the last five minutes isn't found, since the audience has to be seen to stay after it.
- An opening recap is often missed where 15% or more drift away in the first six minutes. If a scene comes between it and the titles, those who skip the titles count as not staying.
- A stage is judged by its median alone. So its button can jump over a stretch that everyone gradually comes back for, if that's under half of the stage.

**Input that's cut off inside its last number is read as whole,** since the last line needs no newline. It can show a false departure at its last second.

**Unusual curves cost more.** Stretches with a total of 134,217,728 or more take about ten times as long, and so do noisy plays that are counted every few seconds. Memory grows by 4 bytes a second, or 8 with `--lead`, for as long as one of the last 32 edges hasn't been half undone. It also grows while each edge could pair with the next, so ten million seconds with an edge every four take about 0.5 s and 210 MB.

## What is proved, and what is only tested
### Proved
These hold for any input that the command reads and answers with exit code 0. "Most" means over half, and "shortly" means within 75 seconds. A skip's start is where it's found, except where a lead is mentioned.
- Every skip and replay is a range of whole seconds inside the episode, and lasts at most five minutes. No two skips share a second.
- A curve that never rises gives no skips and no replays.
- An episode is turned down exactly when its average is under `--min-plays`, and then it gets no rows.
- The plays fall and come back around a dip's skip. Most of its seconds are below some second shortly before it, and some second shortly after, by over a quarter of the row's `plays`. It never jumps over 30 seconds in a row that are above the middle of its fall. The same holds for a replay, with above and below swapped.
- The plays come back after a trough, and stay. Most of each skip is at least 5% below some second shortly after the trough, and below 301 of the next 600 seconds. Such skips are listed only with `--stages`, and no dip, replay or departure has a second between one's start and its trough's end.
- The plays fall at a departure. Some second shortly after it is at least 5% below some second shortly before. It's inside the episode, and isn't where a skip or a replay starts or ends.
- A departure, and one edge of each listed pair, moves at least 5% of the plays on its higher side, and of `--min-plays`. Neither edge of a pair is over twice the other. A trough's skip has a `share` of at least 5%, and `plays` of at least 5% of `--min-plays`.
- A clean curve gets its row, at the exact seconds, unless a trough is listed. A curve is **clean** if it's flat but for one sudden fall, or a sudden fall and rise of which neither is over twice the other. It needs an edge of 5%, enough plays, at least 5 seconds, and totals under 134,217,728. If its edges are over five minutes apart, a fall of 5% is a departure.
- With a lead, each skip is shown from the earliest second that the rules in NOTES.md allow. It's still inside the episode, at most five minutes long and apart from the others, and most of it is still as far below a later second.
- Line N is read as second N - 1, and every line is a total. Standard output is just the table, with one row for each finding, in order of the start that's shown.

On any run, a complaint about damage is true: the input is empty, or the line that it names is the first that isn't a total. No index, conversion or sum in the program's own code can stop it, other than a 64-bit counter running out.

The proofs take it that the input doesn't change while it's read. They don't cover parsing the options, choosing the file or panics inside Stet's libraries. Nor do they say that a run ends, what it costs, or that good input exits with 0.

### Checked on every run
A file of over 512 KB is read on several cores, and a proof can't follow what one hands to another. So what's proved of its lines rests on a check that its parts follow on and cover the file. If their bytes don't, the command exits with 2, and if their seconds don't, it panics, with no rows either way. It also panics on a curve of over 2^55 seconds.

### Only tested
**It isn't proved that a row is a real skip, replay or departure,** since noise or a slow decline can meet the rules above. Those don't say that an edge is sharp or nearer than 75 seconds to the real change, that people stay away after a departure or stay back after a dip, or that anyone left at a trough's start. Nor is it proved that nothing is missed, except on a clean curve. Tests on generated curves and simulated audiences check the following.
- Rows are found at the right seconds, with the right `plays` and `share`, among noise and beside other edges. Noise and slow declines give none.
- The best pairs are chosen, several skips in a row each get a button, and each threshold holds at its limit. Edges that are too far apart to pair don't hide a skip between them.
- Troughs are found, chosen and cut into skips as NOTES.md says, and the edges outside them are paired as usual.
- `--lead` keeps every row, where each button lands, and the order of rows that tie.
- The command agrees with a slow, plain version of itself, wherever the input is cut and in whatever order the cores run.
- A long file is refused if it changes while it's read, or if a read fails. Each failure gets the right message and exit code.

## Finding your way in the code
1. src/episode.stet reads the totals, and src/windows.stet cuts a long curve into overlapping windows.
2. src/vectors.stet smooths a window with SIMD, at widths of 1, 2, 4, 8 and 16 seconds.
3. src/sightings.stet finds the changes that stand out, each at the finest width that shows it, and src/edges.stet measures them.
4. src/pairs.stet pairs the edges, src/troughs.stet picks out troughs, and src/labels.stet turns the rest into findings. src/finder.stet runs those a window at a time.
5. src/leads.stet gives each skip its lead, and src/report.stet lays out the table.

The numbers that decide a row are in src/thresholds.stet. The plain version is in src/plain, and the command only runs it to find the edges of very large totals. The claims to read first are those on `main` and on `Answer`, in src/answer.stet, and most of their terms are in src/rules.stet and src/buttons.stet.

To check a change, run `stet prove --thorough`, and then `stet test --thorough --scripts`.

An episode takes about a millisecond. 20,000 of them end to end take about 0.1 s and 8 MB on four cores, or 0.3 s on one. A pipe uses one core, and `STET_CORES` limits how many a file uses. This times that load:

```sh
stet build bench/episodes.stet -o tmp/episodes && tmp/episodes 20000 > tmp/load
stet build && time tmp/main tmp/load > tmp/out
```
