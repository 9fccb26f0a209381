# scenes

Finds the stretches of an episode that audiences skip, replay or abandon, from nothing but the total plays of each second. The skips are where to put skip buttons.

## Running it
Build it with `stet build`, which writes tmp/main. The input has one total on each line, starting with second 0:

```sh
plays() { yes "$2" | head -n "$1"; }  # SECONDS TOTAL
{ plays 30 1000; plays 60 600; plays 500 980; plays 20 1200; plays 500 970; plays 90 300; } > tmp/episode
tmp/main tmp/episode
```
```text
kind       start  end  plays  share  time
skip          30   90    380    38%  0:30-1:30
replay       590  610    220    18%  9:50-10:10
departure   1110    -    670    69%  18:30
```

- `start` is the first second of the stretch, and `end` is the first one after it, where a skip button should land.
- `plays` is the size of the smaller edge. For a skip, that's how many leave and come back.
- `share` is that as a part of the plays just before a skip or a departure, or at the start of a replay.

With no file, or `-`, it reads standard input. An episode that averages fewer than 200 plays a second gets just the heading, and a note on standard error. `--min-plays N` changes that number.

It exits with 0 if it read the episode, whatever it found, with 1 for damaged input, with 2 for a bad option or a file that can't be read, and with 3 if output was lost.

## Speed
An episode takes about a millisecond. 20,000 of them end to end, which are 54 million lines and 380 MB, take about 0.1 s and 7 MB on four cores, or 0.3 s on one. A file of over 512 KB is read on all cores, unless `STET_CORES` allows fewer, and a pipe on one. To time it:

```sh
stet build bench/episodes.stet -o tmp/episodes && tmp/episodes 20000 > tmp/load
stet build && time tmp/main tmp/load > tmp/out
```

Memory grows with what can't be settled yet: 4 bytes for each second after an edge that a later one could still close, and the edges of an unbroken chain of possible pairs. Ten million seconds with an edge every four take about 0.4 s and 160 MB. Stretches with a total of 134,217,728 or more don't fit the 32-bit lanes, and take about ten times as long.

## How it works
1. **Read** (src/episode.stet, src/curve.stet, src/digits.stet). Lines of the same length are parsed 16 at a time. A long curve is cut into overlapping windows (src/windows.stet), which makes no difference to the answer.
2. **Smooth** (src/vectors.stet). Vector code compares the 1, 2, 4, 8 and 16 seconds on either side of each second.
3. **Sight** (src/sightings.stet). At each width, a large change that stands out from the noise nearby is a sharp rise or fall. Each is kept at the finest width that shows it.
4. **Measure** (src/edges.stet). Its size is measured on the curve.
5. **Pair** (src/pairs.stet). Opposite edges of similar size are paired, so that the whole episode fits best. Edges wait in src/backlog.stet until later windows can't change that.
6. **Label** (src/findings.stet). Dips are skips, bumps are replays, and unmatched falls are departures.

src/plain has a slow, plain version of the same steps. The command only runs it to find the edges of those very large totals, so both take their thresholds from src/thresholds.stet.

NOTES.md gives the thresholds, and the cases that totals can't settle.

## How we know it's right
**Proved** of the command: no input can crash the code that turns lines into totals. Cutting a long input into pieces for it is only tested.

**Proved of the plain version, and only tested of the command,** for any list of totals:
- Each skip is a range of whole seconds inside the episode, and no two overlap.
- The audience leaves and comes back. Within 75 seconds before a skip, and again within 75 seconds after it, there's a second with more plays than most of the seconds that it jumps over.
- A curve that never rises gives no skips.
- An episode is turned down for too few plays exactly when its average is under `--min-plays`.

None of this says that a real skip is found, or that the rest can't stop on a failed check.

**Checked as it runs:** indexes and arithmetic that aren't proved safe, including that an edge spans under a minute, which the 75 seconds rely on.

**Only tested:**
- That the command gives the plain version's totals, findings, table and complaints about damage, wherever the input is cut and in whatever order the cores run.
- That skips, replays and departures are found, at the right second and size, and that noise and drift give none. The tests use clean shapes, generated staircases, and simulated audiences of 2,000 viewers.
- That the vector code agrees with plain loops, and that the plain version's choice among overlapping pairs agrees with trying every choice.
- Reading the totals, refusing damaged ones, and printing the table.
