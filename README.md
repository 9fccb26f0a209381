# scenes

Finds the stretches of an episode that audiences skip, replay or abandon, from nothing but the total plays of each second. The skips are where to put skip buttons.

## Running it
Build it with `stet build`, which writes tmp/main. The input has one total on each line, starting with second 0:

```sh
plays() { yes "$2" | head -n "$1"; }  # SECONDS TOTAL
{ plays 30 1000; plays 60 600; plays 500 980; plays 20 1200; plays 500 970; plays 90 300; } > tmp/episode
tmp/main tmp/episode
```
```text
kind       start  end  plays  share  time
skip          30   90    380    38%  0:30-1:30
replay       590  610    220    18%  9:50-10:10
departure   1110    -    670    69%  18:30
```

- `start` is the first second of the stretch, and `end` is the first one after it, where a skip button should land.
- `plays` is the size of the smaller edge. For a skip, that's how many leave and come back.
- `share` is that as a part of the plays just before a skip or a departure, or at the start of a replay.

With no file, or `-`, it reads standard input. An episode that averages fewer than 200 plays a second gets just the heading, and a note on standard error. `--min-plays N` changes that number.

It exits with 0 if it read the episode, whatever it found, with 1 for damaged input, with 2 for a bad option or a file that can't be read, and with 3 if output was lost.

An episode takes about a millisecond. Ten million seconds take about 0.6 s and 120 MB, or 3.5 s and 500 MB if there's an edge every four seconds.

## How it works
1. **Smooth** (src/vectors.stet). Vector code sums windows of 1, 2, 4, 8 and 16 seconds, and compares the windows on either side of each second.
2. **Sight** (src/sightings.stet). At each width, a large change that stands out from the noise nearby is a sharp rise or fall.
3. **Follow** (src/edges.stet). Each one is followed down to the finest width that still shows it, and its size is measured on the curve.
4. **Pair** (src/pairs.stet). Opposite edges of similar size are paired, so that the whole episode fits best.
5. **Label** (src/findings.stet). Dips are skips, bumps are replays, and unmatched falls are departures.

NOTES.md gives the thresholds, and the cases that totals can't settle.

## How we know it's right
**Proved,** of the findings for any list of totals:
- Each skip is a range of whole seconds inside the episode, and no two overlap.
- The audience leaves and comes back. Within 75 seconds before a skip, and again within 75 seconds after it, there's a second with more plays than most of the seconds that it jumps over.
- A curve that never rises gives no skips.
- An episode is turned down for too few plays exactly when its average is under `--min-plays`.

It's also proved that no input can crash the parser. None of this says that a real skip is found, or that the rest can't stop on a failed check.

**Checked as it runs:** indexes and arithmetic that aren't proved safe, including that an edge spans under a minute, which the 75 seconds rely on.

**Only tested:**
- That skips, replays and departures are found, at the right second and size, and that noise and drift give none. The tests use clean shapes, generated staircases, and simulated audiences of 2,000 viewers.
- That the vector code agrees with plain loops, and that the choice among overlapping pairs agrees with trying every choice.
- Reading the totals, refusing damaged ones, and printing the table.
