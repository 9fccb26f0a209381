# Reviews
The four bugs below have been mended, and the owner has settled the other matters. README.md gives the limits that remain.

## 2027-01-08, at 7b24383
One bug. Curves are written as seconds×plays, and `20×(1000→500)` is a ramp of 20 seconds.

### Bug: an uneven slope is listed as departures, and sometimes as a skip
This audience drifts steadily from 10,000 to 4,000 over the first three minutes, and then stays. Nobody skips, and nothing happens at any one second:

```sh
slope() { python3 -c "import random; r = random.Random($1)  # SEED NOISE
for t in range(2700): print(round(max(10000 - t * 100 / 3, 4000) * r.gauss(1, $2)))"; }
slope 0 0.01 | tmp/main
slope 26 0.03 | tmp/main
```

**The right answer** is just the heading, as `slope 0 0` gives. Rule 5 of NOTES.md says that noise or a slow decline isn't taken for a finding. NOTES.md also says that a change of over about a minute "isn't listed, however many people it loses". The project's own noisy audience has 3% noise.

**The program** exits with 0, and prints these. The second has a button where nobody left and came back:

```text
kind       start  end  plays  share  time
departure     17    -    616     6%  0:17
departure     51    -    717     8%  0:51

kind       start  end  plays  share  time
skip           7   25    306     3%  0:07-0:25
departure     41    -   1939    20%  0:41
```

- Of seeds 0 to 99, 69 give false rows at 1% noise. At 3%, 61 do, and one has a skip. A slope to 2,000 gives them on all 100 at 3%, six with a skip.
- A curved drop-off, `5000 + 5000 * exp(-t / 100)`, gives them on 64 of 100 at 1%. A straight slope later in the episode gave them on up to 10 of 100.
- It needs no noise. This falls by 9 every two seconds for three minutes, and gives a departure of 50% at second 162. Yet no step there moves even 5%:
  `awk 'BEGIN { for (t = 0; t < 2700; t++) print t < 180 ? 1000 - 9 * int(t / 2) : 190 }' | tmp/main`

### For the owner to decide
README.md or NOTES.md allows each of these, but they could hurt a user. None comes with a warning.
1. **One last fall can turn a whole run of skips into replays.** 2000×1000, three times (60×600, 40×1000), 400×600 gives a departure and three replays, and no button. So does skipping the credits to a last scene: 2400×1000, 90×400, 45×1000, 60×400 gives a departure and a replay. It cost real skips in 9 of 3,000 simulated episodes.
2. **Large skips vanish where many gradual edges are close together,** even with no noise. 1000×1000, six times (20×(1000→500), 20×500, 20×(500→1000), 20×1000), 1200×1000 gives no rows. Five times gives five skips. The rule of 8 times the median allows it, but NOTES.md only warns of small skips in noisy totals.
3. **A skip that follows straight on from a replay is lost.** 100×1000, 20×1500, 60×600, 600×1000 gives only the replay, with `--stages` too.
4. **A lead can jump over the whole of a replayed moment.** 100×1000, 5×1500, 5×1000, 60×600, 600×1000 with `--lead 10` gives a replay from 100 to 105, and a skip from 100 to 170. NOTES.md only says that it may cover a replay's end.
5. **Some skips get less of a lead than the ticket says,** which is NOTES.md's open question. 30×1000, 45×700, 60×400, 600×1000 with `--stages --lead 5` moves the first button, and leaves the second at 75. A clean dip of 10 seconds moves by 9 with `--lead 10`.
6. **With `--stages`, people who join late make a button.** 100×1000, 600×1060 gives a skip from 0 to 100.
7. **A skip can be listed as a departure** if it's over five minutes (100×1000, 400×600, 600×1000), or is the first stage of a trough in the last five (2400×1000, 45×700, 60×400, 200×1000 with `--stages`).
8. **Input that's cut inside its last number is read as whole.** 600×1000 less its last three bytes gives a departure of 99% at second 599.

The two limits of troughs, which the owner has settled, behave as README.md says.

### What else I tried, and found no bug in
- The 24 given cases, and the limits of size, similarity, length and lead.
- 3,300 random curves of up to 200,000 seconds, with totals up to the largest. Files on one to four cores and pipes agreed, with padding, CR LF and a byte-order mark too. `--lead` kept every row and landing, and the order at a tie.
- 20,000 clean staircases with `--stages`, against a separate model of README.md's rules for troughs. All agreed, and those with no trough got the same answer as without it.
- 30,000 curves of clean dips and bumps, 3,000 simulated episodes, and flat curves with noise.
- Bad options and damaged lines. A link, a slow pipe, a partly read standard input, a full disk, and its own output as input.
- A long file that's cut, added to or overwritten while it's read is refused. One that's replaced by a rename is read as it was.
- Nine kinds of curve at 8 and 32 million seconds. The time grew about in line with the size, and the longest was 4 s.

## 2027-01-08, second review, at c68d835
Three more bugs, worst first. The code is the same as above, so that bug still stands. Each run below exits with 0 and gives no warning. They use these:

```sh
plays() { yes "$2" | head -n "$1"; }  # SECONDS TOTAL
noisy() { python3 -c "import random, sys; r = random.Random($1)  # SEED NOISE
for line in sys.stdin: print(round(int(line) * r.gauss(1, $2)))"; }
titles() { python3 -c "import random; r = random.Random($1)  # SEED VIEWERS SKIPPERS MEAN_DELAY
left = [120 + int(r.expovariate(1 / $4)) for _ in range($3)]
for t in range(2700): print($2 - sum(second <= t < 210 for second in left))"; }
```

### Bug 1: noise that lasts two seconds gives dozens of skip buttons on a flat curve
This audience stays at 10,000 for 45 minutes, with 2% noise. Each total is written twice, as it would be if plays were counted every two seconds:

```sh
plays 1350 10000 | noisy 0 0.02 | sed p | tmp/main
```

**The right answer** is just the heading, as it gives without `sed p`. Rule 5 of NOTES.md says that noise isn't taken for a finding.

**The program** lists 38 skips, 38 replays and a departure. The first skip is from 174 to 176.

All 50 seeds that I tried give false skips at 2% and at 3% noise, whether each total lasts 2, 3, 5 or 10 seconds. At 1%, up to 4 do.

### Bug 2: ordinary noise in a short, busy stretch gives skips, replays and departures
These have 3% noise that's new each second, as the project's own noisy audience does. In the first, one scene is heavily replayed. In the second, 70% leave after 50 seconds:

```sh
{ plays 1000 1000; plays 50 3000; plays 1650 1000; } | noisy 0 0.03 | tmp/main
{ plays 50 10000; plays 2650 3000; } | noisy 2 0.03 | tmp/main
```

**The right answer** is just the replay, and just the departure at 50, by rule 5. NOTES.md warns that noise can hide a small skip, but not that it can make one.

**The program** puts a button inside the most watched scene of each:

```text
kind       start   end  plays  share  time
replay      1000  1050   1992    65%  16:40-17:30
skip        1024  1026    363    12%  17:04-17:06
departure   1029     -    254     8%  17:09

kind       start  end  plays  share  time
departure      1    -    825     8%  0:01
skip          32   33   1003    10%  0:32-0:33
departure     50    -   7029    70%  0:50
```

- Of seeds 0 to 99, 56 give false rows on the first curve, and 69 on the second. So do 70 with a deep, early skip: 40×10000, 180×2000, 2400×10000.
- It's rare if only half leave (2 of 100), or if the noise is just the square root of each total (at most 1 of 100).

### Bug 3: in a small audience, people who are slow to skip are listed as departing
People take some seconds to skip the titles at 120, and every one of them lands at 210. Nobody departs, and no noise is added:

```sh
titles 0 500 300 8 | tmp/main
titles 41 300 120 10 | tmp/main
```

**The right answer** is one skip that ends at 210, of about 300 plays in the first and 120 in the second, by rule 5. Each has one fall, which goes on without a pause of over 4 seconds through both of the starts below. NOTES.md says that "steps that go the same way within 4 seconds are one edge", so these aren't its people who leave at separate points.

**The program** says that a fifth of the audience departed, and gives the second no button:

```text
kind       start  end  plays  share  time
skip         124  210    245    49%  2:04-3:30
departure    139    -     46    18%  2:19

kind       start  end  plays  share  time
departure    121    -     51    17%  2:01
departure    130    -     54    22%  2:10
```

- Of seeds 0 to 99, 23 give false departures for the first audience. For the second, 22 do, and 3 lose the button.
- With a mean delay of 3 seconds, it's up to 9 of 100. With 1,000 viewers it's up to 3, and I saw none with 2,000, which is what the tests use.
- `--stages` gives no false departures here, but splits the skip into two buttons on up to 25 of 100.

### More for the owner to decide
README.md or NOTES.md allows each of these, but they could hurt a user. Only the last comes with a note.
1. **One odd second can take a skip's button.** 100×1000, 40×600, 1×0, 49×600, 600×1000 gives only a skip from 140 to 141, and not the one from 100 to 190. With 1×850 there, it gives a departure of 40% and a replay.
2. **So can a tiny one in a gradual fall.** 1000×1000, 40×(1000→600), 60×600, 1000×1000 gives a skip of 40%. Add 30 plays to second 1030, and it gives only a departure of 17%.
3. **A large departure is hidden if it shares its fall with a skip.** 100×1000, 60×400, 600×700 gives a skip, and no row for the 30% who never come back. With 699 at the end, it gives a departure of 60% and no button.
4. **A replay that builds up slowly is a departure,** though nobody leaves. 1000×1000, 70×(1000→1500), 600×1000 gives one of 31%.
5. **A long, little watched ending turns down a well watched start.** 30×1000, 60×600, 300×1000, 2310×50 has too few plays, though 400 people skip and 950 depart.

### What else I tried, and found no bug in
- 10,000 dips and bumps with no noise and ramps of up to 44 seconds, half with `--stages`. Each got one row, within 4 seconds and 15% of the truth. Bell shapes, cliffs after slopes, and ramps at either end of the episode.
- Rule 7: 1,000 random curves gave the same rows with their totals and `--min-plays` multiplied by up to 1,500,000. 1,000 curves that never rise gave only departures, with `--stages --lead 10`.
- Signs, separators, Unicode digits and UTF-16 in the input, lines of 100 MB, odd file names, and odd ways to write an option.
- Input from a terminal, a named pipe, a socket that's reset and a non-blocking pipe, and closed input and output.
- A table of 200,000 skips with `--lead`, checked cell by cell, and written to a non-blocking pipe.
