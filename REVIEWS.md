# Reviews

## 2027-01-08, at 7b24383
One bug. Curves are written as seconds×plays, and `20×(1000→500)` is a ramp of 20 seconds.

### Bug: an uneven slope is listed as departures, and sometimes as a skip
This audience drifts steadily from 10,000 to 4,000 over the first three minutes, and then stays. Nobody skips, and nothing happens at any one second:

```sh
slope() { python3 -c "import random; r = random.Random($1)  # SEED NOISE
for t in range(2700): print(round(max(10000 - t * 100 / 3, 4000) * r.gauss(1, $2)))"; }
slope 0 0.01 | tmp/main
slope 26 0.03 | tmp/main
```

**The right answer** is just the heading, as `slope 0 0` gives. Rule 5 of NOTES.md says that noise or a slow decline isn't taken for a finding. NOTES.md also says that a change of over about a minute "isn't listed, however many people it loses". The project's own noisy audience has 3% noise.

**The program** exits with 0, and prints these. The second has a button where nobody left and came back:

```text
kind       start  end  plays  share  time
departure     17    -    616     6%  0:17
departure     51    -    717     8%  0:51

kind       start  end  plays  share  time
skip           7   25    306     3%  0:07-0:25
departure     41    -   1939    20%  0:41
```

- Of seeds 0 to 99, 69 give false rows at 1% noise. At 3%, 61 do, and one has a skip. A slope to 2,000 gives them on all 100 at 3%, six with a skip.
- A curved drop-off, `5000 + 5000 * exp(-t / 100)`, gives them on 64 of 100 at 1%. A straight slope later in the episode gave them on up to 10 of 100.
- It needs no noise. This falls by 9 every two seconds for three minutes, and gives a departure of 50% at second 162. Yet no step there moves even 5%:
  `awk 'BEGIN { for (t = 0; t < 2700; t++) print t < 180 ? 1000 - 9 * int(t / 2) : 190 }' | tmp/main`

### For the owner to decide
README.md or NOTES.md allows each of these, but they could hurt a user. None comes with a warning.
1. **One last fall can turn a whole run of skips into replays.** 2000×1000, three times (60×600, 40×1000), 400×600 gives a departure and three replays, and no button. So does skipping the credits to a last scene: 2400×1000, 90×400, 45×1000, 60×400 gives a departure and a replay. It cost real skips in 9 of 3,000 simulated episodes.
2. **Large skips vanish where many gradual edges are close together,** even with no noise. 1000×1000, six times (20×(1000→500), 20×500, 20×(500→1000), 20×1000), 1200×1000 gives no rows. Five times gives five skips. The rule of 8 times the median allows it, but NOTES.md only warns of small skips in noisy totals.
3. **A skip that follows straight on from a replay is lost.** 100×1000, 20×1500, 60×600, 600×1000 gives only the replay, with `--stages` too.
4. **A lead can jump over the whole of a replayed moment.** 100×1000, 5×1500, 5×1000, 60×600, 600×1000 with `--lead 10` gives a replay from 100 to 105, and a skip from 100 to 170. NOTES.md only says that it may cover a replay's end.
5. **Some skips get less of a lead than the ticket says,** which is NOTES.md's open question. 30×1000, 45×700, 60×400, 600×1000 with `--stages --lead 5` moves the first button, and leaves the second at 75. A clean dip of 10 seconds moves by 9 with `--lead 10`.
6. **With `--stages`, people who join late make a button.** 100×1000, 600×1060 gives a skip from 0 to 100.
7. **A skip can be listed as a departure** if it's over five minutes (100×1000, 400×600, 600×1000), or is the first stage of a trough in the last five (2400×1000, 45×700, 60×400, 200×1000 with `--stages`).
8. **Input that's cut inside its last number is read as whole.** 600×1000 less its last three bytes gives a departure of 99% at second 599.

The two limits of troughs, which the owner has settled, behave as README.md says.

### What else I tried, and found no bug in
- The 24 given cases, and the limits of size, similarity, length and lead.
- 3,300 random curves of up to 200,000 seconds, with totals up to the largest. Files on one to four cores and pipes agreed, with padding, CR LF and a byte-order mark too. `--lead` kept every row and landing, and the order at a tie.
- 20,000 clean staircases with `--stages`, against a separate model of README.md's rules for troughs. All agreed, and those with no trough got the same answer as without it.
- 30,000 curves of clean dips and bumps, 3,000 simulated episodes, and flat curves with noise.
- Bad options and damaged lines. A link, a slow pipe, a partly read standard input, a full disk, and its own output as input.
- A long file that's cut, added to or overwritten while it's read is refused. One that's replaced by a rename is read as it was.
- Nine kinds of curve at 8 and 32 million seconds. The time grew about in line with the size, and the longest was 4 s.
