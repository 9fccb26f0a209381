#!/bin/sh
# Runs the built program, $PROGRAM, on curves far longer than any episode. Unlike the tests in src/,
# this uses the processor's real vector instructions.
set -eu

# 2,000 episodes end to end, each with one skip and one replay. Their length is odd, so the edges
# land in every lane and at every place in a block.
awk 'BEGIN {
  for (t = 0; t < 2000 * 2701; t++) {
    s = t % 2701
    print 1000000 - 400000 * (s >= 30 && s < 90) + 200000 * (s >= 900 && s < 920) + t * 7919 % 1009
  }
}' > episodes
awk 'BEGIN {
  for (t = 0; t < 2000 * 2701; t += 2701) {
    print "skip", t + 30, t + 90
    print "replay", t + 900, t + 920
  }
}' > expected
"$PROGRAM" episodes > out
awk 'NR > 1 { print $1, $2, $3 }' out | cmp - expected

# A file is read on all cores and a pipe on one, and neither can change the answer.
cat episodes | "$PROGRAM" | cmp - out
STET_CORES=7 "$PROGRAM" < episodes | cmp - out

# They have no trough, so --stages changes nothing.
"$PROGRAM" --stages episodes | cmp - out

# A lead moves the start of each skip, and nothing else.
"$PROGRAM" --lead 0 episodes | cmp - out
awk 'NR > 1 { print $1, $2 - 7 * ($1 == "skip"), $3, $4, $5 }' out > expected
"$PROGRAM" --lead 7 episodes > out
awk 'NR > 1 { print $1, $2, $3, $4, $5 }' out | cmp - expected
cat episodes | "$PROGRAM" --lead 7 | cmp - out

# Whichever core meets damage first, it's the earliest line that's reported, and nothing is printed.
sed '3000000s/.*/x/; 3040000s/.*/4294967296/' episodes > damaged
code=0
"$PROGRAM" damaged > out 2> err || code=$?
test "$code" = 1
test ! -s out
test "$(cat err)" = 'scenes: line 3000000: expected a whole number of plays'

# Dips of 300 seconds are skips, and those of 301 are departures, wherever the input is cut.
awk 'BEGIN {
  for (t = 0; t < 1000 * 1403; t++) {
    s = t % 1403
    print (s >= 100 && s < 400 || s >= 800 && s < 1101) ? 600 : 1000
  }
}' > dips
awk 'BEGIN {
  for (t = 0; t < 1000 * 1403; t += 1403) {
    print "skip", t + 100, t + 400
    print "departure", t + 800, "-"
  }
}' > expected
"$PROGRAM" dips > out
awk 'NR > 1 { print $1, $2, $3 }' out | cmp - expected
cat dips | "$PROGRAM" | cmp - out

# Troughs of 300 seconds are found wherever the input is cut, and those of 301 aren't.
awk 'BEGIN {
  for (t = 0; t < 1000 * 1403; t++) {
    s = t % 1403
    if (s < 240 || s >= 700 && s < 941) print 700
    else print (s < 300 || s >= 941 && s < 1001) ? 400 : 1000
  }
}' > troughs
awk 'BEGIN {
  for (t = 0; t < 1000 * 1403; t += 1403) {
    print "skip", t, t + 240, 300
    print "skip", t + 240, t + 300, 600
    print "departure", t + 700, "-", 300
    print "skip", t + 941, t + 1001, 300
  }
}' > expected
"$PROGRAM" --stages troughs > out
awk 'NR > 1 { print $1, $2, $3, $4 }' out | cmp - expected
cat troughs | "$PROGRAM" --stages | cmp - out

# With a lead, each skip goes before the departure that it now covers, wherever the input is cut.
awk 'BEGIN {
  for (t = 0; t < 3000 * 1003; t++) {
    s = t % 1003
    print (s >= 107 && s < 167 ? 350 : s >= 100 && s < 600 ? 850 : 1000)
  }
}' > covered
awk 'BEGIN {
  for (t = 0; t < 3000 * 1003; t += 1003) {
    print "skip", t + 97, t + 167
    print "departure", t + 100, "-"
  }
}' > expected
"$PROGRAM" --lead 10 covered > out
awk 'NR > 1 { print $1, $2, $3 }' out | cmp - expected
cat covered | "$PROGRAM" --lead 10 | cmp - out

# Each episode has three skips in a row, one that people are slow to take, and a decline in steps.
awk 'BEGIN {
  for (t = 0; t < 200 * 2701; t++) {
    s = t % 2701
    if (s >= 400 && s < 1020 && (s - 400) % 210 < 200) print 6000
    else if (s >= 1400 && s < 1418) print (s < 1409 ? 9300 : 8200) - 100 * (s - 1400)
    else if (s >= 1418 && s < 1490) print 5800
    else if (s < 1900) print 10000
    else if (s < 2100) print 10000 - 150 * int((s - 1900) / 5)
    else print 4000
  }
}' > uneven
awk 'BEGIN {
  for (t = 0; t < 200 * 2701; t += 2701) {
    for (s = 400; s < 1020; s += 210) print "skip", t + s, t + s + 200
    print "skip", t + 1409, t + 1490
  }
}' > expected
"$PROGRAM" uneven > out
awk 'NR > 1 { print $1, $2, $3 }' out | cmp - expected
cat uneven | "$PROGRAM" | cmp - out
"$PROGRAM" --stages uneven | cmp - out

# Noise that's counted every five seconds gives no rows, wherever the input is cut.
awk 'BEGIN {
  draw = 1
  for (t = 0; t < 1000000; t++) {
    if (t % 5 == 0) draw = draw * 16807 % 2147483647
    print 9650 + draw % 700
  }
}' > counted
"$PROGRAM" counted > out
test "$(wc -l < out)" -eq 1
cat counted | "$PROGRAM" --stages | cmp - out

# Gentle ramps, which only the wider smoothings can see.
awk 'BEGIN {
  for (t = 0; t < 100 * 1001; t++) {
    s = t % 1001
    down = s < 200 ? 0 : s < 215 ? s - 199 : s < 400 ? 15 : s < 415 ? 414 - s : 0
    print 1000 - 10 * down
  }
}' > ramps
awk 'BEGIN { for (t = 0; t < 100 * 1001; t += 1001) print "skip", t + 207, t + 407 }' > expected
"$PROGRAM" ramps > out
awk 'NR > 1 { print $1, $2, $3 }' out | cmp - expected

# An edge every few seconds is the most work for the pairing, which mustn't take quadratic time.
awk 'BEGIN { for (t = 0; t < 1000000; t++) print (t % 8 == 4 ? 500 : 1000) }' > busy
"$PROGRAM" busy > out
test "$(grep -c '^skip' out)" = 125000
test "$(wc -l < out)" -eq 125001

# Skips of one second have no room for a lead.
"$PROGRAM" --lead 10 busy | cmp - out

# That table is long enough for the cores to take turns printing it.
awk 'NR > 1 && $2 != 8 * (NR - 2) + 4 { exit 1 }' out
{ code=0; "$PROGRAM" busy 2> err || code=$?; echo "$code" > code; } | head -n 1 > /dev/null
test "$(cat code)" = 3

# The smallest possible skip is found after millions of the largest.
{
  yes "$(printf '%s\n' 4294967295 4294967295 4294967295 4294967295 0 4294967295)" | head -n 13800000
  awk 'BEGIN { for (t = 0; t < 6000; t++) print 20 - (t >= 3000 && t < 3060) }'
} | "$PROGRAM" --min-plays 0 | tail -n 1 > out
test "$(awk '{ print $1, $2, $3 }' out)" = 'skip 13803000 13803060'
