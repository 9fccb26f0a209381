#!/bin/sh
# Runs the built program, $PROGRAM, on curves far longer than any episode. Unlike the tests in src/,
# this uses the processor's real vector instructions.
set -eu

# episodes COUNT SECONDS CODE
# Writes the file curve, with that many episodes end to end. The awk CODE prints the total of second
# s of an episode, which is second t of the curve.
episodes() {
  count=$1
  seconds=$2
  awk "BEGIN { for (t = 0; t < $count * $seconds; t++) { s = t % $seconds; $3 } }" > curve
}

# expect_same [OPTION...]
# Expects the table in the file out again. A file is read on all cores and a pipe on one, and
# neither can change the answer.
expect_same() {
  "$PROGRAM" "$@" curve | cmp - out
  cat curve | "$PROGRAM" "$@" | cmp - out
}

# expect_table [OPTION...]
# Saves the curve's table in the file out. Its rows have to be those in the file expected, in as
# many columns as that has.
expect_table() {
  "$PROGRAM" "$@" curve > out
  columns=$(awk '{ print NF; exit }' expected)
  tail -n +2 out | tr -s ' ' | cut -d ' ' -f "1-$columns" | cmp - expected
  expect_same "$@"
}

# expect_in_each [OPTION...] < ROWS
# Expects these rows in every episode, with their seconds counted from its start.
expect_in_each() {
  awk -v count="$count" -v seconds="$seconds" '{ rows[NR] = $0 } END {
    for (t = 0; t < count * seconds; t += seconds) {
      for (i = 1; i <= NR; i++) {
        $0 = rows[i]
        $2 += t
        if ($3 != "-") $3 += t
        print
      }
    }
  }' > expected
  expect_table "$@"
}

# Each episode has one skip and one replay. Their length is odd, so the edges land in every lane and
# at every place in a block.
episodes 2000 2701 '
  print 1000000 - 400000 * (s >= 30 && s < 90) + 200000 * (s >= 900 && s < 920) + t * 7919 % 1009'
expect_in_each <<END
skip 30 90
replay 900 920
END
STET_CORES=7 "$PROGRAM" < curve | cmp - out

# They have no trough, so --stages changes nothing.
expect_same --stages

# A lead moves the start of each skip, and nothing else.
expect_same --lead 0
awk 'NR > 1 { print $1, $2 - 7 * ($1 == "skip"), $3, $4, $5 }' out > expected
expect_table --lead 7

# Whichever core meets damage first, it's the earliest line that's reported, and nothing is printed.
sed '3000000s/.*/x/; 3040000s/.*/4294967296/' curve > damaged
code=0
"$PROGRAM" damaged > out 2> err || code=$?
test "$code" = 1
test ! -s out
test "$(cat err)" = 'scenes: line 3000000: expected a whole number of plays'

# Dips of 300 seconds are skips, and those of 301 are departures, wherever the input is cut.
episodes 1000 1403 'print (s >= 100 && s < 400 || s >= 800 && s < 1101) ? 600 : 1000'
expect_in_each <<END
skip 100 400
departure 800 -
END

# Troughs of 300 seconds are found wherever the input is cut, and those of 301 aren't.
episodes 1000 1403 '
  if (s < 240 || s >= 700 && s < 941) print 700
  else print (s < 300 || s >= 941 && s < 1001) ? 400 : 1000'
expect_in_each --stages <<END
skip 0 240 300
skip 240 300 600
departure 700 - 300
skip 941 1001 300
END

# With a lead, each skip goes before the departure that it now covers, wherever the input is cut.
episodes 3000 1003 'print (s >= 107 && s < 167 ? 350 : s >= 100 && s < 600 ? 850 : 1000)'
expect_in_each --lead 10 <<END
skip 97 167
departure 100 -
END

# Each episode has three skips in a row, one that people are slow to take, and a decline in steps.
episodes 200 2701 '
  if (s >= 400 && s < 1020 && (s - 400) % 210 < 200) print 6000
  else if (s >= 1400 && s < 1418) print (s < 1409 ? 9300 : 8200) - 100 * (s - 1400)
  else if (s >= 1418 && s < 1490) print 5800
  else if (s < 1900) print 10000
  else if (s < 2100) print 10000 - 150 * int((s - 1900) / 5)
  else print 4000'
expect_in_each <<END
skip 400 600
skip 610 810
skip 820 1020
skip 1409 1490
END
expect_same --stages

# Noise that's counted every five seconds gives no rows, wherever the input is cut.
episodes 1 1000000 '
  if (t == 0) draw = 1
  if (t % 5 == 0) draw = draw * 16807 % 2147483647
  print 9650 + draw % 700'
expect_in_each < /dev/null
test "$(wc -l < out)" -eq 1
expect_same --stages

# Gentle ramps, which only the wider smoothings can see.
episodes 100 1001 '
  down = s < 200 ? 0 : s < 215 ? s - 199 : s < 400 ? 15 : s < 415 ? 414 - s : 0
  print 1000 - 10 * down'
expect_in_each <<END
skip 207 407
END

# An edge every few seconds is the most work for the pairing, which mustn't take quadratic time. The
# table is long enough for the cores to take turns printing it.
episodes 125000 8 'print (s == 4 ? 500 : 1000)'
expect_in_each <<END
skip 4 5
END

# Skips of one second have no room for a lead.
expect_same --lead 10

# A reader that stops partway through that table makes the command exit with 3.
{ code=0; "$PROGRAM" curve 2> err || code=$?; echo "$code" > code; } | head -n 1 > /dev/null
test "$(cat code)" = 3

# The smallest possible skip is found after millions of the largest.
{
  yes "$(printf '%s\n' 4294967295 4294967295 4294967295 4294967295 0 4294967295)" | head -n 13800000
  awk 'BEGIN { for (t = 0; t < 6000; t++) print 20 - (t >= 3000 && t < 3060) }'
} | "$PROGRAM" --min-plays 0 | tail -n 1 > out
test "$(awk '{ print $1, $2, $3 }' out)" = 'skip 13803000 13803060'
