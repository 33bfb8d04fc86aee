#!/bin/sh
# Runs a million moments with long windows through the built program, and checks every value and
# every row of the record. Each backup drifts one way, so a window's median is at its middle.
. "$(dirname "$0")/helpers.sh"

cat > sensors.json <<'END'
{"time_column": "t",
 "main": {"column": "a", "min": -50, "max": 50},
 "backups": [
   {"column": "b", "min": -9999, "max": 9999, "window": 3600},
   {"column": "c", "min": -9999, "max": 9999, "window": 100000}]}
END

# The main sensor is down at both ends and for a long time between, and drops every other reading
# for a while. b has a long outage of its own, and then is seldom valid.
awk 'BEGIN {
  srand(1)
  print "t,a,b,c"
  for (i = 0; i < 1000000; i++) {
    truth = int(rand() * 80) - 40
    has_a = i >= 9000 && i < 990000 && (i < 300000 || i >= 400000) && (i < 200000 ? i % 2 : rand() < 0.9)
    has_b = i < 500000 ? rand() < 0.999 : i < 600000 ? 0 : rand() < (i < 900000 ? 0.005 : 0.5)
    printf "%d,%s,%s,%s\n", i, has_a ? truth : "",
      has_b ? sprintf("%.3f", truth + i / 1000) : "", rand() < 0.9 ? sprintf("%.4f", truth - i / 10000) : ""
  }
}' > in

STET_CORES=4 "$PROGRAM" sensors.json in -o merged --fills fills 2> summary

awk -F, '
function middle(k, first, end) {
  return (difference[k + 2 * int((first + end - 1) / 2)] + difference[k + 2 * int((first + end) / 2)]) / 2
}
function wrong(what) { print what " is wrong at moment " i; failed = 1; exit 1 }
function differs(cell, number) { return number == "" ? cell != "" : cell == "" || cell + 0 != number }
function end_run(    line, f) {
  if (run == "") return
  if ((getline line < "fills") < 1 || split(line, f, ",") != 8) wrong("a row of the record")
  if (f[1] != first || f[2] != i - 1 || f[3] != i - first || f[4] != run) wrong("a run")
  if (differs(f[5], first_offset) || differs(f[6], offset)) wrong("an offset")
  if (differs(f[7], before) || differs(f[8], after)) wrong("a side")
  run = ""
}
BEGIN { window[0] = 3600; window[1] = 100000; getline < "merged"; getline < "fills" }
FNR == 1 { next }

# The first reading lists the shared moments, those of b at even places and those of c at odd ones.
NR == FNR {
  for (k = 0; k < 2; k++) if ($2 != "" && $(3 + k) != "") {
    moment[k + 2 * count[k]] = $1
    difference[k + 2 * count[k]++] = $2 - $(3 + k)
  }
  next
}
{
  i = $1
  source = $2 != "" ? "a" : $3 != "" ? "b" : $4 != "" ? "c" : "gap"
  if (source != run) end_run()
  value = source == "a" ? $2 : ""
  for (k = 0; k < 2; k++) if ($2 != "" && $(3 + k) != "") passed[k]++
  if (source == "b" || source == "c") {
    k = source == "c"; r = passed[k]; n = count[k]; w = window[k]
    before = r > 0 ? middle(k, r > w ? r - w : 0, r) : ""
    after = r < n ? middle(k, r, r + w < n ? r + w : n) : ""
    p = moment[k + 2 * (r - 1)]; q = moment[k + 2 * r]
    offset = r == 0 ? after : r == n ? before : before + (after - before) * ((i - p) / (q - p))
    value = $(3 + k) + offset
    if (run == "") { run = source; first = i; first_offset = offset }
  }

  if ((getline line < "merged") < 1 || split(line, f, ",") != 3) wrong("a row of the series")
  if (f[1] != i || differs(f[2], value) || f[3] != source) wrong("a value")
}
END {
  if (failed) exit 1
  i++
  end_run()
  if ((getline < "fills") > 0 || (getline < "merged") > 0) wrong("the end")
}' in in

# Neither the count of cores nor a pipe changes anything.
STET_CORES=1 "$PROGRAM" sensors.json in -o again --fills fills_again 2> summary_again
cmp merged again
cmp fills fills_again
cmp summary summary_again

cat in | "$PROGRAM" sensors.json /dev/stdin --fills /dev/stdout 2> summary_again | cat > again
cat merged fills | cmp - again
cmp summary summary_again
