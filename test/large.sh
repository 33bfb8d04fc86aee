#!/bin/sh
# Runs two million moments through the built program, on real vector instructions and on one core
# and several. The expected output is worked out as the readings are made. The same readings are then
# given rows to skip and mistakes, and are changed during a run.
. "$(dirname "$0")/helpers.sh"
write_three_sensors

# b reads 1.5 too high and c reads 2 too low. Now and then all three are out for long enough to span
# several of the program's blocks, or a time has a comma, which the fast parser leaves alone.
awk 'function broken(code, wild,    r) {
  r = rand()
  return r < 0.25 ? "" : r < 0.5 ? "ERR" : r < 0.75 ? code : wild
}
function end_gap() {
  if (missing) print first "," last "," missing > "expected_gaps"
  missing = 0
}
BEGIN {
  srand(1)
  print "c,t,b,a" > "in"
  print "time,value,source" > "expected"
  print "first_time,last_time,moments" > "expected_gaps"
  for (i = 0; i < 2000000; i++) {
    time = i % 100000 == 7 ? "\"" i ", late\"" : i
    truth = (int(rand() * 600) - 300) / 10
    is_up = i % 500000 < 450000
    has_a = is_up && rand() < 0.7; has_b = is_up && rand() < 0.6; has_c = is_up && rand() < 0.5
    a = has_a ? sprintf("%.3f", truth) : broken("33.0", "50.001")
    b = has_b ? sprintf("%.1f", (truth + 1.5) * 2 + 32) : broken("0.25", "-9999")
    c = has_c ? sprintf("%.0f", (truth - 2) * 10 + 2730) : broken("0", "65535")
    print c "," time "," b "," a > "in"

    if (has_a || has_b || has_c) {
      end_gap()
      print time "," (has_a ? a ",a" : sprintf("%.1f,%s", truth, has_b ? "b" : "c")) > "expected"
    } else {
      if (!missing++) first = time
      last = time
      print time ",,gap" > "expected"
    }
  }
  end_gap()
}'

for cores in 1 4; do
  STET_CORES=$cores "$PROGRAM" sensors.json in --decimals 1 -o merged --gaps gaps 2> summary
  cmp expected merged
  cmp expected_gaps gaps
  grep -q '^b: .* offset -1.5,' summary
  grep -q '^c: .* offset 2,' summary
done

# A pipe is held in memory, and standard output is written in batches.
cat in | "$PROGRAM" sensors.json /dev/stdin --decimals 1 --gaps gaps -q | cmp expected -
cmp expected_gaps gaps

# Later headers and empty rows change nothing, even where they fill several pieces inside a gap.
awk '{ print }
  NR % 1009 == 0 { print ",,," }
  NR % 30011 == 0 { print "\357\273\277c, t ,\"b\",a\r" }
  NR % 70001 == 0 { print "\357\273\277\"c\",\"t\",\"b\",\"a\"" }
  NR == 470000 { for (i = 0; i < 100000; i++) print " ,\"\",," }' in > joined
"$PROGRAM" sensors.json joined --decimals 1 -o merged --gaps gaps 2> joined_summary
cmp expected merged
cmp expected_gaps gaps
cmp summary joined_summary
cat joined | "$PROGRAM" sensors.json /dev/stdin --decimals 1 -q | cmp expected -

# Checks that the file named wrong is refused, even from a pipe, and that nothing is printed.
expect_refused() {
  for name in wrong /dev/stdin; do
    cat wrong | expect_exit 1 "$PROGRAM" sensors.json $name
    test ! -s out
    expect_text err "$1"
  done
}

# Of the mistakes far down a file or a pipe, the earliest is named.
expect_first_named() {
  awk -v first="$1" -v second="$2" '
    NR == 1500000 { print first } NR == 1520000 { print second } { print }' joined > wrong
  expect_refused "line 1500000: $3"
}

expect_first_named '"2,750",late,39,2' 'c,t,a,b' 'column c has "2,750"'
expect_first_named '2750,late,39,−2' '1,2' 'column a has "−2"'
expect_first_named 'c,t,a,b' '2750,late,39,−2' 'the headers differ'

# Two stray quotes are refused however many pieces lie between them.
awk 'BEGIN { FS = OFS = "," } NR == 1500100 || NR == 1590000 { $3 = "\"" } { print }' in > wrong
expect_refused 'line 1500100: a quote may be stray'

# Runs the program with these options, and then the command once output has begun, while the full
# pipe holds the program up.
midway() {
  options=$1
  shift
  { "$PROGRAM" sensors.json in --decimals 1 -q $options 2> err && echo 0 > code || echo $? > code; } |
    { dd bs=1 count=1 2> /dev/null; "$@"; cat; } > merged
}

# A row that's added during a run is left out, and one that's edited stops it.
add_row() { echo '2750,late,39,2' >> in; }
midway '' add_row
test "$(cat code)" = 0
cmp expected merged

edit_row() { printf "$1" | dd of=in bs=1 seek=30000000 conv=notrunc 2> /dev/null; }
midway '' edit_row x
test "$(cat code)" = 2
grep -q '^fill-gaps: "in": .*changed' err

# With --append, 2 would say that nothing was written, and part of the series has been printed.
midway '--append -o /dev/stdout' edit_row y
test "$(cat code)" = 3
grep -q '^fill-gaps: the merged series wasn.t written: "in": .*changed' err
