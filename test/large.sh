#!/bin/sh
# Runs two million moments through the built program, on real vector instructions and on one core
# and several. The expected output is worked out as the readings are made.
set -eu

cat > sensors.json <<'END'
{"time_column": "t",
 "main": {"column": "a", "min": -50, "max": 50, "failure_codes": [33]},
 "backups": [
   {"column": "b", "min": -100, "max": 200, "failure_codes": [0.25], "zero": 32, "scale": 0.5},
   {"column": "c", "min": 2000, "max": 3500, "zero": 2730, "scale": 0.1}]}
END

# b reads 1.5 too high and c reads 2 too low. Now and then all three are out for long enough to span
# several of the program's blocks, or a time has a comma, which the fast parser leaves alone.
awk 'function broken(code, wild,    r) {
  r = rand()
  return r < 0.25 ? "" : r < 0.5 ? "ERR" : r < 0.75 ? code : wild
}
function end_gap() {
  if (missing) print first "," last "," missing > "expected_gaps"
  missing = 0
}
BEGIN {
  srand(1)
  print "c,t,b,a" > "in"
  print "time,value,source" > "expected"
  print "first_time,last_time,moments" > "expected_gaps"
  for (i = 0; i < 2000000; i++) {
    time = i % 100000 == 7 ? "\"" i ", late\"" : i
    truth = (int(rand() * 600) - 300) / 10
    is_up = i % 500000 < 450000
    has_a = is_up && rand() < 0.7; has_b = is_up && rand() < 0.6; has_c = is_up && rand() < 0.5
    a = has_a ? sprintf("%.3f", truth) : broken("33.0", "50.001")
    b = has_b ? sprintf("%.1f", (truth + 1.5) * 2 + 32) : broken("0.25", "-9999")
    c = has_c ? sprintf("%.0f", (truth - 2) * 10 + 2730) : broken("0", "65535")
    print c "," time "," b "," a > "in"

    if (has_a || has_b || has_c) {
      end_gap()
      print time "," (has_a ? a ",a" : sprintf("%.1f,%s", truth, has_b ? "b" : "c")) > "expected"
    } else {
      if (!missing++) first = time
      last = time
      print time ",,gap" > "expected"
    }
  }
  end_gap()
}'

for cores in 1 4; do
  STET_CORES=$cores "$PROGRAM" sensors.json in --decimals 1 -o merged --gaps gaps 2> summary
  cmp expected merged
  cmp expected_gaps gaps
  grep -q '^b: .* offset -1.5,' summary
  grep -q '^c: .* offset 2,' summary
done

# A pipe is held in memory, and standard output is written in batches.
cat in | "$PROGRAM" sensors.json /dev/stdin --decimals 1 --gaps gaps -q | cmp expected -
cmp expected_gaps gaps

# Later headers and empty rows change nothing, even where they fill several pieces inside a gap.
awk '{ print }
  NR % 1009 == 0 { print ",,," }
  NR % 30011 == 0 { print "\357\273\277c, t ,\"b\",a\r" }
  NR % 70001 == 0 { print "\357\273\277\"c\",\"t\",\"b\",\"a\"" }
  NR == 470000 { for (i = 0; i < 100000; i++) print " ,\"\",," }' in > joined
"$PROGRAM" sensors.json joined --decimals 1 -o merged --gaps gaps 2> joined_summary
cmp expected merged
cmp expected_gaps gaps
cmp summary joined_summary
cat joined | "$PROGRAM" sensors.json /dev/stdin --decimals 1 -q | cmp expected -

# Of the mistakes far down a file or a pipe, the earliest is named, and nothing is printed.
expect_refused() {
  awk -v first="$1" -v second="$2" '
    NR == 1500000 { print first } NR == 1520000 { print second } { print }' joined > wrong
  for name in wrong /dev/stdin; do
    code=0
    cat wrong | "$PROGRAM" sensors.json $name > printed 2> err || code=$?
    test "$code" = 1
    test ! -s printed
    grep -qF "line 1500000: $3" err
  done
}

expect_refused '"2,750",late,39,2' 'c,t,a,b' 'column c has "2,750"'
expect_refused '2750,late,39,−2' '1,2' 'column a has "−2"'
expect_refused 'c,t,a,b' '2750,late,39,−2' 'the headers differ'

# Two stray quotes are refused however many pieces lie between them.
awk 'BEGIN { FS = OFS = "," } NR == 1500100 || NR == 1590000 { $3 = "\"" } { print }' in > wrong
for name in wrong /dev/stdin; do
  code=0
  cat wrong | "$PROGRAM" sensors.json $name > printed 2> err || code=$?
  test "$code" = 1
  test ! -s printed
  grep -qF 'line 1500100: a quote may be stray' err
done

# Runs a command once output has begun, while the full pipe holds the program up.
options=
midway() {
  { "$PROGRAM" sensors.json in --decimals 1 -q $options 2> err && echo 0 > code || echo $? > code; } |
    { dd bs=1 count=1 2> /dev/null; "$@"; cat; } > merged
}

add_row() { echo '2750,late,39,2' >> in; }
midway add_row
test "$(cat code)" = 0
cmp expected merged

edit_row() { printf "$1" | dd of=in bs=1 seek=30000000 conv=notrunc 2> /dev/null; }
midway edit_row x
test "$(cat code)" = 2
grep -q '^fill-gaps: "in": .*changed' err

# With --append, 2 would say that nothing was written, and part of the series has been printed.
options='--append -o /dev/stdout'
midway edit_row y
test "$(cat code)" = 3
grep -q '^fill-gaps: the merged series wasn.t written: "in": .*changed' err

# Sends a signal once a save has begun. The program is paused first, to be sure that it's still
# saving. If it had finished, this tries again. The file has the one line $old, or is missing if
# that's empty.
old=old
stop_while_saving() {
  signal=$1
  shift
  for _ in $(seq 20); do
    rm -rf saved
    mkdir saved
    if [ -n "$old" ]; then echo "$old" > saved/file; fi
    ln -sf saved/file link
    "$@" 2> err > /dev/null &
    while ! is_saving && kill -0 $! 2> /dev/null && is_unsaved; do :; done

    kill -STOP $! 2> /dev/null || true
    was_saving=false
    if is_saving; then was_saving=true; kill "-$signal" $!; fi
    kill -CONT $! 2> /dev/null || true
    code=0
    wait $! || code=$?
    if $was_saving; then return; fi
  done

  echo "no save was caught under way: $*"
  exit 1
}

is_unsaved() {
  [ ! -s saved/file ] || { read -r line && [ "$line" = "$old" ] && ! read -r line; } < saved/file
}

is_saving() {
  set -- saved/.[!.]*
  [ -e "$1" ]
}

# Every other moment is a gap, and many are filled, so each file takes a while to save.
awk 'BEGIN {
  print "t,a,b,c"
  for (i = 0; i < 4000000; i++) print i "," (i % 4 == 1 ? 1 : "") "," (i % 2 ? 34 : "") ","
}' > in
"$PROGRAM" sensors.json in -q -o whole-o --gaps whole--gaps --fills whole--fills

# A stopped run ends by its signal, and leaves nothing but the old file or the whole new one.
for signal in INT TERM HUP; do
  for option in -o --gaps --fills; do
    for name in saved/file link; do
      stop_while_saving $signal env --default-signal "$PROGRAM" sensors.json in -q $option $name
      test "$(ls -A saved)" = file || { echo "$signal $option $name left:" $(ls -A saved); exit 1; }
      echo old | cmp -s - saved/file || cmp "whole$option" saved/file
      test "$(kill -l "$code")" = $signal
    done
  done
done

stop_while_saving HUP nohup "$PROGRAM" sensors.json in -q -o saved/file
test "$code" = 0
cmp whole-o saved/file

# So does one with --append, whether its file is new or has a header.
for option in -o --gaps --fills; do
  out=$([ $option = -o ] || echo -o /dev/null)
  for old in "" "$(head -n 1 "whole$option")"; do
    stop_while_saving TERM "$PROGRAM" sensors.json in -q --append $out $option saved/file
    test "$(kill -l "$code")" = TERM
    if [ -z "$old$(ls -A saved)" ]; then continue; fi
    test "$(ls -A saved)" = file
    echo "$old" | cmp -s - saved/file || cmp "whole$option" saved/file
  done
done

# A large file is kept whole, and a run's rows follow it, on one core and several.
for cores in 1 4; do
  for option in -o --gaps --fills; do cp "whole$option" "twice$option"; done
  STET_CORES=$cores "$PROGRAM" sensors.json in -q --append \
    -o twice-o --gaps twice--gaps --fills twice--fills
  for option in -o --gaps --fills; do
    tail -n +2 "whole$option" | cat "whole$option" - | cmp - "twice$option"
  done
done

# A signal still ends a run at once if it's stuck on a pipe that nobody reads.
mkfifo stuck
code=0
timeout --preserve-status -k 4 2 "$PROGRAM" sensors.json in -q -o stuck || code=$?
test "$(kill -l "$code")" = TERM
