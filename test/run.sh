#!/bin/sh
# Tests the output and exit codes of the built program, $PROGRAM. It runs in an empty folder.
set -eu

# Runs a command, saves what it prints in the files out and err, and checks its exit code.
expect_exit() {
  expected_code=$1
  shift
  code=0
  "$@" > out 2> err || code=$?
  if [ "$code" != "$expected_code" ]; then
    echo "$*: expected exit code $expected_code, but got $code: $(cat err)"
    exit 1
  fi
}

expect_text() {
  grep -qF -- "$2" "$1" || { echo "expected '$2' in $1, but got: $(cat "$1")"; exit 1; }
}

cat > sensors.json <<'END'
{"time_column": "t", "main": {"column": "a", "min": 0, "max": 9},
 "backups": [{"column": "b", "min": 0, "max": 99, "scale": 0.5}]}
END
printf 't,a,b\n1,5.0,8\n2,,10\n3,10,100\n' > in
printf 'time,value,source\n1,5.0,a\n2,6,b\n3,,gap\n' > expected
expect_exit 0 "$PROGRAM" sensors.json in
diff expected out

cat in | "$PROGRAM" sensors.json /dev/stdin -o merged
diff expected merged

# A pipe's last row needs no line break, and its gaps can follow the series.
cat > wide.json <<'END'
{"time_column": "t", "main": {"column": "a", "min": -50, "max": 50},
 "backups": [{"column": "b", "min": -50, "max": 50}]}
END
printf 't,a,b\n"May 1, 6:00", 5 ,\n"May 1, 7:00",,ERR\n"late",,' |
  expect_exit 0 "$PROGRAM" wide.json /dev/stdin --gaps /dev/stdout
expect_text err 'b: 0 values supplied; never valid'
diff - out <<'END'
time,value,source
"May 1, 6:00",5,a
"May 1, 7:00",,gap
late,,gap
first_time,last_time,moments
"May 1, 7:00",late,2
END

ln -s in link
expect_exit 2 "$PROGRAM" sensors.json in -o link
expect_text err 'would overwrite in'

expect_exit 2 "$PROGRAM" sensors.json missing
expect_text err 'no such file or folder'

expect_exit 0 "$PROGRAM" --help
expect_text out usage

# The shell can point standard output at any of the run's other files, by any of their names.
expect_refused() {
  cp "$1" before
  expect_exit 2 sh -c "\"\$PROGRAM\" $2"
  expect_text err "$3"
  cmp before "$1"
}

expect_refused in 'sensors.json in >> in' 'standard output is in'
expect_refused in 'sensors.json in 1<> link' 'standard output is in'
expect_refused in 'sensors.json /dev/stdin < in >> in' 'standard output is /dev/stdin'
expect_refused sensors.json 'sensors.json in >> sensors.json' 'standard output is sensors.json'

: > both
ln -s both link_to_both
expect_refused both 'sensors.json in --gaps both > both' 'standard output is both'
expect_refused both 'sensors.json in --gaps link_to_both > both' 'standard output is link_to_both'

# Nothing is lost if the gaps are printed after the series, or the series isn't printed.
printf 'first_time,last_time,moments\n3,3,1\n' > expected_gaps
for stream in /dev/stdout /dev/stderr /dev/fd/1; do
  "$PROGRAM" sensors.json in -q --gaps $stream > both 2>&1
  cat expected expected_gaps | diff - both
done

"$PROGRAM" sensors.json in -q --gaps /dev/null > /dev/null
"$PROGRAM" sensors.json in -q -o merged --gaps both > both
diff expected_gaps both

# The record of fills has the same rules.
: > both
expect_refused in 'sensors.json in --fills link' 'would overwrite in'
expect_refused both 'sensors.json in --fills link_to_both > both' 'standard output is link_to_both'
expect_refused both 'sensors.json in --gaps both --fills link_to_both' 'would overwrite both'
expect_refused both 'sensors.json in -o merged --gaps both --fills /dev/stdout >> both' 'would overwrite'
expect_refused both 'sensors.json in -o merged --gaps /dev/stdout --fills both >> both' 'would overwrite'

# Both lists can go to one stream, by any of its names, and the gaps come first.
cp expected_gaps expected_lists
printf 'first_time,last_time,moments,source,first_offset,last_offset,before,after\n2,2,1,b,1,1,,\n' \
  >> expected_lists
cat expected expected_lists > expected_all
for gaps in /dev/stdout /dev/stderr /dev/fd/1; do
  for fills in /dev/stdout /dev/stderr /dev/fd/1; do
    "$PROGRAM" sensors.json in -q --gaps $gaps --fills $fills > both 2>&1
    diff expected_all both
    "$PROGRAM" sensors.json in -q --gaps $gaps --fills $fills 2>&1 | diff expected_all -
  done
done

"$PROGRAM" sensors.json in -q -o merged --gaps /dev/fd/3 --fills /dev/fd/3 3> both
diff expected_lists both
"$PROGRAM" sensors.json in -q -o merged --gaps /dev/null --fills /dev/null

mkfifo pipe
timeout 20 "$PROGRAM" sensors.json in -q -o merged --gaps pipe --fills ./pipe &
timeout 20 cat pipe > both
wait $!
diff expected_lists both

# A list follows the series, even if the shell has opened their file twice.
"$PROGRAM" sensors.json in -q --gaps /dev/stderr > both 2> both
cat expected expected_gaps | diff - both

# Any outputs may go to /dev/null, by any name that leads there.
ln -s /dev/null none
for null in /dev/null none /dev/stdout /dev/fd/3; do
  for mode in '' --append; do
    "$PROGRAM" sensors.json in -q $mode -o /dev/null --gaps $null --fills $null > /dev/null 3>&1
    rm -f kept
    "$PROGRAM" sensors.json in -q $mode -o $null --gaps kept --fills $null > /dev/null 3>&1
    diff expected_gaps kept
  done
done
