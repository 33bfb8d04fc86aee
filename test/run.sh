#!/bin/sh
# Tests the built program's output and exit codes, on real files, links and pipes.
. "$(dirname "$0")/helpers.sh"
write_three_moments

expect_exit 0 "$PROGRAM" sensors.json in
diff expected out

cat in | "$PROGRAM" sensors.json /dev/stdin -o merged
diff expected merged

# A pipe's last row needs no line break, and its gaps can follow the series.
cat > wide.json <<'END'
{"time_column": "t", "main": {"column": "a", "min": -50, "max": 50},
 "backups": [{"column": "b", "min": -50, "max": 50}]}
END
printf 't,a,b\n"May 1, 6:00", 5 ,\n"May 1, 7:00",,ERR\n"late",,' |
  expect_exit 0 "$PROGRAM" wide.json /dev/stdin --gaps /dev/stdout
expect_text err 'b: 0 values supplied; never valid'
diff - out <<'END'
time,value,source
"May 1, 6:00",5,a
"May 1, 7:00",,gap
late,,gap
first_time,last_time,moments
"May 1, 7:00",late,2
END

ln -s in link
cp in before
for option in -o --fills; do
  expect_exit 2 "$PROGRAM" sensors.json in $option link
  expect_text err 'would overwrite in'
  cmp before in
done

: > empty
ln -s empty link_to_empty
expect_exit 2 "$PROGRAM" sensors.json in --gaps empty --fills link_to_empty
expect_text err 'would overwrite empty'
test ! -s empty

expect_exit 2 "$PROGRAM" sensors.json missing
expect_text err 'no such file or folder'

expect_exit 0 "$PROGRAM" --help
expect_text out usage

# Both lists can go to one named pipe, or to /dev/null, and the gaps come first.
mkfifo pipe
timeout 20 "$PROGRAM" sensors.json in -q -o merged --gaps pipe --fills ./pipe &
timeout 20 cat pipe > both
wait $!
cat expected_gaps expected_fills | diff - both
"$PROGRAM" sensors.json in -q -o merged --gaps /dev/null --fills /dev/null
