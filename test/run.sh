#!/bin/sh
# Tests the output and exit codes of the built program, $PROGRAM. It runs in an empty folder.
set -eu

# Runs a command, saves what it prints in the files out and err, and checks its exit code.
expect_exit() {
  expected_code=$1
  shift
  code=0
  "$@" > out 2> err || code=$?
  if [ "$code" != "$expected_code" ]; then
    echo "$*: expected exit code $expected_code, but got $code: $(cat err)"
    exit 1
  fi
}

expect_text() {
  grep -qF -- "$2" "$1" || { echo "expected '$2' in $1, but got: $(cat "$1")"; exit 1; }
}

cat > sensors.json <<'END'
{"time_column": "t", "main": {"column": "a", "min": 0, "max": 9},
 "backups": [{"column": "b", "min": 0, "max": 99, "scale": 0.5}]}
END
printf 't,a,b\n1,5.0,8\n2,,10\n3,10,100\n' > in
printf 'time,value,source\n1,5.0,a\n2,6,b\n3,,gap\n' > expected
expect_exit 0 "$PROGRAM" sensors.json in
diff expected out

cat in | "$PROGRAM" sensors.json /dev/stdin -o merged
diff expected merged

ln -s in link
expect_exit 2 "$PROGRAM" sensors.json in -o link
expect_text err 'would overwrite in'

expect_exit 2 "$PROGRAM" sensors.json missing
expect_text err 'no such file or folder'

expect_exit 0 "$PROGRAM" --help
expect_text out usage
