# What the scripts here share. Each one runs in an empty folder, with the built program in $PROGRAM.
set -eu

# Runs a command, saves what it prints in the files out and err, and checks its exit code.
expect_exit() {
  expected_code=$1
  shift
  code=0
  "$@" > out 2> err || code=$?
  if [ "$code" != "$expected_code" ]; then
    echo "$*: expected exit code $expected_code, but got $code: $(cat err)"
    exit 1
  fi
}

expect_text() {
  grep -qF -- "$2" "$1" || { echo "expected '$2' in $1, but got: $(cat "$1")"; exit 1; }
}

append() { timeout 60 "$PROGRAM" sensors.json in -q --append "$@"; }

# Prints a CSV file with its rows there this many times.
repeated() {
  head -n 1 "$1"
  for _ in $(seq "$2"); do tail -n +2 "$1"; done
}

# Writes sensors.json, three moments in the file in, and the three outputs that they should give.
write_three_moments() {
  cat > sensors.json <<'END'
{"time_column": "t", "main": {"column": "a", "min": 0, "max": 9},
 "backups": [{"column": "b", "min": 0, "max": 99, "scale": 0.5}]}
END
  printf 't,a,b\n1,5.0,8\n2,,10\n3,10,100\n' > in
  printf 'time,value,source\n1,5.0,a\n2,6,b\n3,,gap\n' > expected
  printf 'first_time,last_time,moments\n3,3,1\n' > expected_gaps
  printf 'first_time,last_time,moments,source,first_offset,last_offset,before,after\n' > expected_fills
  printf '2,2,1,b,1,1,,\n' >> expected_fills
}

# Writes sensors.json for large readings, whose columns are t, a, b and c.
write_three_sensors() {
  cat > sensors.json <<'END'
{"time_column": "t",
 "main": {"column": "a", "min": -50, "max": 50, "failure_codes": [33]},
 "backups": [
   {"column": "b", "min": -100, "max": 200, "failure_codes": [0.25], "zero": 32, "scale": 0.5},
   {"column": "c", "min": 2000, "max": 3500, "zero": 2730, "scale": 0.1}]}
END
}

# Writes four million moments in the file in. Every other one is a gap, and many are filled, so each
# output takes a while to save. Those are left in whole-o, whole--gaps and whole--fills.
write_long_outputs() {
  write_three_sensors
  awk 'BEGIN {
    print "t,a,b,c"
    for (i = 0; i < 4000000; i++) print i "," (i % 4 == 1 ? 1 : "") "," (i % 2 ? 34 : "") ","
  }' > in
  "$PROGRAM" sensors.json in -q -o whole-o --gaps whole--gaps --fills whole--fills
}
