#!/bin/sh
# Sends the built program's outputs and messages to one file, by many names and redirections. None
# may overwrite another.
set -eu

cat > sensors.json <<'END'
{"time_column": "t", "main": {"column": "a", "min": 0, "max": 9},
 "backups": [{"column": "b", "min": 0, "max": 99, "scale": 0.5}]}
END
printf 't,a,b\n1,5.0,8\n2,,10\n3,10,100\n' > in

# Runs the program with these words of the shell's, and prints its exit code.
run() { sh -c "\"\$PROGRAM\" sensors.json $*" && echo 0 || echo $?; }

failures=0
expect_same() {
  test "$1" = "$2" && cmp -s "$3" "$4" && return
  echo "$5: exit code $2, with: $(head -n 2 "$4")"
  failures=$((failures + 1))
}

# A pipe can't be overwritten, so it shows what the file should get, and in what order.
expect_as_in_pipe() {
  expected_code=$( { run "in $1 >&4 2>&4 3>&4" 4>&1 >&5 | cat > piped; } 5>&1)
  for redirection in '> f 2>&1 3>&1' '> f 2> f 3> f' '> f 2>> f 3>&2' '>> f 2> f 3>&1' '1<> f 2<> f 3<> f'; do
    rm -f f
    code=$(run "in $1 $redirection")
    expect_same "$expected_code" "$code" piped f "$1 $redirection"
  done
}

streams='/dev/stdout /dev/stderr /dev/fd/1 /dev/fd/2 /dev/fd/3'
for out in '' '-o saved' '--append -o /dev/null'; do
  for gaps in '' $streams; do
    for fills in '' $streams /dev/full; do
      expect_as_in_pipe "$out ${gaps:+--gaps $gaps} ${fills:+--fills $fills}"
    done
  done
done

for out in $streams; do expect_as_in_pipe "-o $out"; done

# With --append, whatever goes to a file's stream leaves its rows alone, even a refusal.
printf 'time,value,source\nold,1,a\n' > rows
for words in 'in -o /dev/stdout' 'in -o /dev/stderr' 'in -o /dev/null --gaps /dev/fd/1' \
  'missing -o f' 'in -o f --gaps nodir/gaps' 'in -o f --gaps /dev/stdout'; do
  cp rows f
  expected_code=$(run "$words --append >> f 2>&1")
  mv f added
  for redirection in '1<> f 2>&1' '1<> f 2<> f' '>> f 2<> f'; do
    cp rows f
    code=$(run "$words --append $redirection")
    expect_same "$expected_code" "$code" added f "$words --append $redirection"
  done
done

test $failures = 0 || { echo "$failures runs differed"; exit 1; }
