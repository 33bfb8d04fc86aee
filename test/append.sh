#!/bin/sh
# Tests --append in the built program, on real links, pipes and descriptors.
set -eu

cat > sensors.json <<'END'
{"time_column": "t", "main": {"column": "a", "min": 0, "max": 9},
 "backups": [{"column": "b", "min": 0, "max": 99, "scale": 0.5}]}
END
printf 't,a,b\n1,5.0,8\n2,,10\n3,10,100\n' > in
"$PROGRAM" sensors.json in -q -o night --gaps night_gaps --fills night_fills

append() { timeout 60 "$PROGRAM" sensors.json in -q --append "$@"; }

expect_exit() {
  expected_code=$1
  shift
  code=0
  "$@" 2> err || code=$?
  test "$code" = "$expected_code" || { echo "$*: exit code $code: $(cat err)"; exit 1; }
}

# Prints a file with its rows there this many times.
repeated() {
  head -n 1 "$1"
  for _ in $(seq "$2"); do tail -n +2 "$1"; done
}

# A link is followed and stays, even if its file is still to be made. The file keeps its mode.
ln -s year link
append -o link
test "$(stat -c %a year)" = "$(stat -c %a night)"
chmod 640 year
append -o link
append -o year
append -o link > printed
test -L link
test "$(stat -c %a year)" = 640
test ! -s printed
repeated night 4 | cmp - year

# It's still a link to a file if standard output goes there too.
append -o link >> year
repeated night 5 | cmp - year

# By any name, and whatever is redirected to it, a file is checked, and gets just the run's rows.
mkdir below
odd=$(printf 'not\377utf8')
ln -s file to_file
ln -s "$PWD/file" absolute
ln -s ../to_file below/up
ln -s below to_folder
ln -s to_folder/up "$odd"
ln -s "$odd" four_links
for output in 'night -o' 'night_gaps -o /dev/null --gaps' 'night_fills -o /dev/null --fills'; do
  alone=${output%% *}
  for name in file to_file absolute to_folder/up "$odd" four_links; do
    for redirection in '' '>> file' '2>> file' '1<> file' '2<> file' '>> file 2>&1' '3>> file' '< file'; do
      add() { eval "append ${output#* } \"\$name\" $redirection"; }
      cp "$alone" file
      add
      repeated "$alone" 2 | cmp - file || { echo "$output $name $redirection"; exit 1; }

      echo other > file
      expect_exit 2 add
      test "$(grep -av '^fill-gaps: ' file)" = other
    done
  done
done

# A stream gets its header by any of its names, whatever its file already has.
ln -s /dev/stdout link_to_stream
ln -s ../link_to_stream below/stream
ln -s /dev/fd descriptors
for stream in /dev/stdout /dev/stderr /dev/fd/1 /proc/self/fd/1 link_to_stream below/stream \
  descriptors/2; do
  append -o $stream 2>&1 | cmp night -
  for had in night night_gaps in; do
    cp $had log
    append -o $stream >> log 2>&1
    append -o /dev/null --gaps $stream >> log 2>&1
    cat $had night night_gaps | cmp - log
  done
done

append -o /dev/null --gaps /dev/fd/3 --fills /dev/fd/3 3> lists
cat night_gaps night_fills | cmp - lists

# As without --append, another descriptor's file has to be empty.
cp night log
expect_exit 3 append -o /dev/fd/3 3>> log
cmp night log

mkfifo pipe
append -o pipe &
timeout 60 cat pipe | cmp night -
wait $!

# A folder has no header.
mkdir folder
expect_exit 2 append -o new --fills folder
grep -q folder err
test ! -e new

# Two names for one new file are refused before it's made, and so is a folder that's missing.
ln -s new link_to_new
ln -s ../link_to_new folder/link
ln -s nodir/new link_to_nowhere
for name in ./new "$PWD/new" folder/link nodir/new link_to_nowhere /dev/nodir/new; do
  expect_exit 2 append -o new --gaps "$name"
  grep -qF "$name" err
  test ! -e new
done

# A failure while writing isn't a refusal, since the series has its rows by then.
expect_exit 3 append -o saved --gaps /dev/full
cmp night saved

# Runs that start together each add their rows, though none of the files is there yet.
runs=
for _ in $(seq 20); do
  append -o all --gaps all_gaps --fills all_fills &
  runs="$runs $!"
done

for run in $runs; do wait "$run"; done
repeated night 20 | cmp - all
repeated night_gaps 20 | cmp - all_gaps
repeated night_fills 20 | cmp - all_fills
