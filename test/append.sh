#!/bin/sh
# Tests --append in the built program, on real links and pipes, and with many runs at once.
# streams.sh has the tests of redirection.
. "$(dirname "$0")/helpers.sh"
write_three_moments

# A link is followed and stays, even if its file is still to be made. The file keeps its mode.
"$PROGRAM" sensors.json in -q -o without_append
ln -s year link
append -o link
test "$(stat -c %a year)" = "$(stat -c %a without_append)"
chmod 640 year
append -o link
append -o year
append -o link > printed
test -L link
test "$(stat -c %a year)" = 640
test ! -s printed
repeated expected 4 | cmp - year

mkfifo pipe
append -o pipe &
timeout 60 cat pipe | cmp expected -
wait $!

# A folder has no header.
mkdir folder
expect_exit 2 append -o new --fills folder
expect_text err folder
test ! -e new

# Two names for one new file are refused before it's made, and so is a folder that's missing.
ln -s new link_to_new
ln -s ../link_to_new folder/link
ln -s nodir/new link_to_nowhere
for name in ./new "$PWD/new" folder/link nodir/new link_to_nowhere /dev/nodir/new; do
  expect_exit 2 append -o new --gaps "$name"
  expect_text err "$name"
  test ! -e new
done

# A failure while writing isn't a refusal, since the series has its rows by then.
expect_exit 3 append -o saved --gaps /dev/full
cmp expected saved

# Runs that start together each add their rows, though none of the files is there yet.
runs=
for _ in $(seq 20); do
  append -o all --gaps all_gaps --fills all_fills &
  runs="$runs $!"
done

for run in $runs; do wait "$run"; done
repeated expected 20 | cmp - all
repeated expected_gaps 20 | cmp - all_gaps
repeated expected_fills 20 | cmp - all_fills
