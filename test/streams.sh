#!/bin/sh
# Tests the built program under the shell's redirections. Whatever goes to one file, nothing may
# overwrite an input, another output, or the rows that --append should keep.
. "$(dirname "$0")/helpers.sh"
write_three_moments

# The shell can point standard output at any of the run's other files, by any of their names.
expect_refused() {
  cp "$1" before
  expect_exit 2 sh -c "\"\$PROGRAM\" $2"
  expect_text err "$3"
  cmp before "$1"
}

ln -s in link
expect_refused in 'sensors.json in >> in' 'standard output is in'
expect_refused in 'sensors.json in 1<> link' 'standard output is in'
expect_refused in 'sensors.json /dev/stdin < in >> in' 'standard output is /dev/stdin'
expect_refused sensors.json 'sensors.json in >> sensors.json' 'standard output is sensors.json'

: > both
ln -s both link_to_both
expect_refused both 'sensors.json in --gaps both > both' 'standard output is both'
expect_refused both 'sensors.json in --gaps link_to_both > both' 'standard output is link_to_both'

# Nothing is lost if the gaps are printed after the series, or the series isn't printed.
for stream in /dev/stdout /dev/stderr /dev/fd/1; do
  "$PROGRAM" sensors.json in -q --gaps $stream > both 2>&1
  cat expected expected_gaps | diff - both
done

"$PROGRAM" sensors.json in -q --gaps /dev/null > /dev/null
"$PROGRAM" sensors.json in -q -o merged --gaps both > both
diff expected_gaps both

# The record of fills has the same rules.
: > both
expect_refused both 'sensors.json in --fills link_to_both > both' 'standard output is link_to_both'
expect_refused both 'sensors.json in -o merged --gaps both --fills /dev/stdout >> both' 'would overwrite'
expect_refused both 'sensors.json in -o merged --gaps /dev/stdout --fills both >> both' 'would overwrite'

# Both lists can go to one stream, by any of its names, and the gaps come first.
cat expected_gaps expected_fills > expected_lists
cat expected expected_lists > expected_all
for gaps in /dev/stdout /dev/stderr /dev/fd/1; do
  for fills in /dev/stdout /dev/stderr /dev/fd/1; do
    "$PROGRAM" sensors.json in -q --gaps $gaps --fills $fills > both 2>&1
    diff expected_all both
    "$PROGRAM" sensors.json in -q --gaps $gaps --fills $fills 2>&1 | diff expected_all -
  done
done

"$PROGRAM" sensors.json in -q -o merged --gaps /dev/fd/3 --fills /dev/fd/3 3> both
diff expected_lists both

# A list follows the series, even if the shell has opened their file twice.
"$PROGRAM" sensors.json in -q --gaps /dev/stderr > both 2> both
cat expected expected_gaps | diff - both

# Any outputs may go to /dev/null, by any name that leads there.
ln -s /dev/null none
for null in /dev/null none /dev/stdout /dev/fd/3; do
  for mode in '' --append; do
    "$PROGRAM" sensors.json in -q $mode -o /dev/null --gaps $null --fills $null > /dev/null 3>&1
    rm -f kept
    "$PROGRAM" sensors.json in -q $mode -o $null --gaps kept --fills $null > /dev/null 3>&1
    diff expected_gaps kept
  done
done

# Runs the program with these words of the shell's, and prints its exit code.
run() { sh -c "\"\$PROGRAM\" sensors.json $*" && echo 0 || echo $?; }

# Checks that two runs had one exit code, and left the same in two files. The last word names them.
expect_same() {
  test "$1" = "$2" && cmp -s "$3" "$4" && return
  echo "$5: exit code $2, with: $(head -n 2 "$4")"
  exit 1
}

# A pipe can't be overwritten, so it shows what the file should get, and in what order.
expect_as_in_pipe() {
  expected_code=$( { run "in $1 >&4 2>&4 3>&4" 4>&1 >&5 | cat > piped; } 5>&1)
  for redirection in '> f 2>&1 3>&1' '> f 2> f 3> f' '> f 2>> f 3>&2' '>> f 2> f 3>&1' '1<> f 2<> f 3<> f'; do
    rm -f f
    code=$(run "in $1 $redirection")
    expect_same "$expected_code" "$code" piped f "$1 $redirection"
  done
}

streams='/dev/stdout /dev/stderr /dev/fd/1 /dev/fd/2 /dev/fd/3'
for out in '' '-o saved' '--append -o /dev/null'; do
  for gaps in '' $streams; do
    for fills in '' $streams /dev/full; do
      expect_as_in_pipe "$out ${gaps:+--gaps $gaps} ${fills:+--fills $fills}"
    done
  done
done

for out in $streams; do expect_as_in_pipe "-o $out"; done

# The rest is about --append. Whatever goes to a file's stream leaves its rows alone, even a refusal.
printf 'time,value,source\nold,1,a\n' > rows
for words in 'in -o /dev/stdout' 'in -o /dev/stderr' 'in -o /dev/null --gaps /dev/fd/1' \
  'missing -o f' 'in -o f --gaps nodir/gaps' 'in -o f --gaps /dev/stdout'; do
  cp rows f
  expected_code=$(run "$words --append >> f 2>&1")
  mv f added
  for redirection in '1<> f 2>&1' '1<> f 2<> f' '>> f 2<> f'; do
    cp rows f
    code=$(run "$words --append $redirection")
    expect_same "$expected_code" "$code" added f "$words --append $redirection"
  done
done

# A link still leads to a file if standard output goes there too.
cp expected year
ln -s year link_to_year
append -o link_to_year >> year
repeated expected 2 | cmp - year

# By any name, and whatever is redirected to it, a file is checked, and gets just the run's rows.
mkdir below
odd=$(printf 'not\377utf8')
ln -s file to_file
ln -s "$PWD/file" absolute
ln -s ../to_file below/up
ln -s below to_folder
ln -s to_folder/up "$odd"
ln -s "$odd" four_links
for output in 'expected -o' 'expected_gaps -o /dev/null --gaps' 'expected_fills -o /dev/null --fills'; do
  alone=${output%% *}
  for name in file to_file absolute to_folder/up "$odd" four_links; do
    for redirection in '' '>> file' '2>> file' '1<> file' '2<> file' '>> file 2>&1' '3>> file' '< file'; do
      add() { eval "append ${output#* } \"\$name\" $redirection"; }
      cp "$alone" file
      add
      repeated "$alone" 2 | cmp - file || { echo "$output $name $redirection"; exit 1; }

      echo other > file
      expect_exit 2 add
      test "$(grep -av '^fill-gaps: ' file)" = other
    done
  done
done

# A stream gets its header by any of its names, whatever its file already has.
ln -s /dev/stdout link_to_stream
ln -s ../link_to_stream below/stream
ln -s /dev/fd descriptors
for stream in /dev/stdout /dev/stderr /dev/fd/1 /proc/self/fd/1 link_to_stream below/stream \
  descriptors/2; do
  append -o $stream 2>&1 | cmp expected -
  for had in expected expected_gaps in; do
    cp $had log
    append -o $stream >> log 2>&1
    append -o /dev/null --gaps $stream >> log 2>&1
    cat $had expected expected_gaps | cmp - log
  done
done

append -o /dev/null --gaps /dev/fd/3 --fills /dev/fd/3 3> lists
cat expected_gaps expected_fills | cmp - lists

# As without --append, another descriptor's file has to be empty.
cp expected log
expect_exit 3 append -o /dev/fd/3 3>> log
cmp expected log
