#!/bin/sh
# Sends signals to the built program while it saves a large file.
. "$(dirname "$0")/helpers.sh"
write_long_outputs

is_saving() {
  set -- saved/.[!.]*
  [ -e "$1" ]
}

# True if saved/file is missing or empty, or has just this line.
is_unsaved() {
  [ ! -s saved/file ] || { read -r line && [ "$line" = "$1" ] && ! read -r line; } < saved/file
}

# stop_while_saving SIGNAL LINE COMMAND...
#
# Starts saved/file with that one line, or missing if it's empty. Then it runs the command, sends the
# signal once the save has begun, and sets $code to the exit code. The program is paused first, to be
# sure that it's still saving. If it had finished, this tries again.
stop_while_saving() {
  sent=$1 first_line=$2
  shift 2
  for _ in $(seq 20); do
    rm -rf saved
    mkdir saved
    if [ -n "$first_line" ]; then echo "$first_line" > saved/file; fi
    ln -sf saved/file link
    "$@" 2> err > /dev/null &
    while ! is_saving && kill -0 $! 2> /dev/null && is_unsaved "$first_line"; do :; done

    kill -STOP $! 2> /dev/null || true
    was_saving=false
    if is_saving; then was_saving=true; kill "-$sent" $!; fi
    kill -CONT $! 2> /dev/null || true
    code=0
    wait $! || code=$?
    if $was_saving; then return; fi
  done

  echo "no save was caught under way: $*"
  exit 1
}

# A stopped run ends by its signal, and leaves nothing but the old file or the whole new one.
for signal in INT TERM HUP; do
  for option in -o --gaps --fills; do
    for name in saved/file link; do
      stop_while_saving $signal old env --default-signal "$PROGRAM" sensors.json in -q $option $name
      test "$(ls -A saved)" = file || { echo "$signal $option $name left:" $(ls -A saved); exit 1; }
      echo old | cmp -s - saved/file || cmp "whole$option" saved/file
      test "$(kill -l "$code")" = $signal
    done
  done
done

stop_while_saving HUP old nohup "$PROGRAM" sensors.json in -q -o saved/file
test "$code" = 0
cmp whole-o saved/file

# A run with --append stops in the same way, whether its file is new or has a header.
for option in -o --gaps --fills; do
  out=$([ $option = -o ] || echo -o /dev/null)
  for had in "" "$(head -n 1 "whole$option")"; do
    stop_while_saving TERM "$had" "$PROGRAM" sensors.json in -q --append $out $option saved/file
    test "$(kill -l "$code")" = TERM
    if [ -z "$had$(ls -A saved)" ]; then continue; fi
    test "$(ls -A saved)" = file
    echo "$had" | cmp -s - saved/file || cmp "whole$option" saved/file
  done
done

# A signal still ends a run at once if it's stuck on a pipe that nobody reads.
mkfifo stuck
code=0
timeout --preserve-status -k 4 2 "$PROGRAM" sensors.json in -q -o stuck || code=$?
test "$(kill -l "$code")" = TERM
