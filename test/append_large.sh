#!/bin/sh
# Checks that --append keeps a large file whole, and that a run's rows follow it, on one core and
# several.
. "$(dirname "$0")/helpers.sh"
write_long_outputs

for cores in 1 4; do
  for option in -o --gaps --fills; do cp "whole$option" "twice$option"; done
  STET_CORES=$cores "$PROGRAM" sensors.json in -q --append \
    -o twice-o --gaps twice--gaps --fills twice--fills
  for option in -o --gaps --fills; do repeated "whole$option" 2 | cmp - "twice$option"; done
done
