#!/bin/sh
# Times the command on DAYS of generated readings, which are kept in tmp/. A year takes 1.2 GB.
# Run it from the project's top: bench/time.sh [DAYS]
set -eu

days=${1:-365}
stet build -o tmp/fill-gaps
if [ ! -f "tmp/$days.csv" ]; then
  stet build bench/readings.stet -o tmp/readings
  tmp/readings "$days" > tmp/readings.csv
  mv tmp/readings.csv "tmp/$days.csv"
fi

for rounding in "" "--decimals 2"; do
  for _ in 1 2 3; do
    rm -f tmp/merged.csv tmp/gaps.csv
    sync
    env time -f "%e s, %M KB $rounding" tmp/fill-gaps bench/sensors.json "tmp/$days.csv" \
      -o tmp/merged.csv --gaps tmp/gaps.csv --quiet $rounding
  done
done
