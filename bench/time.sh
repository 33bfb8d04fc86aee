#!/bin/sh
# Times the command on DAYS of generated readings, which are kept in tmp/. A year takes 1.2 GB.
# Run it from the project's top: bench/time.sh [DAYS [LOAD [WINDOW]]]
# LOAD is usual, every_other or month. A WINDOW is given to both backups.
set -eu

days=${1:-365} load=${2:-usual} window=${3:-null}
stet build -o tmp/fill-gaps
if [ ! -f "tmp/$days-$load.csv" ]; then
  stet build bench/readings.stet -o tmp/readings
  tmp/readings "$days" "$load" > tmp/readings.csv
  mv tmp/readings.csv "tmp/$days-$load.csv"
fi

sed "s/\"zero\"/\"window\": $window, &/" bench/sensors.json > tmp/sensors.json
for option in "" "--decimals 2" "--fills tmp/fills.csv"; do
  for _ in 1 2 3; do
    rm -f tmp/merged.csv tmp/gaps.csv tmp/fills.csv
    sync
    env time -f "%e s, %M KB $option" tmp/fill-gaps tmp/sensors.json "tmp/$days-$load.csv" \
      -o tmp/merged.csv --gaps tmp/gaps.csv --quiet $option
  done
done
