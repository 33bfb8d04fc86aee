#!/bin/sh
# Runs README.md's examples, and checks that it shows each line of the demo and of what they print.
. "$(dirname "$0")/helpers.sh"
project=$(dirname "$0")/..

cp -r "$project/demo" demo
mkdir tmp
ln -s "$PROGRAM" tmp/fill-gaps
sed -n '/^```sh$/,/^```$/p' "$project/README.md" | grep -v -e '^```' -e '^stet build' > examples
expect_exit 0 sh -e examples
test "$(wc -l < tmp/year.csv)" = 14

cat demo/sensors.json demo/readings.csv out err tmp/gaps.csv | while IFS= read -r line; do
  grep -qxF -- "$line" "$project/README.md" || { echo "README.md doesn't show: $line"; exit 1; }
done
