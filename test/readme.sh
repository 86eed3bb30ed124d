#!/bin/sh
# Checks README.md's examples and tables against real runs, which also pins the default settings.
set -eu
top=$(dirname "$0")/..

# The first run, and its whole report.
example=$(sed -n 's|^    ./roam run ||p' "$top/README.md" | head -n 1)
(cd "$top" && "$PROGRAM" run $example) > report
sed -n '/^```text$/,/^```$/p' "$top/README.md" | grep -v '^```' | diff - report

awk -F ' *[|] *' '$2 ~ /\.asm$/ && NF == 7 { print $2, $4, $5, $6 }' "$top/README.md" > rows
[ "$(wc -l < rows)" -eq 6 ]

while read -r program layout bytes cycles; do
  "$PROGRAM" run "$top/programs/$program" > report
  grep -qF 'in a catalog of 100,000 entries' report
  grep -qF '128 at a time, on 16 nodes with 16 slots each' report
  grep -qE "^$layout +$bytes +$cycles\$" report || {
    echo "README.md says $bytes and $cycles for $program under $layout, but the report is:"
    cat report
    exit 1
  }
done < rows

awk -F ' *[|] *' '$2 ~ /\.asm$/ && NF == 9 { print $2, $3, $4, $5, $6, $7 }' "$top/README.md" > rows
[ "$(wc -l < rows)" -eq 12 ]

while read -r program lines words bytes cycles rate; do
  if [ "$lines" = none ]; then
    set --
    figures="$bytes +$cycles"
  else
    set -- --cache "$lines" --line-words "$words"
    figures="$bytes +$cycles +[0-9,]+ +$rate +[0-9,]+"
  fi

  "$PROGRAM" run "$top/programs/$program" --layout scattered "$@" > report
  grep -qE "^scattered +$figures\$" report || {
    echo "README.md says $bytes, $cycles and $rate for $program $*, but the report is:"
    cat report
    exit 1
  }
done < rows

# The example of a slow pair.
example=$(sed -n 's|^    ./roam run \(programs/depth.asm .*--slow-pair.*\)|\1|p' "$top/README.md")
(cd "$top" && "$PROGRAM" run $example) > report
grep -qE '^blocked +0.36 +0.17$' report
grep -qF 'it takes 0.17 times' "$top/README.md"
