#!/bin/sh
# Checks README.md's table of results against real runs, which also pins the default settings.
set -eu
top=$(dirname "$0")/..

awk -F ' *[|] *' '$2 ~ /\.asm$/ { print $2, $4, $5, $6 }' "$top/README.md" > rows
[ "$(wc -l < rows)" -eq 6 ]

while read -r program layout bytes cycles; do
  "$PROGRAM" run "$top/programs/$program" > report
  grep -qF 'in a catalog of 100,000 entries' report
  grep -qF '128 at a time, on 16 nodes with 16 slots each' report
  grep -qE "^$layout +$bytes +$cycles\$" report || {
    echo "README.md says $bytes and $cycles for $program under $layout, but the report is:"
    cat report
    exit 1
  }
done < rows
