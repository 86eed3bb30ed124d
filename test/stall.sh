#!/bin/sh
# Runs the built program up to the default --max-stall, which takes too long unoptimized.
set -eu

expect_stall() {
  threads=$1
  shift
  code=0
  timeout 50 "$PROGRAM" run "$@" --layout striped > report 2> message || code=$?
  [ "$code" -eq 1 ] || { echo "$1 ended with $code"; exit 1; }
  [ ! -s report ]
  echo "roam: the striped layout's migrate run reached --max-stall with $threads left" |
    diff - message
}

# This forgets to follow the next link.
cat > stuck.asm <<'END'
.each folder
        load r1, [r0 + child]
again:  load r2, [r1 + size]
        add r3, r3, r2
        jne r1, 0, again
        return r3
END
printf '1 a\n2 b\n' | expect_stall '1 thread' stuck.asm --catalog -

# Threads wait in a loop for the root's, which never gets the only slot.
cat > wait.asm <<'END'
.each entry
        jne r0, 6, again
        store [r0 + total], r0
again:  load r1, [r2 + 10]
        jeq r1, 0, again
        return r1
END
expect_stall '50 threads' wait.asm --entries 50 --nodes 1 --slots 1

# The default is 10,000,000 and 100 for each entry. The root's thread runs just that many
# instructions before it returns, and then one more.
for entries in 2 13; do
  countdown="set r1, $((5000000 + 50 * entries - 1))
    again: sub r1, r1, 1
    jne r1, 0, again
    return 7"
  printf '.each folder\nset r2, 0\n%s\n' "$countdown" > exact.asm
  printf '.each folder\nset r2, 0\nset r2, 0\n%s\n' "$countdown" > over.asm
  awk -v n="$entries" 'BEGIN { for (i = 1; i < n; i++) print 1, i }' > flat.txt
  "$PROGRAM" run exact.asm --catalog flat.txt --layout striped | grep -qF 'answer 7,'
  expect_stall '1 thread' over.asm --catalog flat.txt
done

# A higher limit lets that run end.
"$PROGRAM" run over.asm --catalog flat.txt --layout striped --max-stall 20000000 |
  grep -qF 'answer 7,'
