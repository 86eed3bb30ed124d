#!/bin/sh
# Runs the built program up to the default --max-stall, which takes too long unoptimized.
set -eu

expect_stall() {
  threads=$1
  shift
  code=0
  timeout 50 "$PROGRAM" run "$@" --layout striped > report 2> message || code=$?
  [ "$code" -eq 1 ] || { echo "$1 ended with $code"; exit 1; }
  [ ! -s report ]
  echo "roam: the striped layout's migrate run reached --max-stall with $threads left" |
    diff - message
}

# This forgets to follow the next link.
cat > stuck.asm <<'END'
.each folder
        load r1, [r0 + child]
again:  load r2, [r1 + size]
        add r3, r3, r2
        jne r1, 0, again
        return r3
END
printf '1 a\n2 b\n' | expect_stall '1 thread' stuck.asm --catalog -

# Threads wait in a loop for the root's, which never gets the only slot.
cat > wait.asm <<'END'
.each entry
        jne r0, 6, again
        store [r0 + total], r0
again:  load r1, [r2 + 10]
        jeq r1, 0, again
        return r1
END
expect_stall '50 threads' wait.asm --entries 50 --nodes 1 --slots 1
