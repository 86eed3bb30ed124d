#!/bin/sh
# Runs the built program on a large catalog, a very deep one and the largest machine.
set -eu
programs=$(dirname "$0")/../programs

answer() {
  "$PROGRAM" run "$@" > report
  grep 'Every run gave the answer' report
}

million=$(answer "$programs/list.asm" --entries 1000000)
widest=$(answer "$programs/list.asm" --entries 1000000 --nodes 65536 --threads 1000000 --slots 1 \
  --layout folders)
[ "$million" = "$widest" ]

# Every node of the largest machine has the largest cache, and many of them ask for each line.
plain=$(answer "$programs/usage.asm" --layout scattered)
cached=$(answer "$programs/usage.asm" --layout scattered --nodes 65536 --threads 1000000 \
  --cache 9223372036854775807)
[ "$plain" = "$cached" ]

awk 'BEGIN { printf "1 "; for (i = 0; i < 500000; i++) printf "d/"; print "file" }' > deep.txt
answer "$programs/depth.asm" --catalog deep.txt | grep -qF 'answer 500,001,'

# A long list with CR LF endings is read, and refused once a line with another is added.
awk 'BEGIN { for (i = 0; i < 300000; i++) printf "5 d%d\r\n1 d%d/file\r\n", i, i }' > windows.txt
answer "$programs/usage.asm" --catalog - --layout blocked < windows.txt | grep -qF 'answer 300,000,'
echo '1 late' >> windows.txt
"$PROGRAM" run "$programs/usage.asm" --catalog windows.txt 2>&1 | grep -qF 'line 600001 '

# A NUL is found however long after a bad line it comes.
{ printf '1 a\nb\n'; yes c | head -n 1000000; printf '\0'; } > late.txt
"$PROGRAM" run "$programs/list.asm" --catalog late.txt 2>&1 | grep -qF 'NUL byte: give --null'

# Or after mixed endings. It's refused without waiting for the end of its line.
{ cat windows.txt; yes '1 c' | head -n 1000000; cat /dev/zero; } |
  timeout 20 "$PROGRAM" run "$programs/list.asm" --catalog - 2>&1 | grep -qF 'NUL byte: give --null'
timeout 20 "$PROGRAM" run "$programs/list.asm" --catalog - < /dev/zero 2>&1 |
  grep -qF 'NUL byte: give --null'

# The largest machine, with the root's node as far as can be from a thousand others.
pairs=$(awk 'BEGIN { for (i = 64536; i < 65536; i++) print "--slow-pair", "0," i }')
far=$(answer "$programs/usage.asm" --layout scattered --nodes 65536 --threads 1000000 \
  --cache 256 $pairs --slow-latency 1000000)
[ "$plain" = "$far" ]

# A thread has 100,000 writes to one word on their way, outruns them, and makes as many more.
cat > outrun.asm <<'END'
.each folder
far:    store [r0 + 10], r1
        add r1, r1, 1
        jlt r1, 100000, far
        load r2, [r0 + 12]
near:   tally [r0 + 10], r2
        sub r1, r1, 1
        jne r1, 0, near
        load r1, [r0 + 10]
        return r1
END
printf '1 a\n2 b\n' | answer outrun.asm --catalog - --layout striped --nodes 3 --bandwidth 24 \
  --slow-pair 0,1 --slow-latency 1000000 | grep -qF 'answer 299,999,'
