#!/bin/sh
# Tests the built program, $PROGRAM, in an empty folder.
set -eu

printf '.each file\nload r1, [r0 + size]\nreturn r1\n' > size.asm
"$PROGRAM" assemble size.asm -o size.bin
"$PROGRAM" show size.asm > from-text
"$PROGRAM" show size.bin > from-bytes
diff from-text from-bytes
grep -qF 'load r1, [r0 + size]' from-bytes

# A real folder, listed through a pipe.
mkdir -p tree/inner
printf 12345 > tree/a
printf 678 > 'tree/inner/b c'
find tree -printf '%s %p\n' | "$PROGRAM" run size.bin --catalog - > report
grep -qF 'Every run gave the answer 8,' report

# A name that holds a line feed, listed as README.md does it.
printf 1234 > 'tree/Chapter
12 notes'
find tree -printf '%s %p\0' | "$PROGRAM" run size.bin --catalog - --null > report
grep -qF 'Every run gave the answer 12,' report
