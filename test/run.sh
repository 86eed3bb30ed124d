#!/bin/sh
# Tests the built program, $PROGRAM, in an empty folder.
set -eu

printf '.each file\nload r1, [r0 + size]\nreturn r1\n' > size.asm
"$PROGRAM" assemble size.asm -o size.bin
"$PROGRAM" show size.asm > from-text
"$PROGRAM" show size.bin > from-bytes
diff from-text from-bytes
grep -qF 'load r1, [r0 + size]' from-bytes
