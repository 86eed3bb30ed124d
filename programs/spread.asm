; Gathers six statistics of each folder's sizes. It reads just what list.asm does, but has many
; more live registers to carry. The answer is the sum of all the statistics.
.each folder
        load r1, [r0 + child]
        set r5, 1
        shl r5, r5, 63
        sub r5, r5, 1              ; this wraps round to the largest word
again:  load r0-r1, [r1 + size]    ; the size and the next link
        add r2, r2, 1              ; the count
        add r3, r3, r0             ; the sum
        jge r4, r0, small
        set r4, r0                 ; the largest
small:  jlt r5, r0, blocks
        set r5, r0                 ; the smallest
blocks: shr r8, r0, 12
        add r6, r6, r8             ; the whole 4 KiB blocks
        jne r8, 0, onward
        add r7, r7, 1              ; the entries below 4 KiB
onward: jne r1, 0, again
        add r2, r2, r3
        add r2, r2, r4
        add r2, r2, r5
        add r2, r2, r6
        add r2, r2, r7
        return r2
