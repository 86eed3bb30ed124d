; Finds each folder's largest entry, and keeps the best so far in the folder's own record.
; Reading that back at each step makes the thread bounce. Keeping it in a register wouldn't.
; The answer is the sum of the largest sizes.
.each folder
        load r1, [r0 + child]
again:  load r2-r3, [r1 + size]    ; the size and the next link
        load r4, [r0 + total]
        jge r4, r2, onward
        store [r0 + total], r2
onward: set r1, r3
        jne r1, 0, again
        load r4, [r0 + total]
        return r4
