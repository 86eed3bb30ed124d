; Adds up the sizes of each folder's entries, by following its list.
; The answer is the size of everything below the root.
.each folder
        load r1, [r0 + child]
again:  load r0-r1, [r1 + size]    ; the size and the next link
        add r2, r2, r0
        jne r1, 0, again
        return r2
