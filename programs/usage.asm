; Adds each file's size to the total of every folder above it. All threads end up at the root.
; The answer is the size of all the files.
.each file
        load r1, [r0 + size]
again:  load r0, [r0 + parent]
        jeq r0, 0, done
        tally [r0 + total], r1
        jump again
done:   return r1
