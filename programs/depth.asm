; Counts the folders above each file. It carries little, and reads one word at each step.
; The answer is the sum of the files' depths.
.each file
again:  load r0, [r0 + parent]
        jeq r0, 0, done
        add r1, r1, 1
        jump again
done:   return r1
