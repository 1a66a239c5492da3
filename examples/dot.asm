# The dot product of xs and ys, in r5.
xs: [100] = 3, 1, 4, 1, 5, 9, 2, 6, 5, 3, 5, 8, 9, 7, 9, 3
ys: [200] = 2, 7, 1, 8, 2, 8, 1, 8, 2, 8, 4, 5, 9, 1, 4, 5
      set r2, 16
loop: load r3, [r1+xs]
      load r4, [r1+ys]
      mul r3, r3, r4
      add r5, r5, r3
      addi r1, r1, 1
      jne r1, r2, loop
