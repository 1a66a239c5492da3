# Stores the first 12 Fibonacci numbers, reading each pair back from memory. It's mostly loads.
01 20 000a  # 0  set r2, 10
01 30 0001  # 1  set r3, 1
21 30 0000  # 2  store r3, [r0+0]
21 30 0001  # 3  store r3, [r0+1]
20 31 0000  # 4  load r3, [r1+0]
20 41 0001  # 5  load r4, [r1+1]
10 33 0004  # 6  add r3, r3, r4
21 31 0002  # 7  store r3, [r1+2]
02 11 0001  # 8  addi r1, r1, 1
32 12 0004  # 9  jne r1, r2, 4
00 00 0000  # 10 halt
