# Adds up the squares of 1 to 20 in r3. It's mostly arithmetic.
01 10 0014  # 0  set r1, 20
12 21 0001  # 1  mul r2, r1, r1
02 11 ffff  # 2  addi r1, r1, -1
10 33 0002  # 3  add r3, r3, r2
32 10 0001  # 4  jne r1, r0, 1
00 00 0000  # 5  halt
