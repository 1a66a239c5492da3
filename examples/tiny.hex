# Short enough to follow by eye. The first value of r1 is obsolete by the time the store needs it.
01 10 0005  # 0  set r1, 5
10 11 0001  # 1  add r1, r1, r1
21 10 0008  # 2  store r1, [r0+8]
00 00 0000  # 3  halt
