# Finds the greatest common divisor of 1071 and 462 by subtraction. It's mostly branches.
01 10 042f  # 0  set r1, 1071
01 20 01ce  # 1  set r2, 462
31 12 0008  # 2  jeq r1, r2, 8
33 12 0006  # 3  jlt r1, r2, 6
11 11 0002  # 4  sub r1, r1, r2
30 00 0002  # 5  jump 2
11 22 0001  # 6  sub r2, r2, r1
30 00 0002  # 7  jump 2
00 00 0000  # 8  halt
