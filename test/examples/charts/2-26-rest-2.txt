Iceberg Sampler No. 2, size 26, rest 2
20 by 18 stitches, 3.6 by 3.3 cm on 14-count cloth

                      10                    20
   +---------------------+---------------------+
 1 | . . . . . . X @ . . | . X X X X . . . . . |
 2 | . . . . X X @ X X X | X X X X X X . . . . |
 3 | ~ ~ # # # # # # # # | # # # # # # ~ ~ ~ ~ |
 4 | . . / / / / @ / / / | / / / / / / . . . . |
 5 | . . . . / / @ / / / | / / / / / / / . . . |
 6 | . . . . / / @ / / / | / / / / / / / . . . |
 7 | . . . / / @ / / / / | / / / / / / / / . . |
 8 | . . / / / @ / / / / | / / / / / / / / . . |
 9 | / / / / / @ / / / / | / / / / / / / / / . | <
10 | / / / / / @ / / / / | / / / / / / / / / / |
   +---------------------+---------------------+
11 | . . / / @ / / / / / | / / / / / / / / / / |
12 | . . . . @ / / / / / | / / / / / / / / / . |
13 | . . . . @ / / / / / | / / / / / / / / / . |
14 | . . . / @ / / / / / | / / / / / / / / . . |
15 | . . . . . . / / / / | / / / / / / / / . . |
16 | . . . . . . . / / / | / / / / / / / . . . |
17 | . . . . . . . . / / | / / / / / / . . . . |
18 | . . . . . . . . . . | . . . / . . . . . . |
   +---------------------+---------------------+
                       ^

X white    16
/ blue    193
@ poppy    13
# gold     14
  in all  236
