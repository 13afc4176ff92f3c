Iceberg Sampler No. 1, size 26, rest 1
19 by 20 stitches, 3.4 by 3.6 cm on 14-count cloth

                      10
   +---------------------+-------------------+
 1 | . . . . . . . . X . | . . . . . . . . . |
 2 | . . . . . . . X X . | . . . . . . . . . |
 3 | . . . . . . . X X X | . . . X X . . . . |
 4 | . . . X . . X X X X | X . X X X . . . . |
 5 | . . X X X . X X X X | X X X X X X . . . |
 6 | ~ ~ @ @ @ @ @ @ @ @ | @ @ @ @ @ @ @ ~ ~ |
 7 | . / / / / / / / / / | / / / / / / / / . |
 8 | . / / / / / / / / / | / / / / / / / / . |
 9 | . / / / / / / / / / | / / / / / / / / . |
10 | / / / / / / / / / / | / / / / / / / / / | <
   +---------------------+-------------------+
11 | / / / / / / / / / / | / / / / / / / / / |
12 | / / / / / / / / / / | / / / / / / / / / |
13 | . / / / / / / / / / | / / / / / / / / / |
14 | . / / / / / / / / / | / / / / / / / / . |
15 | . . / / / / / / / / | / / / / / / / . . |
16 | . . / / / / / / / / | / / / / / / . . . |
17 | . . . . / / / / / / | / / / / . . . . . |
18 | . . . . . . / / / / | / / / . . . . . . |
19 | . . . . . . . . / / | / / . . . . . . . |
20 | . . . . . . . . . / | . . . . . . . . . |
   +---------------------+-------------------+
                       ^

X white    30
/ blue    194
@ poppy    15
  in all  239
