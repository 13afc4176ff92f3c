Iceberg Sampler No. 2, size 44, rest 1
33 by 35 stitches, 6.0 by 6.4 cm on 14-count cloth

                      10                    20                    30
   +---------------------+---------------------+---------------------+-------+
 1 | . . . . . . . . . . | . . . X . . . . . . | . . . . . . . . . . | . . . |
 2 | . . . . . . . . . . | . . X X X . . . . . | . . . . . . . . . . | . . . |
 3 | . . . . . . . . . . | . . X X X X . . . . | . . . . . . . . . . | . . . |
 4 | . . . . . . . . . . | . X X X X X X . . . | . . . . X . . . . . | . . . |
 5 | . . . . . . . . . . | . X X X X X X X . . | . . . . X X . . . . | . . . |
 6 | . . . . . . . . . . | X X X X X X X X . . | . . . X X X X . . . | . . . |
 7 | . . . . . . X X . X | X X X X X X X X X . | . . X X X X X . . . | . . . |
 8 | . . . . . X X X X X | X X X X X X X X X X | X X X X X X X X . . | . . . |
 9 | ~ ~ ~ ~ @ @ @ @ @ @ | @ @ @ @ @ @ @ @ @ @ | @ @ @ @ @ @ @ @ @ ~ | ~ ~ ~ |
10 | . . . . / / / / / / | / / / / / / / / / / | / / / / / / / / / . | . . . |
   +---------------------+---------------------+---------------------+-------+
11 | . . . / / / / / / / | / / / / / / / / / / | / / / / / / / / / / | . . . |
12 | . . . / / / / / / / | / / / / / / / / / / | / / / / / / / / / / | . . . |
13 | . . . / / / / / / / | / / / / / / / / / / | / / / / / / / / / / | / . . |
14 | . . / / / / / / / / | / / / / / / / / / / | / / / / / / / / / / | / . . |
15 | . . / / / / / / / / | / / / / / / / / / / | / / / / / / / / / / | / / . |
16 | . / / / / / / / / / | / / / / / / / / / / | / / / / / / / / / / | / / . |
17 | . / / / / / / / / / | / / / / / / / / / / | / / / / / / / / / / | / / . |
18 | / / / / / / / / / / | / / / / / / / / / / | / / / / / / / / / / | / / / | <
19 | / / / / / / / / / / | / / / / / / / / / / | / / / / / / / / / / | / / / |
20 | / / / / / / / / / / | / / / / / / / / / / | / / / / / / / / / / | / / / |
   +---------------------+---------------------+---------------------+-------+
21 | / / / / / / / / / / | / / / / / / / / / / | / / / / / / / / / / | / / / |
22 | / / / / / / / / / / | / / / / / / / / / / | / / / / / / / / / / | / / / |
23 | . / / / / / / / / / | / / / / / / / / / / | / / / / / / / / / / | / / . |
24 | . / / / / / / / / / | / / / / / / / / / / | / / / / / / / / / / | / . . |
25 | . . / / / / / / / / | / / / / / / / / / / | / / / / / / / / / / | . . . |
26 | . . / / / / / / / / | / / / / / / / / / / | / / / / / / / / / . | . . . |
27 | . . / / / / / / / / | / / / / / / / / / / | / / / / / / / / / . | . . . |
28 | . . . / / / / / / / | / / / / / / / / / / | / / / / / / / / . . | . . . |
29 | . . . / / / / / / / | / / / / / / / / / / | / / / / / / / . . . | . . . |
30 | . . . . / / / / / / | / / / / / / / / / / | / / / / / / . . . . | . . . |
   +---------------------+---------------------+---------------------+-------+
31 | . . . . . . / / / / | / / / / / / / / / / | / / / / / . . . . . | . . . |
32 | . . . . . . . . / / | / / / / / / / / / / | / / / / / . . . . . | . . . |
33 | . . . . . . . . . . | / / / / / / / / / / | / / / / . . . . . . | . . . |
34 | . . . . . . . . . . | . . . / / / / / / / | / / / . . . . . . . | . . . |
35 | . . . . . . . . . . | . . . . . . / / / . | . . . . . . . . . . | . . . |
   +---------------------+---------------------+---------------------+-------+
                                       ^

X white    76
/ blue    670
@ poppy    25
  in all  771
