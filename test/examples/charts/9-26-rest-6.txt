Iceberg Sampler No. 9, size 26, rest 6
16 by 15 stitches, 2.9 by 2.7 cm on 14-count cloth

                      10
   +---------------------+-------------+
 1 | . . . . . . . @ X # | . . . . . . |
 2 | . . . . X X X X # X | . X . . . . |
 3 | . . . X X X X # X @ | X X X $ X . |
 4 | ~ ~ ~ & & & & & & & | & & & & & ~ |
 5 | . / O / # / / / / / | / @ / $ / . |
 6 | . . O # / / / / / / | / / @ $ / . |
 7 | / / # O / / / / / / | / / / $ / / |
 8 | . # / O / / / / / / | / / / $ @ @ | <
 9 | . / / O / / / / / / | / / / $ / / |
10 | . / / O / / / / / / | / / / $ / % |
   +---------------------+-------------+
11 | . / / / O / / / / / | / / % $ % / |
12 | . . / / O / / / / / | % % / $ / . |
13 | . . . / O / / % % % | / / / . . . |
14 | . . . / . % % / / / | / / / . . . |
15 | . . . . . O / / / / | / . . . . . |
   +---------------------+-------------+
                   ^

X white    16
/ blue    105
@ poppy     6
# gold      7
O mint     10
% violet   10
$ flame     9
& rose     12
  in all  175
