Iceberg Sampler No. 1, size 26, rest 6
15 by 13 stitches, 2.7 by 2.4 cm on 14-count cloth

                      10
   +---------------------+-----------+
 1 | . . . . . . X . O . | . . . . . |
 2 | . . . . X X $ $ X X | X . @ . . |
 3 | ~ ~ ~ & & & & & & & | & & & & ~ |
 4 | . . . / / O / / / $ | $ / @ / . |
 5 | . . % O O / / / / / | / $ @ / . |
 6 | . / O % / / / / / / | / / $ $ . |
 7 | / O / % / / / / / / | / / @ / . | <
 8 | . # / % / / / / / / | / / @ / / |
 9 | . / # / % / / / / / | / / @ / / |
10 | . / / # % / / / / / | / / @ / / |
   +---------------------+-----------+
11 | . . / / % # # / / / | / / / @ . |
12 | . . / / / % / # # / | . . . . . |
13 | . . / . / % / / . . | . . . . . |
   +---------------------+-----------+
                   ^

X white     6
/ blue     84
@ poppy     8
# gold      7
O mint      6
% violet    9
$ flame     7
& rose     11
  in all  138
