Iceberg Sampler No. 7, size 26, rest 6
15 by 14 stitches, 2.7 by 2.5 cm on 14-count cloth

                      10
   +---------------------+-----------+
 1 | . . . . . X X . O . | . . . . . |
 2 | . . . . . % % O X X | . X . . . |
 3 | . . X X X O X % % X | X X $ X . |
 4 | ~ ~ & & & & & & & & | & & & & & |
 5 | . # / O / / / / / / | / % $ % / |
 6 | . # O / / / / / / / | / / $ / . |
 7 | . O # / / / / / / / | / / $ / . | <
 8 | O / # / / / / / / / | / / $ / . |
 9 | / / # / / / / / / / | / / $ / / |
10 | / / / # / / / / / / | / / $ / / |
   +---------------------+-----------+
11 | . / / # / / / / / / | / / $ @ @ |
12 | . . / # . / / / / / | @ @ $ . . |
13 | . . . . . . . @ @ @ | / / $ . . |
14 | . . . . . . . . / / | . . . . . |
   +---------------------+-----------+
                   ^

X white    13
/ blue     86
@ poppy     7
# gold      8
O mint      7
% violet    6
$ flame    10
& rose     13
  in all  150
