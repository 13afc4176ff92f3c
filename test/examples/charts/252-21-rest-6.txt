Iceberg Sampler No. 252, size 21, rest 6
13 by 12 stitches, 2.4 by 2.2 cm on 14-count cloth

                      10
   +---------------------+-------+
 1 | . . . X . X X . @ X | $ . . |
 2 | . . X X # X X X X @ | $ . . |
 3 | ~ ~ & & & & & & & & | & & ~ |
 4 | . . / # / / / / / / | $ @ . |
 5 | . / / # / / / / / / | $ / @ |
 6 | . / / # / / / / / / | $ / / | <
 7 | O / / # / / / / / / | $ / % |
 8 | . . O # / / / / / / | $ % / |
 9 | . / / O O O / / / / | $ / . |
10 | . . . / / / O O / % | $ / . |
   +---------------------+-------+
11 | . . . . / / / / % O | . . . |
12 | . . . . . / . . / . | . . . |
   +---------------------+-------+
                 ^

X white    10
/ blue     60
@ poppy     4
# gold      6
O mint      8
% violet    4
$ flame     9
& rose     10
  in all  111
