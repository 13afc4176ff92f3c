Iceberg Sampler No. 7, size 34, rest 6
20 by 18 stitches, 3.6 by 3.3 cm on 14-count cloth

                      10                    20
   +---------------------+---------------------+
 1 | . . . . . . . . X X | X X . . . . . . . . |
 2 | . . . . . X X O O X | X X % . . . . . . . |
 3 | . . . X X X X X X O | % % X X X @ . . . . |
 4 | ~ ~ & & & & & & & & | & & & & & & & ~ ~ ~ |
 5 | . / / $ / / % % / / | / O O / / @ / . . . |
 6 | / / / $ % % / / / / | / / / O / @ / / . . |
 7 | / / % $ / / / / / / | / / / / O O / / . . |
 8 | % % / $ / / / / / / | / / / / / @ O / / . |
 9 | / / / $ / / / / / / | / / / / / @ / O O / | <
10 | / / / $ / / / / / / | / / / / / @ / / / O |
   +---------------------+---------------------+
11 | / / / $ / / / / / / | / / / / / @ / / / / |
12 | . / / $ / / / / / / | / / / / / @ / / / . |
13 | . / / $ / / / / / / | / / / / / @ / . . . |
14 | . / / $ / / / / / / | / / / / / @ / . . . |
15 | . / / $ / / / / / / | / / / / / @ . . . . |
16 | . / . . / / / / / / | / / / / / . . . . . |
17 | . . . . . # # # # # | # # # # . . . . . . |
18 | . . . . . . / / / / | / / / . . . . . . . |
   +---------------------+---------------------+
                       ^

X white    18
/ blue    178
@ poppy    11
# gold      9
O mint     12
% violet   10
$ flame    11
& rose     15
  in all  264
