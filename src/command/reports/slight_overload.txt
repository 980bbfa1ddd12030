Section of 150000 mm² with 4 bars. Moments are about its centroid, (150.0, 250.0).

Capacity with 20 mm bars: thrust N against Mx
N kN 3603.2                                ..*..
                                       .*..  |  ..*.
                                   .*..      |      ..*.
                                *..          |          ..*
                             *..             |             ..*
                         *...                |                ...*
                      *..                    |                    ..*
                    ..                       |                       ..
                  ..                         |                         ..
                .*                           |                           *.
               .                             |                             .
              *                              |                              *
             .                               |                               .
             .                               |                               .
             *.                              |                              .*
               ...                           |                           ...
                  *..                        |                        ..*
                     ..*.                    |                    .*..
                         ....                |                ....
             ----------------.*...-----------+-----------...*.----------------
                                  ..*.       |       .*..
                                      .*..*  |  *..*.
     -628.3                                ..*..
             -280.9                                               Mx kNm 280.9

  Mx kNm    N kN    Mx kNm    N kN    Mx kNm    N kN    Mx kNm    N kN
     0.0  3603.2     275.1  1470.7       0.0  -628.3    -275.1  1470.7
    41.8  3397.4     280.9   930.7     -26.8  -516.8    -243.2  1945.6
    79.3  3187.9     239.0   579.9     -50.4  -403.0    -198.7  2378.8
   113.0  2979.4     192.5   306.3     -79.2  -262.3    -172.1  2576.4
   143.7  2775.4     132.7     0.0    -132.7     0.0    -143.7  2775.4
   172.1  2576.4      79.2  -262.3    -192.5   306.3    -113.0  2979.4
   198.7  2378.8      50.4  -403.0    -239.0   579.9     -79.3  3187.9
   243.2  1945.6      26.8  -516.8    -280.9   930.7     -41.8  3397.4

Capacity with 20 mm bars: thrust N against My
N kN 3603.2                                ..*..
                                       .*..  |  ..*.
                                   *...      |      ...*
                               *...          |          ...*
                            ...              |              ...
                         ..*                 |                 *..
                      ..*                    |                    *..
                    .*                       |                       *.
                  ..                         |                         ..
                *.                           |                           .*
               .                             |                             .
              .                              |                              .
             *                               |                               *
              .                              |                              .
              *                              |                              *
               ...                           |                           ...
                  .*.                        |                        .*.
                     ...*                    |                    *...
                         .....               |               .....
             -----------------*..------------+------------..*-----------------
                                 ..*..       |       ..*..
                                      .*..*  |  *..*.
     -628.3                                ..*..
             -154.0                                               My kNm 154.0

  My kNm    N kN    My kNm    N kN    My kNm    N kN    My kNm    N kN
     0.0  3603.2     154.0  1372.2       0.0  -628.3    -154.0  1372.2
    25.0  3381.0     147.5   814.7     -16.1  -516.9    -139.9  1865.1
    47.2  3161.2     123.3   498.5     -30.4  -406.0    -116.5  2324.2
    67.0  2944.5     101.6   269.6     -46.4  -256.2    -101.5  2530.8
    84.9  2734.4      73.7     0.0     -73.7     0.0     -84.9  2734.4
   101.5  2530.8      46.4  -256.2    -101.6   269.6     -67.0  2944.5
   116.5  2324.2      30.4  -406.0    -123.3   498.5     -47.2  3161.2
   139.9  1865.1      16.1  -516.9    -147.5   814.7     -25.0  3381.0

Capacity with 20 mm bars: My against Mx at -628.4 kN
There's a curve only between -628.3 and 3603.2 kN.

Load cases with 20 mm bars
#  Case        Thrust kN  Mx kNm  My kNm   Share  Result  Axis angle  Depth mm
1  just over      -628.4     0.0     0.0  100.1%  FAILS      outside
2  just under     -628.3     0.0     0.0  100.0%  passes     outside
3                    0.0     0.0     0.0    0.0%  passes

Bar sizes
 Size  Steel mm²  Steel  Worst case   Share  Result
16 mm        804  0.54%           1  156.3%  FAILS
20 mm       1257  0.84%           1  100.1%  FAILS

No size is recommended: none that fits passes every load case.
