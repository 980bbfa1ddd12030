Section of 240000 mm² with 3 bars. Moments are about its centroid, (200.0, 300.0).

Capacity with 12 mm bars: thrust N against Mx
N kN 4775.3                           .*.....*..
                                  *...       |  ...*
                              ....           |      ....
                          ...*               |          *...
                       ..*                   |              *..
                    .*.                      |                 .*..
                 *..                         |                     .*
               ..                            |                       ..*
              *                              |                          ..
              .                              |                            *
             *                               |                             .*
             .                               |                              .
              *                              |                               *
               ..                            |                              .
                 ..                          |                              *
                   .*                        |                           ...
                     ...                     |                         *.
                        ...*                 |                      ...
                            ..*.             |                   *..
                                ....         |               ....
                                    ..*..    |          ...*.
             ----------------------------..***------*..*----------------------
     -142.8                                  |*.****
             -383.5                                               Mx kNm 382.0

  Mx kNm    N kN    Mx kNm    N kN    Mx kNm    N kN    Mx kNm    N kN
     0.0  4775.3     365.9  1630.0      41.8  -128.1    -302.9  1349.3
    66.1  4472.2     311.5  1110.0      38.5  -139.4    -371.6  2032.9
   125.3  4198.3     233.1   643.7      34.6  -142.8    -383.5  2556.5
   179.6  3947.3     165.9   335.6       7.7   -51.1    -367.1  2982.4
   229.4  3692.6     123.0   163.1       0.0   -24.3    -335.1  3342.9
   274.0  3417.8      78.8     0.0      -6.9     0.0    -293.3  3658.1
   312.9  3122.3      67.5   -39.9     -28.5    78.8    -244.9  3941.3
   344.9  2801.8      58.5   -70.9     -88.2   314.4    -191.0  4198.4
   368.3  2455.6      51.5   -95.0    -182.6   707.1    -133.3  4468.1
   382.0  2089.9      46.1  -113.7    -219.1   875.7     -70.4  4762.3

Capacity with 12 mm bars: thrust N against My
N kN 4775.3                               ...*...
                                     ..*..   |   ..*..
                                 .*..        |        ..*.
                             *...            |            ...*
                         ....                |                ....
                      ..*                    |                    *..
                   .*.                       |                       .*.
                 *.                          |                          .*
               ..                            |                            ..
              *                              |                              *
              .                              |                              .
             *                               |                               *
             .                               |                               .
             *.                              |                              .*
               .                             |                             .
                .*                           |                           *.
                  ..                         |                         ..
                    *..                      |                      ..*
                       .*.                   |                   .*.
                          .....              |              .....
                               ..*.          |          .*..
                                   .....     |     .....
      -24.3  ---------------------------*.**.*.**.*---------------------------
             -243.4                                               My kNm 243.4

  My kNm    N kN    My kNm    N kN    My kNm    N kN    My kNm    N kN
     0.0  4775.3     241.7  1984.0     -16.8   -16.5    -232.4  2831.4
    45.1  4583.6     213.4  1425.9     -24.7     0.0    -212.6  3182.2
    85.7  4307.6     188.8  1131.4     -41.0    81.6    -186.8  3495.2
   122.8  4047.7     156.9   838.7     -92.0   381.2    -156.6  3779.8
   156.6  3779.8      92.0   381.2    -156.9   838.7    -122.8  4047.7
   186.8  3495.2      41.0    81.6    -188.8  1131.4     -85.7  4307.6
   212.6  3182.2      24.7     0.0    -213.4  1425.9     -45.1  4583.6
   232.4  2831.4      16.8   -16.5    -241.7  1984.0
   243.4  2434.2       0.0   -24.3    -243.4  2434.2

Capacity with 12 mm bars: My against Mx at -60.0 kN
My kNm 17.1  |                  ...*..............*...............*...*
             |              *..*                                       .*.*
             |            **                                               *
             |           *                                                  *
             |           *                                                  *
             |          .                                                    .
             |          .                                                    .
             |          .                                                    .
             |          .                                                    .
             |          .                                                    .
             |          .                                                    .
             +----------*----------------------------------------------------*
             |          .                                                    .
             |          .                                                    .
             |          .                                                    .
             |          .                                                    .
             |          .                                                    .
             |          .                                                    .
             |           *                                                  *
             |           *                                                  *
             |            **                                               *
             |              *..*                                       .*.*
      -17.1  |                  ...*..............*...............*...*
             0.0                                                   Mx kNm 61.7

  Mx kNm  My kNm    Mx kNm  My kNm    Mx kNm  My kNm    Mx kNm  My kNm
    61.7     0.0      36.0    17.1      10.2     0.0      36.0   -17.1
    61.2    10.1      20.8    16.8      11.1   -10.6      51.2   -16.8
    60.7    12.3      17.2    16.3      12.0   -12.9      54.5   -16.5
    60.1    13.9      14.5    15.4      12.6   -13.9      56.9   -16.0
    58.8    15.2      13.3    14.6      13.3   -14.6      58.8   -15.2
    56.9    16.0      12.6    13.9      14.5   -15.4      60.1   -13.9
    54.5    16.5      12.0    12.9      17.2   -16.3      60.7   -12.3
    51.2    16.8      11.1    10.6      20.8   -16.8      61.2   -10.1

Load cases with 12 mm bars
#  Case    Thrust kN  Mx kNm  My kNm  Share  Result  Axis angle  Depth mm
1  uplift     -140.0    34.2     0.0  94.9%  passes        0.0°       0.5

Bar sizes
 Size  Steel mm²  Steel  Worst case  Share  Result
12 mm        339  0.14%           1  94.9%  passes

Recommended: 12 mm bars.
