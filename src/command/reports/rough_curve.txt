Section of 412500 mm² with 6 bars. Moments are about its centroid, (470.5, 220.5).

Capacity with 25 mm bars: thrust N against Mx
N kN 9051.5                                 ..*....
                                      ......  |    ....*.
                                 ...*.        |          ...
                             *...             |             ..*
                          ...                 |                ...
                      .*..                    |                   ..*
                   ...                        |                      ..
                 .*                           |                        .*
               *.                             |                          ..
              .                               |                            *
             *                                |                             *
             .                                |                             .
              *                               |                              .
               *                              |                              *
                ..                            |                            ..
                  ..                          |                          *.
                    *..                       |                       *..
                       .*                     |                  .*...
                         ...                  |             .*...
             ---------------*.----------------+-------*...*.------------------
                              .*..            |  *..*.
                                  .*.*      ***..
    -1549.3                           *...*.  |
             -688.0                                               Mx kNm 659.1

  Mx kNm    N kN    Mx kNm     N kN    Mx kNm     N kN    Mx kNm    N kN
     0.0  9051.5     502.7   1120.7     -35.5  -1281.0    -543.5  1514.6
   201.3  8525.2     429.7    742.4     -71.8  -1506.1    -636.2  2653.4
   351.9  7379.2     328.0    272.1    -153.9  -1549.3    -673.4  3422.2
   466.7  6416.1     262.8      0.0    -165.8  -1345.0    -688.0  4294.1
   551.0  5548.2     184.2   -318.2    -188.9  -1230.7    -646.5  5044.1
   608.5  4748.3     129.5   -540.0    -233.2   -972.4    -575.4  5793.1
   642.6  4010.7      75.6   -760.8    -305.8   -528.3    -479.3  6590.0
   659.1  2748.7       0.0  -1088.1    -365.7      0.0    -352.7  7394.2
   584.6  1629.2     -17.5  -1167.0    -466.2    805.4    -193.6  8197.5

Capacity with 25 mm bars: thrust N against My
N kN 9051.5                                ..*..
                                      *....  |  ....*.
                                  ....       |        ...
                              ..*.           |           .*..
                           *..               |               ..*
                        ...                  |                  ....
                     ..*                     |                      *.
                  .*.                        |                        .*
                *.                           |                          ..
               .                             |                            *
              .                              |                             ..
             *                               |                               *
              .                              |                               .
              *.                             |                              .
                ..                           |                              *
                  *..                        |                           ...
                     .*                      |                        ..*
                       .*                    |                    .*..
                         ...                 |                ....
             ---------------*..*-------------+-----------*...*----------------
                                ...          |       *...
                                   *..*      | ....*.
    -1195.5                            ..*...*.
             -1396.3                                             My kNm 1371.4

  My kNm    N kN    My kNm     N kN    My kNm     N kN    My kNm    N kN
     0.0  9051.5    1307.0   2394.1    -180.6  -1195.5   -1333.8  3000.7
   304.9  8486.5    1142.0   1673.4    -325.3   -891.8   -1396.3  3828.0
   559.4  7709.2     954.7   1084.1    -459.3   -521.6   -1257.9  5160.9
   777.2  7024.1     677.2    369.3    -627.1      0.0   -1134.8  5820.1
   960.9  6359.6     516.2      0.0    -733.2    399.8    -977.2  6467.4
  1113.1  5708.9     344.4   -391.0    -900.6   1022.7    -786.3  7105.8
  1232.9  5058.6     231.9   -635.8   -1020.0   1494.7    -561.8  7742.1
  1371.4  3759.5       0.0  -1088.1   -1187.2   2174.7    -300.3  8359.7

Capacity with 25 mm bars: My against Mx at -750.0 kN
Part of this curve is rough, so go by the shares.
My kNm 583.1           *..                          |
                       .  ....                      |
                       .      .*.                   |
                       *         ..                 |
                     *.*           ...              |
                  ...                 *.            |
                *.                      ...         |
                .                          .*.      |
               *                              ..*.  |
               .                                  .*.
              *                                     |...*
              .                                     |    ..
               *                                    |      *.
              --*-----------------------------------+--------.*----------------
                .                                   |          ..*
                 *.                                 |             ..
                   *.                               |               *..
                     .*.                            |                  ...*
                        ..*.                        |                      ..
                            .*                      |                     *...*
                              ..                    |                    .
                                *.....*.            |            .*......*
      -378.8                            ....*......*......*......
              -283.7                                               Mx kNm 193.3

  Mx kNm  My kNm    Mx kNm  My kNm    Mx kNm  My kNm    Mx kNm  My kNm
    76.1     5.3    -214.3   452.6    -246.6  -114.0     101.0  -354.8
    49.5    72.6    -217.0   421.1    -223.8  -164.0     153.2  -314.7
    26.5   132.7    -227.9   394.0    -195.9  -205.7     163.8  -268.5
    -6.6   191.2    -265.7   322.7    -175.4  -263.9     193.3  -249.3
   -28.0   228.2    -275.4   227.2    -150.2  -336.3     160.3  -171.5
   -57.2   278.9    -283.7   148.1    -104.0  -353.2     121.1  -107.0
  -105.0   371.2    -278.2    72.2     -57.2  -365.4      94.3   -40.5
  -156.9   505.4    -271.7     5.3      -6.9  -378.8
  -214.5   583.1    -263.7   -57.1      45.1  -370.1

Load cases with 25 mm bars
#  Case    Thrust kN  Mx kNm  My kNm  Share  Result  Axis angle  Depth mm
1  uplift     -350.0    50.0     0.0  51.8%  passes      -23.5°      89.7

Bar sizes
 Size  Steel mm²  Steel  Worst case  Share  Result
25 mm       2945  0.71%           1  51.8%  passes

Recommended: 25 mm bars.
