Section of 90000 mm² with 4 bars. Moments are about its centroid, (150.0, 150.0).

Capacity with 25 mm bars: thrust N against Mx
N kN 3544.4                               ...*...
                                    .*....   |   ....*.
                              *.....         |         .....*
                        *.....               |               .....*
                    ....                     |                     ....
                 ..*                         |                         *..
               ..                            |                            ..
             *.                              |                              .*
             .                               |                               .
             *                               |                               *
              .                              |                              .
              *                              |                              *
               .*                            |                            *.
                .                            |                            .
             ----*---------------------------+---------------------------*----
                  .                          |                          .
                   *                         |                         *
                    .                        |                        .
                     *.                      |                      .*
                       .*....                |                ....*.
                             .*......*       |       *......*.
                                      ...*.**|**.*...
    -1963.5                                  *
             -91.8                                                 Mx kNm 91.8

  Mx kNm    N kN    Mx kNm     N kN    Mx kNm     N kN    Mx kNm    N kN
     0.0  3544.4      79.4      0.0       0.0  -1963.5     -79.4     0.0
    23.9  3231.2      74.9   -413.9      -2.9  -1780.4     -84.4   466.3
    44.1  2954.3      69.7   -929.4      -5.9  -1744.6     -87.6   780.6
    61.1  2686.3      60.0  -1197.0     -12.4  -1682.7     -91.8  1224.0
    74.6  2401.0      43.3  -1394.1     -23.6  -1580.5     -90.9  1814.0
    90.9  1814.0      23.6  -1580.5     -43.3  -1394.1     -74.6  2401.0
    91.8  1224.0      12.4  -1682.7     -60.0  -1197.0     -61.1  2686.3
    87.6   780.6       5.9  -1744.6     -69.7   -929.4     -44.1  2954.3
    84.4   466.3       2.9  -1780.4     -74.9   -413.9     -23.9  3231.2

Capacity with 25 mm bars: thrust N against My
N kN 3544.4                               ...*...
                                    .*....   |   ....*.
                              *.....         |         .....*
                        *.....               |               .....*
                    ....                     |                     ....
                 ..*                         |                         *..
               ..                            |                            ..
             *.                              |                              .*
             .                               |                               .
             *                               |                               *
              .                              |                              .
              *                              |                              *
               .*                            |                            *.
                .                            |                            .
             ----*---------------------------+---------------------------*----
                  .                          |                          .
                   *                         |                         *
                    .                        |                        .
                     *.                      |                      .*
                       .*....                |                ....*.
                             .*......*       |       *......*.
                                      ...*.**|**.*...
    -1963.5                                  *
             -91.8                                                 My kNm 91.8

  My kNm    N kN    My kNm     N kN    My kNm     N kN    My kNm    N kN
     0.0  3544.4      79.4      0.0       0.0  -1963.5     -79.4     0.0
    23.9  3231.2      74.9   -413.9      -2.9  -1780.4     -84.4   466.3
    44.1  2954.3      69.7   -929.4      -5.9  -1744.6     -87.6   780.6
    61.1  2686.3      60.0  -1197.0     -12.4  -1682.7     -91.8  1224.0
    74.6  2401.0      43.3  -1394.1     -23.6  -1580.5     -90.9  1814.0
    90.9  1814.0      23.6  -1580.5     -43.3  -1394.1     -74.6  2401.0
    91.8  1224.0      12.4  -1682.7     -60.0  -1197.0     -61.1  2686.3
    87.6   780.6       5.9  -1744.6     -69.7   -929.4     -44.1  2954.3
    84.4   466.3       2.9  -1780.4     -74.9   -413.9     -23.9  3231.2

Capacity with 25 mm bars: My against Mx at 4000.0 kN
No balance was found for a part of this curve.

Load cases with 25 mm bars
#  Case   Thrust kN  Mx kNm  My kNm  Share  Result  Axis angle  Depth mm
1  light     1500.0    40.0     0.0  58.8%  passes        0.0°     265.1

Bar sizes
 Size  Steel mm²  Steel  Worst case  Share  Result
25 mm       1963  2.18%           1  58.8%  passes

Recommended: 25 mm bars.
