Section of 240000 mm² with 8 bars. Moments are about its centroid, (200.0, 300.0).

Capacity with 25 mm bars: thrust N against Mx
N kN 6292.3                                ..*..
                                       ..*.  |  .*..
                                   ..*.      |      .*..
                               ..*.          |          .*..
                            ..*              |              *..
                         ...                 |                 ...
                      ..*                    |                    *..
                    ..                       |                       ..
                  .*                         |                         *.
               ...                           |                           ...
              *                              |                              *
              .                              |                              .
             *                               |                               *
              .                              |                              .
               .                             |                             .
                *                            |                            *
                 ...*                        |                        *...
             --------...*--------------------+--------------------*...--------
                         ....*               |               *....
                              ..*.           |           .*..
                                  ...*.      |      .*...
                                       ..*.  |  .*..
    -1708.2                                ..*..
             -638.9                                               Mx kNm 638.9

  Mx kNm    N kN    Mx kNm     N kN    Mx kNm     N kN    Mx kNm    N kN
     0.0  6292.3     638.9   1764.3       0.0  -1708.2    -638.9  1764.3
    88.4  5986.0     573.3    760.2     -86.5  -1391.4    -609.0  2713.0
   167.7  5620.1     498.5    327.3    -162.7  -1084.9    -528.5  3523.2
   240.4  5283.2     426.2      0.0    -256.1   -707.1    -429.1  4281.6
   308.6  4967.4     324.1   -429.8    -324.1   -429.8    -308.6  4967.4
   429.1  4281.6     256.1   -707.1    -426.2      0.0    -240.4  5283.2
   528.5  3523.2     162.7  -1084.9    -498.5    327.3    -167.7  5620.1
   609.0  2713.0      86.5  -1391.4    -573.3    760.2     -88.4  5986.0

Capacity with 25 mm bars: thrust N against My
N kN 6292.3                                ..*..
                                      ..*..  |  ..*..
                                  ..*.       |       .*..
                              ..*.           |           .*..
                           ..*               |               *..
                        ...                  |                  ...
                      .*                     |                     *.
                    ..                       |                       ..
                  *.                         |                         .*
                ..                           |                           ..
              *.                             |                             .*
              .                              |                              .
             .                               |                               .
             *.                              |                              .*
               .                             |                             .
                .*                           |                           *.
                  ...*                       |                       *...
             ---------..*--------------------+--------------------*..---------
                         ....*               |               *....
                              ..*.           |           .*..
                                  ..*.       |       .*..
                                      ..*..  |  ..*..
    -1708.2                                ..*..
             -398.9                                               My kNm 398.9

  My kNm    N kN    My kNm     N kN    My kNm     N kN    My kNm    N kN
     0.0  6292.3     398.9   1652.3       0.0  -1708.2    -398.9  1652.3
    58.7  5956.0     348.8    693.9     -57.9  -1398.1    -385.7  2577.1
   111.0  5577.9     303.5    298.9    -107.1  -1071.0    -340.2  3401.6
   158.8  5234.2     263.6      0.0    -164.8   -682.7    -280.0  4190.4
   203.5  4913.1     205.2   -408.2    -205.2   -408.2    -203.5  4913.1
   280.0  4190.4     164.8   -682.7    -263.6      0.0    -158.8  5234.2
   340.2  3401.6     107.1  -1071.0    -303.5    298.9    -111.0  5577.9
   385.7  2577.1      57.9  -1398.1    -348.8    693.9     -58.7  5956.0

Capacity with 25 mm bars: My against Mx at 1800.0 kN, with case 3 as X
My kNm 403.7                               ...*...
                                      ...*.   |   .*...
                                  ..*.        |        .*..
                               *..            |            ..*
                            ...               |               ...
                         ..*                  |                  *..
                      *..                     |                     ..*
                    ..                        |                        ..
                  *.                          |                          .*
                ..                            |                            ..
               *                              |                              *
              *-------------------------------+-------------------------------*
               *                              |                              *
                ..                            |                            ..
                  *.                          |                          .*
                    ..                        |                        ..
                      *..                     |                     ..*
                         ..*                  |                  *..
                            ...               |               ...
                               *..            |         X  ..*
                                  ..*.        |        .*..
                                      ...*.   |   .*...
      -403.7                               ...*...
              -640.5                                               Mx kNm 640.5

  Mx kNm  My kNm    Mx kNm  My kNm    Mx kNm  My kNm    Mx kNm  My kNm
   640.5     0.0       0.0   403.7    -640.5     0.0       0.0  -403.7
   620.3    49.3     -95.4   379.7    -620.3   -49.3      95.4  -379.7
   553.8   111.6    -195.6   334.7    -553.8  -111.6     195.6  -334.7
   474.6   171.7    -291.3   286.5    -474.6  -171.7     291.3  -286.5
   385.8   231.6    -385.8   231.6    -385.8  -231.6     385.8  -231.6
   291.3   286.5    -474.6   171.7    -291.3  -286.5     474.6  -171.7
   195.6   334.7    -553.8   111.6    -195.6  -334.7     553.8  -111.6
    95.4   379.7    -620.3    49.3     -95.4  -379.7     620.3   -49.3

Load cases with 25 mm bars
#  Case        Thrust kN  Mx kNm  My kNm  Share  Result  Axis angle  Depth mm
1  gravity        4200.0    90.0    60.0  74.9%  passes     outside
2  wind north     2400.0   520.0    80.0  93.1%  passes      -26.3°     425.7
3  wind east      1800.0   210.0  -300.0  93.3%  passes       72.0°     298.1
4  uplift         -450.0   120.0     0.0  53.7%  passes        0.0°      51.1

Bar sizes
 Size  Steel mm²  Steel  Worst case   Share  Result
16 mm       1608  0.67%           3  129.4%  FAILS
20 mm       2513  1.05%           3  111.1%  FAILS
25 mm       3927  1.64%           3   93.3%  passes
32 mm       6434  2.68%           2   76.8%  passes
40 mm      10053  4.19%                      refused

40 mm bars are refused:
  bar 1 has less than 40 mm of cover at edge 1
  bar 2 has less than 40 mm of cover at edge 1
  bar 3 has less than 40 mm of cover at edge 1
  bar 4 has less than 40 mm of cover at edge 2
  bar 5 has less than 40 mm of cover at edge 2
  bar 6 has less than 40 mm of cover at edge 3
  bar 7 has less than 40 mm of cover at edge 3
  bar 8 has less than 40 mm of cover at edge 4

Recommended: 25 mm bars.
