# Reviews

## 2027-01-07, at 033280c
I found one bug, which is of speed. I found no wrong share, recommendation or refusal, and no panic.

### Bug: a measured concrete curve takes minutes
**Input.** The first example, with a concrete curve such as a testing machine logs: 1000 points, a peak of 30 MPa, and a ripple of 0.05 MPa.

    python3 - > /tmp/measured.json <<'END'
    import json
    column = json.load(open("examples/column.json"))
    column["concrete"] = [[0, 0]]
    for i in range(1, 1001):
        x = 1.75 * i / 1000
        stress = 60 * x / (1 + x * x) + 0.05 * (-1) ** i
        column["concrete"].append([round(0.002 * x, 8), round(stress, 3)])
    print(json.dumps(column))
    END
    out/colcap /tmp/measured.json

**Right answer.** The report, in seconds. The engineer supplies the curves, nothing limits their points, and there are only eight bars and four load cases. Without the ripple, the same 1000 points take 8 s and give the same table of cases and the same table of sizes. README.md keeps "over a minute" for far-fetched curves with abrupt steps, and a test record is neither.

**What it did.** The release build took 161 s, and then recommended 20 mm bars, rightly. Random noise of 0.05 MPa in place of the ripple took 105 s, and 500 rippled points took 43 s. With `--size 40`, which is refused and so draws no curves, it takes 3 s.

### For the owner to decide
README.md or NOTES.md allows each of these, but they could hurt a user.

1. **Steel with a yield plateau often gets no moment curve under uplift.** Take the first example, with these fields replaced:

       "outline": [[0, 0], [1200, 0], [1200, 250], [250, 250], [250, 700], [0, 700]],
       "bars": [[60, 60], [1140, 60], [1140, 190], [190, 190], [190, 640], [60, 640]],
       "bar_sizes": [25],
       "steel": [[0, 0], [0.0021, 420], [0.01, 420], [0.04, 546], [0.1, 588]],
       "loads": [{"name": "uplift", "thrust": -350, "mx": 50}]

   The case passes at 51.8%, but in place of My against Mx there's `No balance was found for a part of this curve.` The section has a capacity all the way round: load cases at that thrust cross 100% without a jump in each of 3600 directions, as at Mx = 176.3 and -325.6, and My = 362.0 and -520.5 kNm. My own model agrees on those four. The curve is left out at 22 of the 44 thrusts from 0 to -1075 kN in steps of 25, and at none without the point `[0.01, 420]`. The first example's own section loses it too, with this steel, 25 mm bars and `--thrust -2078`. This is ordinary hot-rolled steel. Should the curve be drawn from the points that can be found?
2. **A member's case can pass where less of it fails.** The last ticket settled this, and it's as README.md says. Take the first example's materials, 300 × 500 mm, and 32 mm bars at x = 60, 120, 180 and 240 on y = 440, and x = 60 and 240 on y = 60. Give it lengths of 10,500 and 0, no eccentricities, and moduli of 6000 and 200,000. Then 4700 kN and 100 kNm with `cmx` 0.02 pass at 98.2%, and 97% of that load fails at 100.7%. It was the only one of 3712 nearby trials that did so.
3. **Eight nudges can miss a way, so a share can read too low.** NOTES.md accepts this. I couldn't get the 10% that README.md gives: of 4983 cases with falling curves, turning the drawing moved one by more than 0.2% of its share, beyond rounding. That went from 54.9% to 55.2%, and had its bars in one line.

### What I tried
- **Shares:** 600 random columns (rectangles, walls, circles, triangles, L, T and U shapes, and lone or one-sided bars), with nine kinds of concrete curve and seven of steel. No case read `no balance`. I compared 2140 cases with a fiber model of my own, and all but five agreed to 1.5%. Three of those agreed with a finer mesh. In the other two, both plain tension, a hand calculation gives the program's share.
- **Members and the least steel together:** 445 random columns with five sizes each, against separate arithmetic for fit, buckling, bowing, `too light`, the size that's shown, the last line and the exit code. All agreed, and a mirrored and moved drawing gave the same table of sizes.
- **Curves:** the printed points of about 180 columns, given back as load cases. They read within 2% of 100%, but for a few whose moments are so small that printing to 0.1 kNm matters.
- **Edges:** `least_steel` at 0, 100 and either side of a size's percentage; cover and overlap 0.002 and 0.004 mm short; bars in and beside a notch; a hollow section drawn with a slit; all but rigid curves; loads from 1e-300 to 1e12.
- **Files:** repeated fields and sizes, nulls and wrong types, control characters in names, a byte order mark, a file that's cut short, doubled or linked, a folder, a full disk, and the report piped back in.
- **Size:** 10,000 cases with three sizes took 13 s, a 360-corner circle with 40 bars 6 s, and a smooth curve of 3500 points 48 s.
