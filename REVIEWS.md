# Reviews

## 2027-01-07, at dec30d9 (a second review)
I looked where the review below didn't, and found one small bug: a curve that's left out. I found no wrong share, recommendation or refusal, and no panic. The code hasn't changed, so that review's bug is still open.

Each input is the first example, with the fields that are given replaced.

### Bug: some plain rectangles get no moment curve at zero thrust
**Input.**

    "outline": [[0, 0], [300, 0], [300, 750], [0, 750]],
    "bars": [[60, 60], [60, 690], [150, 60], [150, 690], [240, 60], [240, 690]],
    "bar_sizes": [25],
    "loads": [{"name": "bending", "mx": 300}]

**Right answer.** My against Mx at 0 kN, reaching Mx = ±413.9 and My = ±141.3 kNm, as the same report's two thrust curves do at 0 kN. The program draws just that with `--thrust 0.001` or `--thrust -0.001`, or at 0 kN with the bars listed in reverse. Given back as load cases with no thrust, the 32 points of the curve at 0.001 kN all read 100.0% or 100.1%. NOTES.md leaves a curve out if a point can't be balanced, its middle is an overload, or a share jumps. None of those is so here: the section is symmetric, and neither material's curve falls.

**What it did.** In place of the curve it printed `No balance was found for a part of this curve.` The case rightly passes at 72.5%. With the first example's own loads, `--thrust 0` loses the curve too. It's rare: one of 1560 rectangles in a grid of usual sizes, and one more among 1500 random draws (550 × 500 mm, with twelve 16 mm bars).

### For the owner to decide
README.md vouches only for a curve's 32 points, and says to go by a case's share. But the points can be so sparse under tension that a thrust curve misleads, with no warning.

1. **The curve can miss most of the capacity under uplift.** With `"bars": [[56, 56], [200, 56], [344, 56]]` and `"bar_sizes": [12]`, N against Mx goes no lower than -51.1 kN. Yet the bars yield at -147.6 kN and 36.0 kNm, by hand, and a case of -140 kN and 34.2 kNm passes at 94.9%. The curve goes straight from (78.8, 0.0) to (7.7, -51.1), and cuts off that whole corner.
2. **With bars that don't yield, it can show more than there is.** Take a wall with `"outline": [[0, 0], [200, 0], [200, 4500], [0, 4500]]`, and 10 mm bars at x = 60 and 140 on y = 60, 790 and so on up to 4440. Give it glass fiber bars, `"steel": [[0, 0], [0.015, 750]]`, and no `squash_strain`. N against Mx has no point between (0.0, -824.7) and (-1269.0, 0.0). A case of -400 kN and -600 kNm is inside that line, and fails at 113.4%.

Should the curves have more points under tension?

### What I tried
- **A fall of 0.001 MPa at a curve's end,** which switches the way that a capacity is found: 12,000 cases on 400 columns, with and without it. They agreed to 0.3% of the share, beyond rounding, but for six that moved by up to 2%. Those had all bars in one line and level concrete, a limit that README.md gives.
- **Loads near the capacity:** 400 columns with nine kinds of concrete (confined, spalling, high strength, a slack toe) and seven of bar (necking, an upper yield point, rupture, strand, glass fiber). Their cases above 15%, scaled to 3, 50, 90, 98, 99.5 and 101%, read so to within half a point, and none read `no balance`. Three with an upper yield point lost the moment curve under uplift, like the first item for the owner below.
- **The axis's angle and depth:** I worked 961 printed pairs back to forces with a strip model of my own. Each gave the case's capacity to 3%, six of them only after allowing for the printed rounding.
- **The same column, described another way:** 300 columns with the bars shuffled, extra corners along an edge, extra points along the curves, and at ten times the size. No share moved by more than 0.2% of itself, beyond rounding.
- **Between a curve's points:** the middle of each line as a load case, on 400 columns. That gave the two items above.
- **Options and text:** `--thrust` at and near each end of its range, and negative, tiny or not a number; `--size` spelled in several ways, repeated and refused; numbers as scripts write them; wide, right-to-left and forged names; an empty load case.
- **Size:** a noisy steel curve of 1000 points took 10 s, 2000 bars 7 s, 10,000 corners 34 s, and 300 sizes under 1 s.

## 2027-01-07, at 033280c
I found one bug, which is of speed. I found no wrong share, recommendation or refusal, and no panic.

### Bug: a measured concrete curve takes minutes
**Input.** The first example, with a concrete curve such as a testing machine logs: 1000 points, a peak of 30 MPa, and a ripple of 0.05 MPa.

    python3 - > /tmp/measured.json <<'END'
    import json
    column = json.load(open("examples/column.json"))
    column["concrete"] = [[0, 0]]
    for i in range(1, 1001):
        x = 1.75 * i / 1000
        stress = 60 * x / (1 + x * x) + 0.05 * (-1) ** i
        column["concrete"].append([round(0.002 * x, 8), round(stress, 3)])
    print(json.dumps(column))
    END
    out/colcap /tmp/measured.json

**Right answer.** The report, in seconds. The engineer supplies the curves, nothing limits their points, and there are only eight bars and four load cases. Without the ripple, the same 1000 points take 8 s and give the same table of cases and the same table of sizes. README.md keeps "over a minute" for far-fetched curves with abrupt steps, and a test record is neither.

**What it did.** The release build took 161 s, and then recommended 20 mm bars, rightly. Random noise of 0.05 MPa in place of the ripple took 105 s, and 500 rippled points took 43 s. With `--size 40`, which is refused and so draws no curves, it takes 3 s.

### For the owner to decide
README.md or NOTES.md allows each of these, but they could hurt a user.

1. **Steel with a yield plateau often gets no moment curve under uplift.** Take the first example, with these fields replaced:

       "outline": [[0, 0], [1200, 0], [1200, 250], [250, 250], [250, 700], [0, 700]],
       "bars": [[60, 60], [1140, 60], [1140, 190], [190, 190], [190, 640], [60, 640]],
       "bar_sizes": [25],
       "steel": [[0, 0], [0.0021, 420], [0.01, 420], [0.04, 546], [0.1, 588]],
       "loads": [{"name": "uplift", "thrust": -350, "mx": 50}]

   The case passes at 51.8%, but in place of My against Mx there's `No balance was found for a part of this curve.` The section has a capacity all the way round: load cases at that thrust cross 100% without a jump in each of 3600 directions, as at Mx = 176.3 and -325.6, and My = 362.0 and -520.5 kNm. My own model agrees on those four. The curve is left out at 22 of the 44 thrusts from 0 to -1075 kN in steps of 25, and at none without the point `[0.01, 420]`. The first example's own section loses it too, with this steel, 25 mm bars and `--thrust -2078`. This is ordinary hot-rolled steel. Should the curve be drawn from the points that can be found?
2. **A member's case can pass where less of it fails.** The last ticket settled this, and it's as README.md says. Take the first example's materials, 300 × 500 mm, and 32 mm bars at x = 60, 120, 180 and 240 on y = 440, and x = 60 and 240 on y = 60. Give it lengths of 10,500 and 0, no eccentricities, and moduli of 6000 and 200,000. Then 4700 kN and 100 kNm with `cmx` 0.02 pass at 98.2%, and 97% of that load fails at 100.7%. It was the only one of 3712 nearby trials that did so.
3. **Eight nudges can miss a way, so a share can read too low.** NOTES.md accepts this. I couldn't get the 10% that README.md gives: of 4983 cases with falling curves, turning the drawing moved one by more than 0.2% of its share, beyond rounding. That went from 54.9% to 55.2%, and had its bars in one line.

### What I tried
- **Shares:** 600 random columns (rectangles, walls, circles, triangles, L, T and U shapes, and lone or one-sided bars), with nine kinds of concrete curve and seven of steel. No case read `no balance`. I compared 2140 cases with a fiber model of my own, and all but five agreed to 1.5%. Three of those agreed with a finer mesh. In the other two, both plain tension, a hand calculation gives the program's share.
- **Members and the least steel together:** 445 random columns with five sizes each, against separate arithmetic for fit, buckling, bowing, `too light`, the size that's shown, the last line and the exit code. All agreed, and a mirrored and moved drawing gave the same table of sizes.
- **Curves:** the printed points of about 180 columns, given back as load cases. They read within 2% of 100%, but for a few whose moments are so small that printing to 0.1 kNm matters.
- **Edges:** `least_steel` at 0, 100 and either side of a size's percentage; cover and overlap 0.002 and 0.004 mm short; bars in and beside a notch; a hollow section drawn with a slit; all but rigid curves; loads from 1e-300 to 1e12.
- **Files:** repeated fields and sizes, nulls and wrong types, control characters in names, a byte order mark, a file that's cut short, doubled or linked, a folder, a full disk, and the report piped back in.
- **Size:** 10,000 cases with three sizes took 13 s, a 360-corner circle with 40 bars 6 s, and a smooth curve of 3500 points 48 s.
