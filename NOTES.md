# Notes

## Open questions about the spec
None.

## Rules that must always hold
1. A bar size is recommended only if every load case passes with it, and no lighter listed size with enough steel would do. With a member, a case passes only if it doesn't buckle and every one of its checks passes.
2. A load case passes only if the section really carries it, and all of the way up from nothing: the forces balance, and no material is strained past the end of its curve. With a member, that goes for each check's design load.
3. Concrete never carries tension.
4. Bars that overlap or lack cover by more than 0.002 mm are refused by number. A bar that I placed with the required cover and clear of the others is never refused.
5. The results list every load case once, in the order that I gave them.
6. The answer doesn't depend on where I drew the section, or which way round I listed its corners.
7. Turning or mirroring a drawing together with its loads changes no share, beyond rounding and the limit of eight nudges below. With a member, that goes for mirroring and quarter turns, if the factors, lengths and eccentricities go with the drawing.
8. Adding a member never lowers a case's share, and never makes a failing case pass.
9. A recommended size never has less than the least steel.
10. The least steel changes no share, and without it every answer stays as it is.
11. No curve shows more than 101% of the capacity at a point or at the middle of a line, or less than 85%, unless it says that it's rough.
12. Whether a curve is drawn doesn't depend on the order of my bars.

## Other rules
- The thrust and both moments grow together, and the share is the load divided by the capacity in that direction.
- The capacity is the most that the section carries as the load grows from nothing, up to the first strain limit that it meets. A peak before that limit is the capacity, unless the section recovers from the dip and carries more within the limits. A weaker state after the peak never counts. Of level peaks, the first gives the axis.
- An unstable balance doesn't count. With bars near the middle and a curve that falls, an evenly squeezed section can give way by bending while an even strain would still carry more. The bent section's peak is then the capacity.
- Where a section has several ways through a dip, it's nudged to eight sides, and the weakest outcome counts. Eight are enough, though they can miss a way.
- A strain limit is met when the concrete or a bar reaches the last strain on its curve, or a wholly squeezed section reaches the concrete's squash strain.
- No design code is built in: there are no safety factors or clear spacing, and no limit on the steel but the file's `least_steel`. Slenderness and least eccentricity count only with a member.
- All bars have one size. A misplaced bar refuses only the sizes at which it doesn't fit.
- Bars may touch, and may have exactly the required cover. A refused bar is listed once, with its first fault: outside, then cover, then overlap.
- A bar's area is that of its circle. Its steel acts at its center, and the concrete that it displaces is deducted over the whole circle.
- Steel's last strain is its limit in compression as well as in tension. For a wholly squeezed section, the concrete's limit runs from the crushing strain to the squash strain as with Eurocode 2's pivot C.
- Positions are rounded to 0.001 mm. A cover or a diameter with more places is refused.
- Lengths go up to 100 m, strains to 1, stresses to 1,000,000 MPa and loads to 1e12. A curve's strains must rise by at least 1e-9, so write a stress block's step as a steep ramp.
- An outline may repeat its first corner at the end. One that crosses or touches itself is refused.
- A file needs a bar, a size and a load case. An unknown field is refused, and so is tension in the concrete's curve.
- A share is rounded to the nearest 0.1%, but an overload reads at least 100.1%. Passing is decided before rounding.
- If no size passes, the curves and cases are shown for the size whose worst case is least bad.
- A size that fails or is refused reads `FAILS` or `refused`, however little steel it has. Only one that passes can read `too light`.
- A size with enough steel that fails a load case or doesn't fit is passed over, for the lightest that has enough, fits and passes. If some size has enough but none of those will do, the lightest that passes is shown as `too light`, with exit code 1. The last line is then `No size is recommended: none with enough steel fits and passes every load case.`
- The moment curve is at the worst case's thrust by default. Where no material's curve falls, a point of it that would be rated as an overload is drawn in towards the curve's middle, until it's at its limit. Where one falls, each point of a curve that isn't rough would read 100.0% as a load case.
- A curve's table has four pairs of columns however many points it has, and is read down each in turn.
- There's no moment curve beyond the most thrust that an evenly stretched or squeezed section carries. With uneven bars, a bent section can carry a little more, so a case can pass at a thrust that has no curve.
- A curve is left out, and the report says so, if a quarter of the loads that are tried have no balance, at each of three distances from its center. So is a moment curve at a thrust where no load is found to pass. The load cases and the exit code don't depend on the curves.
- Where the share jumps past 100% and no point can be put on the capacity, the curve is rough, and its point there is the last load that passes. A line whose middle has no balance is rough too.
- A `null` member is no member, but a `null` for `cmx` or `cmy` is refused. So is either of them without a member, even if it's 1.
- Parts of a member's load aren't checked: each check's design load is rated along a straight line from nothing.
- A case that buckles has no check, design moments, axis or X. For the worst case and the nearest miss, buckling is worse than any share or `no balance`, and ranks by the thrust divided by the buckling thrust.
- A case also buckles within a float's rounding below the buckling thrust, or under any thrust on a slanting sliver whose stiffness across it is lost to rounding.
- `Buckling kN` is blank for a refused size. It's `none` if both lengths are 0, or so short that a float can't hold the thrust.
- A least moment that's within one part in 1e14 of the factored one doesn't exceed it, so a tie on paper is a tie.
- Among a case's checks, `no balance` is highest. A later check takes over only if it's higher by more than one part in 100,000, or fails where the earlier passes.
