# Notes

## Open questions about the spec
None.

## Rules that must always hold
1. A bar size is recommended only if it has the least steel and every load case passes with it, and no lighter listed size would do.
2. A load case passes only if the section really carries it, and all of the way up from nothing: the forces balance, and no material is strained past the end of its curve. With a member, the case mustn't buckle, and that goes for each check's design load.
3. Concrete never carries tension.
4. Bars that overlap or lack cover by more than 0.002 mm are refused by number. A bar that I placed with the required cover and clear of the others is never refused.
5. The results list every load case once, in the order that I gave them.
6. The answer doesn't depend on where I drew the section or which way round I listed its corners, and whether a curve is drawn doesn't depend on the order of my bars. Turning or mirroring a drawing together with its loads changes no share, beyond the limits in README.md. With a member, that goes for mirroring and quarter turns, if the factors, lengths and eccentricities go with the drawing.
7. Adding a member never lowers a case's share, and never makes a failing case pass.
8. The least steel changes no share.
9. No curve shows more than 101% of the capacity at a point or at the middle of a line, or less than 85%, unless it says that it's rough.

## Other rules
These are the ones that neither SPEC.md nor README.md gives.

**The file**
- A file needs a bar, a size and a load case. An unknown field is refused, and so is tension in the concrete's curve.
- Lengths go up to 100 m, strains to 1, stresses to 1,000,000 MPa and loads to 1e12. A cover or a diameter with more than three decimal places is refused.
- A curve's strains must rise by at least 1e-9, so write a stress block's step as a steep ramp.
- An outline may repeat its first corner at the end. One that touches itself is refused, as one that crosses itself is.
- A `null` member is no member, but a `null` for `cmx` or `cmy` is refused. So is either of them without a member, even if it's 1.

**The capacity**
- A bar's area is that of its circle. Its steel acts at its center, and the concrete that it displaces is deducted over the whole circle.
- For a wholly squeezed section, the concrete's limit runs from the crushing strain to the squash strain as with Eurocode 2's pivot C.
- Of level peaks, the first gives the axis.
- An unstable balance doesn't count. With bars near the middle and a curve that falls, an evenly squeezed section can give way by bending while an even strain would still carry more. The bent section's peak is then the capacity.

**The results**
- A share is rounded to the nearest 0.1%, but an overload reads at least 100.1%. Passing is decided before rounding.
- A misplaced bar refuses only the sizes at which it doesn't fit.
- A size that fails or is refused reads `FAILS` or `refused`, however little steel it has.
- If no size is recommended, the curves and cases are shown for the lightest that passes, or else for the size whose worst case is least bad.
- If every size that passes is too light, the last line is `No size is recommended: none has enough steel.` But if some size has enough, it's `No size is recommended: none with enough steel fits and passes every load case.`

**The curves**
- The load cases and the exit code don't depend on the curves.
- There's no moment curve beyond the most thrust that an evenly stretched or squeezed section carries. With uneven bars, a bent section can carry a little more, so a case can pass at a thrust that has no curve.
- The loads with no balance that leave a curve out are a quarter of those that are tried, at each of three distances from its center.
- Where no material's curve falls, a point of the moment curve that would be rated as an overload is drawn in towards the curve's middle, until it's at its limit. Where one falls, the points are put just inside 100%, so that none would read 100.1% as a load case.
- Where the share jumps past 100% and no point can be put on the capacity, the curve's point there is the last load that passes.

**A member**
- A case that buckles has no check, design moments, axis or X. For the worst case and the nearest miss, buckling is worse than any share or `no balance`, and ranks by the thrust divided by the buckling thrust.
- A case also buckles within a float's rounding below the buckling thrust, or under any thrust on a slanting sliver whose stiffness across it is lost to rounding.
- `Buckling kN` is blank for a refused size. It's `none` if both lengths are 0, or so short that a float can't hold the thrust.
- A least moment that's within one part in 1e14 of the factored one doesn't exceed it, so a tie on paper is a tie.
- Among a case's checks, `no balance` is highest. A later check takes over only if it's higher by more than one part in 100,000, or fails where the earlier passes.
