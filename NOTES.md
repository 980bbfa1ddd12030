# Notes

## Open questions about the spec
Both arise only where a material's curve falls.

- **Does a balance count if it's unstable?** No. With bars near the middle, an evenly squeezed section can give way by bending while an even strain would still carry more. The slightest eccentricity would set that off, so the bent section's peak is the capacity, and it's lower than a hand calculation with even strain. The alternative would give a turned drawing another share.
- **Which way does a section go if it has a choice?** It's nudged to eight sides, and the weakest outcome counts. Those can miss a way through a dip, chiefly when several bars drop at once under a nearly central load. Then a turned drawing can get another share: in about one of 20,000 trials with harsh curves, by up to 10%. With all bars in one line and concrete on a level stretch, rounding the positions can also move a share by a few percent. The alternative for the first is to end the capacity at any such fork, which would discount dips that the section recovers from.

## Rules that must always hold
1. A bar size is recommended only if every load case passes with it, and no lighter listed size would do.
2. A load case passes only if the section really carries it, and all of the way up from nothing: the forces balance, and no material is strained past the end of its curve.
3. Concrete never carries tension.
4. Bars that overlap or lack cover by more than 0.002 mm are refused by number. A bar that I placed with the required cover and clear of the others is never refused.
5. The results list every load case once, in the order that I gave them.
6. The answer doesn't depend on where I drew the section, or which way round I listed its corners.
7. Turning or mirroring a drawing together with its loads changes no share, beyond rounding.

## Other rules
- The thrust and both moments grow together, and the share is the load divided by the capacity in that direction.
- The capacity is the most that the section carries as the load grows from nothing, up to the first strain limit that it meets. A peak before that limit is the capacity, unless the section recovers from the dip and carries more within the limits. A weaker state after the peak never counts. Of level peaks, the first gives the axis.
- A strain limit is met when the concrete or a bar reaches the last strain on its curve, or a wholly squeezed section reaches the concrete's squash strain.
- No design code is built in: there are no safety factors, minimum eccentricity, slenderness effects, steel ratios or clear spacing.
- All bars have one size. A misplaced bar refuses only the sizes at which it doesn't fit.
- Bars may touch, and may have exactly the required cover. A refused bar is listed once, with its first fault: outside, then cover, then overlap.
- A bar's area is that of its circle. Its steel acts at its center, and the concrete that it displaces is deducted over the whole circle.
- Steel's last strain is its limit in compression as well as in tension. For a wholly squeezed section, the concrete's limit runs from the crushing strain to the squash strain as with Eurocode 2's pivot C.
- Positions are rounded to 0.001 mm. A cover or a diameter with more places is refused.
- Lengths go up to 100 m, strains to 1, stresses to 1,000,000 MPa and loads to 1e12. A curve's strains must rise by at least 1e-9, so write a stress block's step as a steep ramp.
- An outline may repeat its first corner at the end. One that crosses or touches itself is refused.
- A file needs a bar, a size and a load case. An unknown field is refused, and so is tension in the concrete's curve.
- A share is rounded to the nearest 0.1%, but an overload reads at least 100.1%. Passing is decided before rounding.
- If no size passes, the curves and cases are shown for the size whose worst share is least.
- The moment curve is at the worst case's thrust by default. Where no material's curve falls, a point of it that would be rated as an overload is drawn in towards the curve's middle, until it's at its limit. Where one falls, each point of all three curves would read 100.0% as a load case.
- There's no moment curve beyond the most thrust that an evenly stretched or squeezed section carries. With uneven bars, a bent section can carry a little more, so a case can pass at a thrust that has no curve.
- If a point of a curve can't be balanced, that curve is left out and the report says so. So is a moment curve whose middle is an overload, or one with a point whose share jumps past 100% as it's drawn in or out. The load cases and the exit code don't depend on the curves.
