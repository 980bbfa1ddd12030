# Notes

## Open questions about the spec
SPEC.md is a brief. These choices change the answers, so the owner should confirm them.

- **What is "the share of capacity"?** Here the thrust and both moments grow together until the section reaches its limit, and the share is the load divided by that limit. The other usual measure, moment over moment capacity at a fixed thrust, gives other percentages, and none for pure thrust.
- **When is the section at its limit?** When the concrete or a bar reaches the last strain on its curve, or a wholly squeezed section reaches the concrete's squash strain. If a curve falls steeply after its peak, the section may carry more before it gets there. That isn't counted.
- **Which limit counts if there are several?** The lowest that's found, by eight searches and by following the load up from nothing. Where a curve falls after its peak, that can be a state that the section reaches only after its own peak. With concrete that falls to a fifth of its strength, a column that carries 3,477 kN when evenly squeezed is given about 1,740 kN. The searches can miss such a state, so there a share can change if the drawing is rotated or mirrored: by up to 10% in trials with steel that weakens, and by a third with concrete that falls to nothing. The alternative is to count only what the growing load meets, which would pass lighter bars.
- **Should the moment curve go past the thrust of an evenly stretched or squeezed section?** It doesn't. With uneven bars, a bent section can carry a little more, so a case can pass at a thrust that has no curve. The alternative is to trace the small loop that's there.
- **Which design code?** None. There are no safety factors, minimum eccentricity, slenderness effects, steel ratios or clear spacing. The engineer puts factors in the curves and the loads.
- **May bars differ in size?** No. "The lightest listed bar size" is taken to be one diameter for every bar.
- **Does one misplaced bar refuse the whole file?** No. It refuses each size at which it overlaps or lacks cover, and the other sizes are still tried.

## Rules that must always hold
1. A bar size is recommended only if every load case passes with it, and no lighter listed size would do.
2. A load case passes only if the section can really carry it: the forces balance, and no material is strained past the end of its curve.
3. Concrete never carries tension.
4. Bars that overlap or lack cover by more than 0.002 mm are refused by number. A bar that I placed with the required cover and clear of the others is never refused.
5. The results list every load case once, in the order that I gave them.
6. The answer doesn't depend on where I drew the section, or which way round I listed its corners.

## Other rules
- Bars may touch, and may have exactly the required cover. A refused bar is listed once, with its first fault: outside, then cover, then overlap.
- A bar's area is that of its circle. Its steel acts at its center, and the concrete that it displaces is deducted over the whole circle.
- Steel's last strain is its limit in compression as well as in tension. For a wholly squeezed section, the concrete's limit runs from the crushing strain to the squash strain as with Eurocode 2's pivot C.
- Positions are rounded to 0.001 mm. A cover or a diameter with more places is refused.
- Lengths go up to 100 m, strains to 1, stresses to 1,000,000 MPa and loads to 1e12. A curve's strains must rise by at least 1e-9, so write a stress block's step as a steep ramp.
- An outline may repeat its first corner at the end. One that crosses or touches itself is refused.
- A file needs a bar, a size and a load case. An unknown field is refused, and so is tension in the concrete's curve.
- A share is rounded to the nearest 0.1%, but an overload reads at least 100.1%. Passing is decided before rounding.
- If no size passes, the curves and cases are shown for the size whose worst share is least.
- The moment curve is at the worst case's thrust by default. A point of it that would be rated as an overload is drawn in towards the curve's middle, until it's at its limit.
- If a point of a curve can't be balanced, that curve is left out and the report says so. So is a moment curve whose middle is an overload, or one with a point whose share jumps past 100% as it's drawn in. The load cases and the exit code don't depend on the curves.
