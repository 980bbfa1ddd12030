# Notes

## Open questions about the spec
SPEC.md is a brief. These choices change the answers, so the owner should confirm them.

- **What is "the share of capacity"?** Here the thrust and both moments grow together until the section reaches its limit, and the share is the load divided by that limit. The other usual measure, moment over moment capacity at a fixed thrust, gives other percentages, and none for pure thrust.
- **When is the section at its limit?** When the concrete or a bar reaches the last strain on its curve, or a wholly squeezed section reaches the concrete's squash strain. If a curve falls steeply after its peak, the section may carry more before it gets there. That isn't counted.
- **Which limit counts if there are several?** A growing load can meet the limit more than once, mostly where a curve falls after its peak or has a step. The lowest that eight searches find is used, and a lower one may be missed. So there a share can differ from the moment curve, or change if the drawing is rotated. In random sections, under one load in a thousand was affected with usual curves, by up to 3%, or by 15% with steel that weakens before it breaks. Concrete that loses most of its strength is affected more. Rule 2 doesn't depend on this, since a passing load is balanced in its own right.
- **Which design code?** None. There are no safety factors, minimum eccentricity, slenderness effects, steel ratios or clear spacing. The engineer puts factors in the curves and the loads.
- **May bars differ in size?** No. "The lightest listed bar size" is taken to be one diameter for every bar.
- **Does one misplaced bar refuse the whole file?** No. It refuses each size at which it overlaps or lacks cover, and the other sizes are still tried.

## Rules that must always hold
1. A bar size is recommended only if every load case passes with it, and no lighter listed size would do.
2. A load case passes only if the section can really carry it: the forces balance, and no material is strained past the end of its curve.
3. Concrete never carries tension.
4. Bars that overlap or lack cover are refused by number, and bars that fit are never refused.
5. The results list every load case once, in the order that I gave them.
6. The answer doesn't depend on where I drew the section, or which way round I listed its corners.

## Other rules
- Bars may touch, and may have exactly the required cover. A refused bar is listed once, with its first fault: outside, then cover, then overlap.
- A bar's area is that of its circle. Its steel acts at its center, and the concrete that it displaces is deducted over the whole circle.
- Steel's last strain is its limit in compression as well as in tension. For a wholly squeezed section, the concrete's limit runs from the crushing strain to the squash strain as with Eurocode 2's pivot C.
- Positions are rounded to 0.001 mm. A cover or a diameter with more places is refused.
- Lengths go up to 100 m, strains to 1, stresses to 1,000,000 MPa and loads to 1e12. A curve's strains must rise by at least 1e-9, so write a stress block's step as a steep ramp.
- An outline may repeat its first corner at the end. One that crosses or touches itself is refused.
- A file needs a bar, a size and a load case. An unknown field is refused, and so is tension in the concrete's curve.
- A share is rounded to the nearest 0.1%, but an overload reads at least 100.1%. Passing is decided before rounding.
- If no size passes, the curves and cases are shown for the size whose worst share is least.
- The moment curve is at the worst case's thrust by default. There's none at or beyond the thrust of an evenly stretched or squeezed section.
- If a point of a curve can't be balanced, that curve is left out and the report says so. The load cases and the exit code don't depend on the curves.
