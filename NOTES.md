# Notes

## Open questions about the spec
SPEC.md is a brief. These choices change the answers, so the owner should confirm them.

- **What is "the share of capacity"?** Here the thrust and both moments grow together until the section reaches its limit, and the share is the load divided by that limit. The other usual measure, moment over moment capacity at a fixed thrust, gives other percentages, and none for pure thrust.
- **When is the section at its limit?** When the concrete or a bar reaches the last strain on its curve, or a wholly squeezed section reaches the concrete's squash strain. If a curve falls steeply after its peak, the section may carry more before it gets there. That isn't counted.
- **Which design code?** None. There are no safety factors, minimum eccentricity, slenderness effects, steel ratios or clear spacing. The engineer puts factors in the curves and the loads.
- **May bars differ in size?** No. "The lightest listed bar size" is taken to be one diameter for every bar.
- **Does one misplaced bar refuse the whole file?** No. It refuses each size at which it overlaps or lacks cover, and the other sizes are still tried.

## Rules that must always hold
1. A bar size is recommended only if every load case passes with it, and no lighter listed size would do.
2. A load case passes only if the section can really carry it: the forces balance, and no material is strained past the end of its curve.
3. Concrete never carries tension.
4. Bars that overlap or lack cover are refused by number, and bars that fit are never refused.
5. The results list every load case once, in the order that I gave them.
6. The answer doesn't depend on where I drew the section, or which way round I listed its corners.
