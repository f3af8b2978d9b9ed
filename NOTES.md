# Notes

## Open questions about the spec
- **Is an energy per atom or per formula unit?** It's taken to be per atom, as the materials databases give it.
- **Are shares by atoms, by formula units or by weight?** They're by atoms, as recipes are. That's the one measure in which the shares both sum to one and reproduce the recipe without atomic weights.
- **Which compounds are named when several mixtures tie for the lowest energy?** One of them is chosen, by the rules on ties below.

## Rules that must always hold
1. My shares are exact fractions that are never negative, and they sum to one.
2. Mixing the named compounds in those shares gives back exactly my recipe.
3. I'm never told to expect a compound that's above the lowest surface.
4. A recipe that's exactly on a boundary gets no compound with a zero share.
5. Every possible mixture gets an answer.
6. A mistake in my input, or a damaged index, is reported. It's never rounded, skipped or turned into an answer.
