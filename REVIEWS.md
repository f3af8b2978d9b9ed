# Reviews

## 2027-01-09, of 2076dcb

**No bug found.**

### What was tried
- About 7,400 small lists, with up to 150 recipes each, against a brute-force model in Python's fractions. That covered `find` and `list`, with and without `--within` and `--percent`. They had ties, differences 2,000 places down, energies of `1e999`, formulas of 10,000 atoms, recipes on or just off a boundary, traces, and names such as `1/2`, `50.00%` and `Å`. Every line matched.
- About 12,000 crowded grids of up to 500 compounds, many with flat faces, each compiled in two orders. The answers were the same, and no search strayed.
- Lists of 20,000 compounds in over a dozen shapes, for speed. A million recipes with `--percent` took 0.1 to 0.5 s, or 1.9 s with 100 digits in every amount.
- An index that was cut or changed at each byte, which was always refused, and one from before `list`. Links, two compiles at once, a slow reader, full or closed output, piping or appending the program into itself, and recipes that were replaced or truncated during a run.
- Malformed numbers, line endings, and options in odd places.

### For the owner to decide
These follow from limits that README.md or NOTES.md give, but could hurt a user. "The magnets" are README.md's first list.

1. **A list that's cut short compiles without a warning.** Add `Fe2B 0 2 1 -0.35` to the magnets, and lose the last two bytes. It's read as `-0.3`, and `2 14 1` gives `Nd2Fe14B 1` in place of `Fe 12/17 Fe2B 3/17 Nd 2/17`, with exit code 0. README.md only warns of this for recipes. Should a last line with no newline get a warning?
2. **Recipes that change during a run can give an answer to a recipe that nobody wrote.** A file of 300,000 lines of `0.125 0.75 0.125` was overwritten in place, with 500,000 of `0.5 0.25 0.25`. `find` answered some of each, and stopped at the old size, in the middle of a line. So its last answer was `Fe 1/3 Nd 2/3`, for `0.5 0.25 0`, with exit code 0. A file that was replaced by renaming did no harm. Should a change of size be reported?
3. **A compound whose name begins with `#` is dropped as a comment.** Add `#7 0 2 1 -0.35` to the magnets, and `2 14 1` still gives `Nd2Fe14B 1`. The only sign is the count in `compile`'s summary.
4. **`find --within` can take minutes with a wide limit, when some 20,000 compounds are stable.** Both lists here are artificial.
   - Once the margins outgrow the 256 MB that's kept, the recipes' order matters. Take every formula of 200 atoms, with the energy (a² + b² + c²) / 40000 − 1, and `--within 0.015`. A million random recipes were half done after 570 s. Sorted by their share of the first element, they took 115 s, for 17 GB of answers.
   - One recipe at a crowded corner took 193 s, where README.md's example took 45 s. Take the elements at 0, `X 1 1 1 -5`, and for each pair of elements every formula of 6,667 atoms, with the energy −x(1 − x) for a share x. The recipe is `1 1 1`, with `--within 100`. It took 0.1 s with `--within 0.1`, and 1.6 s with 2,100 compounds.
5. **Any file that begins with `PHASEMAP` is taken for an index.** `compile` replaced a text file that read `PHASEMAP notes: my results`.
6. **A trace can move a round figure.** With only the elements A, B and C, `1e-9 50 50` gives `A 0.01% B 50.00% C 49.99%`. That follows from the open question in NOTES.md, and shows in tables that are pasted.
