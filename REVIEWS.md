# Reviews

## 2027-01-09, of 2076dcb

**No bug found.**

### What was tried
- About 7,400 small lists, with up to 150 recipes each, against a brute-force model in Python's fractions. That covered `find` and `list`, with and without `--within` and `--percent`. They had ties, differences 2,000 places down, energies of `1e999`, formulas of 10,000 atoms, recipes on or just off a boundary, traces, and names such as `1/2`, `50.00%` and `Å`. Every line matched.
- About 12,000 crowded grids of up to 500 compounds, many with flat faces, each compiled in two orders. The answers were the same, and no search strayed.
- Lists of 20,000 compounds in over a dozen shapes, for speed. A million recipes with `--percent` took 0.1 to 0.5 s, or 1.9 s with 100 digits in every amount.
- An index that was cut or changed at each byte, which was always refused, and one from before `list`. Links, two compiles at once, a slow reader, full or closed output, piping or appending the program into itself, and recipes that were replaced or truncated during a run.
- Malformed numbers, line endings, and options in odd places.

### For the owner to decide
These follow from limits that README.md or NOTES.md give, but could hurt a user. "The magnets" are README.md's first list.

1. **A list that's cut short compiles without a warning.** Add `Fe2B 0 2 1 -0.35` to the magnets, and lose the last two bytes. It's read as `-0.3`, and `2 14 1` gives `Nd2Fe14B 1` in place of `Fe 12/17 Fe2B 3/17 Nd 2/17`, with exit code 0. README.md only warns of this for recipes. Should a last line with no newline get a warning?
2. **Recipes that change during a run can give an answer to a recipe that nobody wrote.** A file of 300,000 lines of `0.125 0.75 0.125` was overwritten in place, with 500,000 of `0.5 0.25 0.25`. `find` answered some of each, and stopped at the old size, in the middle of a line. So its last answer was `Fe 1/3 Nd 2/3`, for `0.5 0.25 0`, with exit code 0. A file that was replaced by renaming did no harm. Should a change of size be reported?
3. **A compound whose name begins with `#` is dropped as a comment.** Add `#7 0 2 1 -0.35` to the magnets, and `2 14 1` still gives `Nd2Fe14B 1`. The only sign is the count in `compile`'s summary.
4. **`find --within` can take minutes with a wide limit, when some 20,000 compounds are stable.** Both lists here are artificial.
   - Once the margins outgrow the 256 MB that's kept, the recipes' order matters. Take every formula of 200 atoms, with the energy (a² + b² + c²) / 40000 − 1, and `--within 0.015`. A million random recipes were half done after 570 s. Sorted by their share of the first element, they took 115 s, for 17 GB of answers.
   - One recipe at a crowded corner took 193 s, where README.md's example took 45 s. Take the elements at 0, `X 1 1 1 -5`, and for each pair of elements every formula of 6,667 atoms, with the energy −x(1 − x) for a share x. The recipe is `1 1 1`, with `--within 100`. It took 0.1 s with `--within 0.1`, and 1.6 s with 2,100 compounds.
5. **Any file that begins with `PHASEMAP` is taken for an index.** `compile` replaced a text file that read `PHASEMAP notes: my results`.
6. **A trace can move a round figure.** With only the elements A, B and C, `1e-9 50 50` gives `A 0.01% B 50.00% C 49.99%`. That follows from the open question in NOTES.md, and shows in tables that are pasted.

## 2027-01-09, of 981f9b4

**No bug found.** This review looked where the one above didn't. Its six questions are still open.

### What was tried
- **Lowest terms, which rest on floats.** 9.5 million recipes on 3,700 maps, against Python's fractions. They had large common divisors, Fibonacci ratios, runs of nines and zeros, and lengths on each side of the batches' limits, in wide triangles and with names of about 22 bytes. 400,000 ran under Valgrind, which has no AVX-512. Every answer was exact, reduced and sorted.
- **Older versions.** Four earlier commits were built, which write all three versions of the index. On 2,682 lists, today's `find` gave the same answers from their indexes as they did, and as it does from its own. `--percent` agreed too, and a plain `find` is as fast as before that option.
- **Lists of awkward shapes,** such as doping series, crossing lines, dilute alloys, rings, polymorphs, and `1.7976931348623157e308` for failed calculations. There were 25 shapes, at sizes from 1,500 to 200,000 compounds, and the slowest compiled in 8.5 s. At 1,500, every line of `list` matched Python's fractions, as did 3,356 runs of `--within` with the limit just under, at or just over a margin, to 500 places.
- **Input and output.** A file that was partly read already, a terminal, a socket, pipes that don't block, 1 to 64 cores, signals, a limit on file size, and odd paths. 600 bad recipes near the ends of blocks each gave the right line number and all the answers before it.
- **Stopping `compile`** at 700 random moments. The index was always the old one or the new one, though one run left a hidden `.saving~` file beside it.
- **6,331 changed indexes with mended checksums.** None caused a crash or a hang. A changed search graph never gave a wrong answer.

### For the owner to decide
These are unlikely in real work. The numbers go on from the list above.

7. **A name can still pass for another.** Add `FeB` followed by U+2800, the blank Braille pattern, with `0 1 1 -0.39`, to the magnets. It's accepted, and `list` shows what looks like FeB as both `stable` and `above`. U+FFF9 to U+FFFB are accepted too. NOTES.md rules out an invisible character, but Unicode doesn't class these as spaces or as ignorable. Should they count?
8. **A comment hides what follows a form feed or U+2028,** which some editors show as a new line. Add `# page 2`, a form feed and `Fe2B 0 2 1 -0.35` to the magnets as one line, and `2 14 1` still gives `Nd2Fe14B 1`, with no warning. NOTES.md only refuses that after a carriage return.
9. **Extreme recipes miss the ticket's "few seconds" for a million.** With amounts such as `0.94e999 0.99e-999 0.35`, `--percent` took 28 s, and a plain `find` 19 s. Traces that a float can hold took under 4 s. One recipe with a million digits in each amount took 31 s.
10. **`find --within` can be slow even with a limit of 0 and nothing near,** if the surface is straight in one direction. Take random formulas with up to 3,333 atoms of each element, and the energy √(x² + y² + z² − 1/3) − √(2/3) for the shares x, y and z. With 20,000 compounds, a million recipes took 7 s. With 200,000, a fifth as many took over a minute, where a plain `find` took 0.1 s.
11. **An index that was edited, and had its checksum mended, can give wrong answers with exit code 0,** as README.md warns. Change FeB's `-0.38` to `-0.88` in the magnets' index, and `list` still calls Nd2Fe14B stable, though `find --within 1` reports damage. That takes a deliberate edit.

## What the owner decided

All eleven questions are settled. 2, 7 and 8 are mended, and README.md gives the waits of 4, 9 and 10. The rest stay as they are, and so does the rounding of `--percent`.
