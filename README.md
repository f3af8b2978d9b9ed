# phasemap

Says which compounds a mixture of three elements would settle into, and the exact share of each.

`compile` finds the compounds' lower convex hull, and packs its triangles into a search graph of line-side tests with shared branches. The graph has an entrance for each cell of a grid, and crowded cells share a trapezoidal map. `find` runs recipes through that graph. No amount, energy or share is ever rounded.

## Using it

    stet build -o tmp/phasemap

List the compounds, with a name, the atoms of each element in the formula, and the energy **per atom**. Each element has to be there alone too. An energy may have any number of digits, and all of them count. These energies are made up.

    cat > tmp/magnets.txt <<END
    # name     Nd Fe  B  eV/atom
    Nd          1  0  0   0
    Fe          0  1  0   0
    B           0  0  1   0
    Nd2Fe14B    2 14  1  -0.06
    FeB         0  1  1  -0.38
    Fe3B        0  3  1  -0.10
    END
    tmp/phasemap compile tmp/magnets.txt tmp/magnets.index

`compile` replaces an old or damaged index, or an empty file, and refuses to write over any other file.

A recipe is three amounts **of atoms**, in the same order of elements, on any scale. `find` reads them from a file that's named after the index, or from standard input.

    printf '0.1 0.8 0.1\n2 15 1\n2 14 1\n0 3 1\n' | tmp/phasemap find tmp/magnets.index

Each answer lists the products by name, with their shares of the atoms. Fe3B is above the surface, so even its own recipe splits.

    Fe 1/20 FeB 1/10 Nd2Fe14B 17/20
    Fe 1/18 Nd2Fe14B 17/18
    Nd2Fe14B 1
    Fe 1/2 FeB 1/2

A last line with no newline is answered too, so **a recipe that its writer cut short can't be told from a whole one.** If `0.125 0.75 0.125` ends early, as `0.125 0.75 0.1`, that's what is answered, with no warning. Make sure that the writer has finished.

The exit code is 1 for a mistake in the compounds or a recipe, 2 for a bad command line, an unreadable file, a file that `compile` won't replace or a bad index (even one that could still answer every recipe), and 3 if the index, its summary or the answers couldn't be written. NOTES.md has the limits on numbers and the rules for ties, and src/index_file.stet has the index's layout.

## Speed

Seconds and peak memory on four cores with AVX-512, with the answers thrown away. Writing them to a file or a pipe takes longer than working them out.

| Compounds | Compiling | 10 million recipes with 6 decimals | As floats in full | In NumPy's saved form |
|-|-|-|-|-|
| 5,000, of which 132 are stable | 0.004 s, 5 MB | 0.09 s, 8 MB | 0.19 s, 10 MB | 0.19 s, 8 MB |
| 20,000, nearly all stable | 0.047 s, 18 MB | 0.12 s, 15 MB | 0.21 s, 16 MB | 0.22 s, 14 MB |

`compile` works from the energies' first 21 places, counted from the top of the largest one, and turns to the rest only when those can't decide (src/energies.stet). The larger list takes 0.06 s as floats in full with `5e-324` among them, and about 0.3 s with 1,000 digits in every energy or a million in one. It's only slow if a very long energy is in thousands of tests that those places can't decide. With one of 100,000 digits at a corner of every triangle, and `1e999` in the same list, it took 50 s.

`find` answers most recipes **in batches** of 64, with vector instructions (src/batch). It answers the rest **one at a time**, which is just as exact but from several to 50 times slower. Those include a recipe that's on a boundary, has a sign, or needs over 23 digits when its amounts are lined up, and one whose triangle has a name of over 22 bytes or spans widely different formulas of hundreds of atoms.

## What's proved

Unless a line says otherwise, it's about a step that finishes. That the program doesn't panic or hang is mostly only tested.

**Answers,** in batches and one at a time alike. The claim is on `Finder.answer`, and src/true_answers.stet says what it means.

- Every answer names corners of one of the index's triangles. The fractions that it prints are above zero, sum to one and reproduce the recipe, exactly as its digits were typed. So a compound with a zero share is never named.
- A block of lines gets one line of output for each, in order. A blank line or a comment gets a blank one, and a line that isn't a recipe never gets an answer.
- A block stops early only at a line that isn't a recipe, or if the index's triangles leave a gap. All the lines before that one have been answered, and are counted.

Neither the search graph nor floating point is trusted. The graph proposes a triangle, and floats propose a fraction's lowest terms, and exact integers confirm both.

**The surface.** The claims are on `compounds.parse` and `phase_map.compile`, and in src/surface.stet.

- The list of compounds, if it's accepted, is read with each name, count and energy as it's written. Only blank lines and comments are left out, and a line that starts with `#` is always taken for a comment.
- If a line is refused, it's wrong by itself or it repeats a name. How long, large or small an energy is never makes a line wrong, so long as its exponent is from -999 to 999.
- The triangles of a compiled map hold every mixture, and no listed compound is below the plane of any of them, by however little. **This holds because it's checked on every run.** What's proved is that the quick check is enough, and that the map has the checked triangles, under the right names and formulas. That the hull's finder always passes the check is only tested.
- So no mixture of the listed compounds holds the same atoms as a mixture of a triangle's corners with less energy.

**The index.** The claims are in src/index_file.stet and src/graph.stet.

- If a file begins with the bytes that were made for a map's products and triangles, and it opens, then it has just those products and triangles. Writing those bytes to the file, and the graph and checksum after them, is only tested.
- No file can crash the decoder. In an index that opens, every search ends at one of its triangles. That it's the right triangle is only tested.

**Other files.** The claims are at the top of src/main.stet.

- The program changes files only by saving, and only begins a save where it found no regular file, or one that it read to be empty or to begin with `PHASEMAP`. That takes it that nothing else is changing the file. `compile` looks again once it has written the new index beside the old one, which is only tested. A file that another program writes after that, while the index is synced and renamed, is still lost.

## What's checked on every run

- `compile` checks that its triangles tile the map and never bend downward at an edge, and that no compound is under them. If that failed, it would panic and write no index.
- `find` checks the index's checksum and links. It trusts that an index which passes was written by `compile`, since an index holds no energies.
- `find` checks that a recipe is in the triangle that the graph led to. If it isn't, it tries every triangle, and reports the index.
- A batch checks each fraction that its floats propose, and leaves the recipe to be answered alone if one is wrong. There, reducing a fraction is checked to leave no remainder, and would panic if it did.

## What's only tested

- That a valid list of compounds is read and compiles without a panic, and that the index which is written then opens.
- That a repeated or unprintable name is refused.
- That ties are settled by the rules in NOTES.md. The triangles are compared with those of a plain, slow search.
- That the graph leads to the right triangle, and that usual recipes stay in batches. A slip here could make `find` slow, or have it report a good index, but couldn't make an answer wrong.
- That each share is in its lowest terms, and that the names in an answer are sorted and differ.
- Cutting the input into blocks of whole lines (src/blocks.stet), and the rest of src/main.stet: the files, printing the blocks in order from several cores, the line numbers in messages, and the exit codes.

Answers are also compared with a brute-force search for the lowest energy, on lists that are full of ties. Lists whose ties are broken up to 3,000 places down have to give the same triangles as short ones. The built program is checked against Python's fractions, on lists of up to 20,000 compounds, with 18,000 or more recipes for each that are then repeated past two million.
