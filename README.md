# phasemap

Says which compounds a mixture of three elements would settle into, and the exact share of each.

`compile` finds the compounds' lower convex hull, and packs its triangles into a search graph of line-side tests with shared branches. The graph has an entrance for each cell of a grid, and crowded cells share a trapezoidal map. `find` runs recipes through that graph. No amount, energy or share is ever rounded.

## Using it

    stet build -o tmp/phasemap

List the compounds, with a name, the atoms of each element in the formula, and the energy **per atom**. Each element has to be there alone too. These energies are made up.

    cat > tmp/magnets.txt <<END
    # name     Nd Fe  B  eV/atom
    Nd          1  0  0   0
    Fe          0  1  0   0
    B           0  0  1   0
    Nd2Fe14B    2 14  1  -0.06
    FeB         0  1  1  -0.38
    Fe3B        0  3  1  -0.10
    END
    tmp/phasemap compile tmp/magnets.txt tmp/magnets.index

A recipe is three amounts **of atoms**, in the same order of elements, on any scale. `find` reads them from a file that's named after the index, or from standard input.

    printf '0.1 0.8 0.1\n2 15 1\n2 14 1\n0 3 1\n' | tmp/phasemap find tmp/magnets.index

Each answer lists the products by name, with their shares of the atoms. Fe3B is above the surface, so even its own recipe splits.

    Fe 1/20 FeB 1/10 Nd2Fe14B 17/20
    Fe 1/18 Nd2Fe14B 17/18
    Nd2Fe14B 1
    Fe 1/2 FeB 1/2

The exit code is 1 for a mistake in the compounds or a recipe, 2 for a bad command line, an unreadable file or a bad index, and 3 if the index or the answers couldn't be written. NOTES.md has the limits on numbers and the rules for ties, and src/index_file.stet has the index's layout.

## Speed

Seconds and peak memory on four cores with AVX-512, with the answers thrown away. Writing them to a file or a pipe takes longer than working them out.

| Compounds | Compiling | 10 million recipes with 6 decimals | As floats in full | In NumPy's saved form |
|-|-|-|-|-|
| 5,000, of which 132 are stable | 0.004 s, 5 MB | 0.08 s, 8 MB | 0.17 s, 10 MB | 0.17 s, 8 MB |
| 20,000, nearly all stable | 0.044 s, 18 MB | 0.11 s, 15 MB | 0.19 s, 16 MB | 0.20 s, 14 MB |

`find` answers most recipes **in batches** of 64, with vector instructions (src/batch). It answers the rest **one at a time**, which is just as exact but from several to 50 times slower. Those include a recipe that's on a boundary, has a sign, or needs over 23 digits when its amounts are lined up, and one whose triangle has a name of over 22 bytes or spans widely different formulas of hundreds of atoms.

## What's proved

- For a recipe that's answered one at a time, the shares that are worked out for a triangle are never negative, sum to one and reproduce the recipe. They're found exactly when the recipe is in that triangle, so a wrong turn in the search can't give wrong shares. **The shares that batches work out are only tested.**
- For such a recipe, reducing a share to a fraction drops it exactly when it's zero.
- If no compound is below a triangle's plane, no mixture of the listed compounds holds the same atoms as a mixture of its corners with less energy. That the triangles which `compile` finds are such triangles isn't proved. See the check below.
- No file can crash the decoder of indexes.

## What's checked on every run

- `compile` checks that its surface covers the map once, never bends downward at an edge, and has no compound under it. It then cuts each flat face into triangles again, by the rule for ties.
- `find` checks the index's checksum and links, and that reducing a fraction left no remainder. A batch only answers a recipe if all three of its shares come out above zero. `find` trusts that an index which passes was written by `compile`, since an index holds no energies.

## What's only tested

- That no compound is below the plane of any triangle, and that ties are settled by the rules in NOTES.md. The triangles are compared with those of a plain, slow search.
- That the search reaches the right triangle.
- That the index holds the triangles and names that were checked.
- All the arithmetic of batches, which keeps whole numbers in floats. Their answers are compared with those of the proved code.
- Reading the numbers, and printing each remaining share in its lowest terms beside the right name.

Answers that are worked out one at a time are compared with a brute-force search for the lowest energy, on lists that are full of ties. The built program is also checked against Python's fractions, on lists of up to 20,000 compounds, with 18,000 or more recipes for each that are then repeated past two million.
