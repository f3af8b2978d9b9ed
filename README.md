# phasemap

Says which compounds a mixture of three elements would settle into, and the exact share of each.

`compile` finds the compounds' lower convex hull, and packs its triangles into a search graph of line-side tests with shared branches (a trapezoidal map). `find` runs recipes through that graph. There's no floating point anywhere.

## Using it

    stet build -o tmp/phasemap

List the compounds, with a name, the atoms of each element in the formula, and the energy **per atom**. Each element has to be there alone too. These energies are made up.

    cat > tmp/magnets.txt <<END
    # name     Nd Fe  B  eV/atom
    Nd          1  0  0   0
    Fe          0  1  0   0
    B           0  0  1   0
    Nd2Fe14B    2 14  1  -0.06
    FeB         0  1  1  -0.38
    Fe3B        0  3  1  -0.10
    END
    tmp/phasemap compile tmp/magnets.txt tmp/magnets.index

A recipe is three amounts **of atoms**, in the same order of elements, on any scale. `find` reads them from a file that's named after the index, or from standard input.

    printf '0.1 0.8 0.1\n2 15 1\n2 14 1\n0 3 1\n' | tmp/phasemap find tmp/magnets.index

Each answer lists the products by name, with their shares of the atoms. Fe3B is above the surface, so even its own recipe splits.

    Fe 1/20 FeB 1/10 Nd2Fe14B 17/20
    Fe 1/18 Nd2Fe14B 17/18
    Nd2Fe14B 1
    Fe 1/2 FeB 1/2

The exit code is 1 for a mistake in the compounds or a recipe, 2 for a bad command line, an unreadable file or a bad index, and 3 if the index or the answers couldn't be written. NOTES.md has the limits on numbers and the rules for ties, and src/index_file.stet has the index's layout.

## Speed

On four cores, with 5,000 compounds:

| Stable compounds | Compiling | Recipes a second, with 6 decimals | With 17 decimals |
|-|-|-|-|
| 132 | 0.02 s | 8 million | 4 million |
| 4,999 | 0.5 s | 5 million | 2 million |

Recipes with exponents or over 18 digits are just as exact, but slower. Compiling takes time in proportion to the compounds times the triangles, so 30,000 that are all stable take half a minute.

## What's proved

- The shares that are worked out for a recipe and a triangle are never negative, sum to one and reproduce the recipe. They're found exactly when the recipe is in that triangle, so a wrong turn in the search can't give wrong shares.
- Reducing a share to a fraction drops it exactly when it's zero.
- If a triangle passes the check below, no mixture of the listed compounds holds the same atoms as a mixture of its corners with less energy.
- No file can crash the decoder of indexes.

## What's checked on every run

- `compile` checks that no compound is below the plane of any triangle that it found.
- `find` checks the index's checksum and links, and that reducing a fraction left no remainder. It trusts that an index which passes was written by `compile`, since an index holds no energies.

## What's only tested

- That the triangles cover every mixture, and that the search reaches the right one.
- That the index holds the triangles and names that were checked.
- Reading the numbers, and printing each remaining share in its lowest terms beside the right name.

Whole answers are compared with a brute-force search for the lowest energy, on lists that are full of ties. The built program is also checked against Python's fractions, on 5,000 compounds and two million recipes.
