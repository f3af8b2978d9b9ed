# phasemap

phasemap is a command that predicts which compounds a mixture of three elements would settle into. You give it a list of compounds with their calculated energies, and then any number of recipes. For each recipe, it names the mixture of compounds that has the lowest energy, and gives the exact share of each. It can also say which compounds nearly formed.

It's proved that an answer's exact shares are above zero, sum to one and reproduce the recipe. That no other mixture has less energy is checked each time that a list is compiled. Reading the files and printing are only tested. The last three sections say just what's [proved](#whats-proved), [checked on every run](#whats-checked-on-every-run) and [only tested](#whats-only-tested).

## An example

Run these commands in the project's folder. They build the program, write a list of compounds, compile the list into an index, and ask about four recipes. The energies are made up.

    stet build -o tmp/phasemap

    cat > tmp/magnets.txt <<END
    # name     Nd Fe  B  eV/atom
    Nd          1  0  0   0
    Fe          0  1  0   0
    B           0  0  1   0
    Nd2Fe14B    2 14  1  -0.06
    FeB         0  1  1  -0.38
    Fe3B        0  3  1  -0.10
    END

    tmp/phasemap compile tmp/magnets.txt tmp/magnets.index
    printf '0.1 0.8 0.1\n2 15 1\n2 14 1\n0 3 1\n' | tmp/phasemap find tmp/magnets.index

`compile` prints a summary, and then `find` prints an answer for each recipe.

    5 of 6 compounds are stable: 4 triangles, 9 line tests
    Fe 1/20 FeB 1/10 Nd2Fe14B 17/20
    Fe 1/18 Nd2Fe14B 17/18
    Nd2Fe14B 1
    Fe 1/2 FeB 1/2

Each answer lists the **products** by name, with their shares of the atoms. So 2 parts of Nd, 15 of Fe and 1 of B settle into Nd2Fe14B, with one atom in 18 left over as iron. The last recipe is Fe3B's own formula, but a mixture of Fe and FeB has less energy, so Fe3B doesn't form.

The compounds that can form are **stable**. They're the corners of the **lowest surface** of energy, which divides all possible mixtures into triangles. A recipe's products are the corners of its triangle, or fewer if it's on an edge or at a corner.

## Lists and recipes

Each line of a list has a name, the atoms of each element in the formula, and the energy **per atom**. Each element has to be there alone too. An energy may have any number of digits, and all of them count.

A recipe is three amounts **of atoms**, and not of weight or of formula units. They're in the same order of elements as the list, and on any scale. `find` reads recipes from a file that's named after the index, or from standard input. No amount or energy is ever rounded, nor is a share unless you ask for percentages.

A line that begins with `#` is a comment, in a list or among recipes. `find` prints a blank line for a comment or a blank line, so each answer stays level with its recipe.

`compile` replaces an old or damaged index, or an empty file, and refuses to write over any other file. The index holds a copy of the list, with its comments.

A run that goes wrong prints a message, and ends with one of these exit codes:

- It's 1 for a mistake in the compounds or in a recipe.
- It's 2 for a bad command line, an unreadable file, a file that changed while it was read, a file that `compile` won't replace, or a bad index, even one that could still answer every recipe.
- It's 3 if the index, its summary or any other output couldn't be written.

NOTES.md has the limits on names and numbers, and the rules for ties.

## Percentages

With `--percent`, `find` and `list` print each share in atomic percent, with two decimal places. The names and the rest of each line stay the same. It can come before or after `--within`, and gaps, margins and LIMIT stay in the list's own unit.

    printf '2 15 1\n2 14 1\n2 1 3\n1 999999 0\n' | tmp/phasemap find tmp/magnets.index --percent

The figures are rounded from the exact fractions, so every digit of the recipe counts.

    Fe 5.56% Nd2Fe14B 94.44%
    Nd2Fe14B 100.00%
    B 33.34% FeB 33.33% Nd 33.33%
    Fe 99.99% Nd 0.01%

**A line always adds up to 100.00%, and no product is shown as 0.00%.** Each figure is the nearest hundredth wherever that allows. Otherwise some are rounded the other way, as for the thirds and the trace of Nd above. So `0.01%` may stand for far less, and equal shares may differ by 0.01. A figure is off by less than 0.01, except that 99.98% beside two traces is off by less than 0.02.

## What nearly forms

Calculated energies are only good to some hundredths of an eV. Add one compound to the list, and Nd2Fe14B vanishes from every answer. `list` shows how narrowly it missed.

    echo 'Fe2B 0 2 1 -0.35' >> tmp/magnets.txt
    tmp/phasemap compile tmp/magnets.txt tmp/magnets.index
    tmp/phasemap list tmp/magnets.index

Each line has a name, a word, the gap, and what `find` answers for the compound's own formula.

    B stable 0.000000 B 1
    Fe stable 0.000000 Fe 1
    Fe2B stable 0.000000 Fe2B 1
    FeB stable 0.000000 FeB 1
    Nd stable 0.000000 Nd 1
    Nd2Fe14B above 0.001765 Fe 12/17 Fe2B 3/17 Nd 2/17
    Fe3B above 0.162500 Fe 1/4 Fe2B 3/4

A compound's **gap** is its energy per atom minus the lowest surface's at its proportions. For Nd2Fe14B that's -0.06 minus 3/17 of -0.35. The word is `stable` for a corner of the surface, `tied` for any other compound with no gap, and `above` for the rest. Stable compounds come first, by name, and the rest follow by gap and then by name. `list INDEX --within LIMIT` keeps only the gaps that are at most LIMIT.

A compound's **margin** for a recipe is the most that its energy per atom could fall, with all others unchanged, without lowering the energy of the recipe's best mixture. `find --within LIMIT` goes on to name every compound that isn't a product and whose margin is at most LIMIT, by margin and then by name.

    printf '0.1 0.8 0.1\n0 3 1\n1 3 2\n' | tmp/phasemap find tmp/magnets.index --within 0.15

FeB is stable, and so has no gap, but it would have to fall by over 0.145 to form in the first two recipes. Nothing is that near in the third.

    Fe 3/5 Fe2B 3/10 Nd 1/10 # Nd2Fe14B 0.001765 FeB 0.145000
    Fe 1/4 Fe2B 3/4 # FeB 0.145000
    Fe2B 1/2 FeB 1/3 Nd 1/6

- Inside a triangle, a margin is the compound's height above that triangle's plane, wherever on the map it lies.
- On an edge or a corner, it's the greatest height above the planes of all the triangles that touch the recipe.
- A compound that has an element which the recipe lacks has no margin. So Nd2Fe14B isn't shown for `0 3 1`.

Gaps and margins are in the list's own unit, and are exact until they're printed. They then have six places, **rounded up**, so only a true zero shows as zero. Limits and order go by the exact values. LIMIT is written as an energy is, and may be zero. An index from before `list` was added only serves a plain `find` or `find --percent`, until it's compiled again.

## Warnings

**Names that merely look alike count as different,** such as `FeB` with a Latin B and with a Cyrillic one. But a name can't have an invisible character.

**A compound whose name begins with `#` is taken for a comment.** A comment that goes on after a form feed or any other line break is refused, since an editor may show the rest as a line of its own.

**A recipe that its writer cut short can't be told from a whole one,** because a last line with no newline is answered too. If `0.125 0.75 0.125` ends early, as `0.125 0.75 0.1`, that's what is answered, with no warning. The same goes for the last energy in a list of compounds. Make sure that the writer has finished.

**Don't change a file while it's being read.** If its size or modification time changes before `find` has read it all, `find` stops and says so. The answers that it has printed are those of the file's first lines, as they were when it was opened. Adding to the file counts, and so does a file that's given as standard input. Renaming another file over it does no harm. `compile` stops too if the list changes while it's being read, and leaves the index alone. **A change that keeps both the size and the time goes unseen,** as when a program puts the time back, or writes twice within one tick of the disk's clock.

## Speed

The table gives seconds and peak memory on four cores with AVX-512, with the answers thrown away. Writing them to a file or a pipe takes longer than working them out.

| Compounds | Compiling | 10 million recipes with 6 decimals | As floats in full | In NumPy's saved form |
|-|-|-|-|-|
| 5,000, of which 132 are stable | 0.004 s, 5 MB | 0.09 s, 8 MB | 0.19 s, 10 MB | 0.19 s, 8 MB |
| 20,000, nearly all stable | 0.047 s, 18 MB | 0.12 s, 15 MB | 0.21 s, 16 MB | 0.22 s, 14 MB |

`compile` works from the energies' first 21 places, counted from the top of the largest one, and turns to the rest only when those can't decide (src/energies.stet). The larger list takes 0.06 s as floats in full with `5e-324` among them, and about 0.3 s with 1,000 digits in every energy or a million in one.

`find` answers most recipes **in batches** of 64, with vector instructions (src/batch). It answers the rest **one at a time**, which is just as exact but from several to 50 times slower. Those include a recipe that's on a boundary, has a sign, or needs over 23 digits when its amounts are lined up, and one whose triangle has a name of over 22 bytes or spans widely different formulas of hundreds of atoms.

With `--percent`, a million recipes take 0.1 to 0.2 s, or about 1.3 s with 50 digits in every amount, most of which goes to the exact fractions.

With 20,000 compounds, `list` takes about 0.05 s, or 0.1 s with 1,000 digits in every energy. `find --within` works out the margins for each triangle, edge or corner when a recipe first falls there, on one core, and keeps up to 256 MB of them. A million recipes with a few near compounds each take 0.2 s if few compounds are stable, and 1 to 3 s if nearly all are, or twice that with very long energies.

### Long waits

A few unusual inputs take far longer.

- **`compile` is slow if a very long energy is in thousands of tests** that its first 21 places can't decide. With one of 100,000 digits at a corner of every triangle, and `1e999` in the same list, it took 50 s.
- **`find` is slow if a recipe's exponents are far apart.** A million recipes such as `0.94e999 0.99e-999 0.35` took 15 s, or 22 s with `--percent`.
- **`find --within` is slow at a crowded corner,** where each near compound is tried against every triangle that meets there. The recipe `1 1 1` took 174 s with `--within 100`, at a corner of 20,000 triangles. That list has the elements at 0, `X 1 1 1 -5`, and every formula of 6,667 atoms of two elements, with the energy −x(1 − x) for a proportion x.
- **It's slow once the margins outgrow the 256 MB,** since they're then worked out again and again. It helps to sort the recipes. With `--within 0.015`, 20,000 random recipes took 25 s. That list has all 20,301 formulas of 200 atoms, with the energy (a² + b² + c²) / 40000 − 1 for the counts a, b and c.
- **It's slow on a surface that's straight in one direction,** even if nothing is near. On a cone, a million recipes took 7 s with `--within 0`. That list has 20,000 random formulas with up to 3,333 atoms of each element, and the energy √(x² + y² + z² − 1/3) − √(2/3) for the proportions x, y and z. On a surface that's curved ten million times more one way than the other, they took 9 s.

## How it works

`compile` finds the lowest surface, which is the compounds' lower convex hull, and packs its triangles into a search graph of line-side tests with shared branches. The graph has an entrance for each cell of a grid, and crowded cells share a trapezoidal map. `find` runs recipes through that graph.

To read the code, start with src/main.stet, which has the command line, and src/commands, which has the commands and all that touches a file. src/compounds.stet says which forms a compound takes, src/answer_text.stet gives an answer's form, and src/index_file.stet has the index's layout. `stet prove` proves the claims, and `stet test --scripts` runs the tests, including those in test/ that try the built program.

## What's proved

Each rule below is proved of one step, when that step finishes. Reading the files, passing one step's results to the next and printing them are only tested. So, mostly, is that the program doesn't crash or hang.

**Answers.** The claim is on `Finder.answer`, and src/true_answers.stet says what it means.

- Every answer names corners of one of the index's triangles, and never one with a zero share.
- Its fractions are above zero, sum to one and reproduce the recipe, exactly as its digits were typed.
- Each line gets one line in reply, in order. A blank line or a comment gets a blank one, and a line that isn't a recipe never gets an answer.
- Answering stops early only at a line that isn't a recipe, or if the index's triangles don't cover every mixture. All the lines before that one have been answered.

These hold in batches and one at a time alike, even if the search graph or floating point goes wrong.

**Comments.** The claim is on `is_blank_or_comment` in src/lines.stet, and those on answers and lists rest on it.

- A line is passed over just if it's blank, or is a comment with nothing but spaces, tabs and breaks after its first line break. A break is a carriage return, a form feed, a vertical tab, U+0085, U+2028 or U+2029.

**The surface.** The claims are on `compounds.parse` and `phase_map.compile`, and in src/surface.stet.

- If a list is accepted, each name, count and energy is read as it's written. Only blank lines and comments are left out, and a compound whose name starts with `#` is taken for a comment.
- A line is only refused if it's wrong by itself or repeats a name. No energy is too long, large or small, so long as its exponent is from -999 to 999. Which names are allowed is only tested.
- The triangles cover every mixture, and no listed compound is below the plane of any of them, by however little. So no other mixture of the same atoms has less energy than a mixture of one triangle's corners.

**That last rule holds because `compile` checks it on every run,** and would crash rather than write a wrong index. What's proved is that its check is enough. That the check always passes is only tested.

**Gaps and margins.** The claims are in src/landscape.stet, src/gaps.stet, src/margins.stet and src/sums.stet.

- They're worked out from the index's triangles and its copy of the list, with every digit of every energy.
- `list` picks every compound whose gap is within the limit, once, and no other. That gap is exact, and is never negative.
- `find --within` picks every compound that isn't a product and whose margin is within the limit, once, and no other. That margin is exact too. This takes the recipe's triangles to be those that have all its products as corners, which is only tested.
- Gaps and margins are compared exactly. Each is written as the exact value rounded up to six places, so only zero is `0.000000`.
- `--within` leaves an answer as it is, and can only add text that begins with ` # `.

Sorting the compounds that were picked and putting them on the right lines is only tested. So is that `list` and `--within` never call a good index damaged.

**Percentages.** The claims are in src/percents.stet and src/answer_text.stet.

- The percentages add up to 100.00%, and every product gets at least 0.01%.
- Each is the nearest hundredth, wherever the nearest hundredths keep that rule.
- Each is off by less than 0.01, or by less than 0.02 if it's 99.98%.
- They're written with two places and `%`, after the same names in the same order.

What's proved is the rounding of exact shares that sum to one. Those shares are read back from the plain answer's text, and that reading is only tested.

**The index.** The claims are in src/index_file.stet and src/graph.stet.

- If an undamaged index opens, it has just the stable compounds and triangles that were packed into it. That its search graph and its copy of the list come back unchanged is only tested, and so is noticing damage.
- No file can crash the code that unpacks an index.
- In an index that opens, every search ends at one of its triangles. That it's the right one is checked for each recipe.

**Your other files.** The claims are at the top of src/main.stet.

- The program only starts to write over a file if it found that file empty, or beginning with `PHASEMAP`.

That assumes that nothing else is changing the file. `compile` looks once more just before it puts the new index in place, which is only tested. What another program writes there after that is still lost.

## What's checked on every run

- `compile` checks that its triangles tile the map and never bend downward at an edge, and that no compound is under them. If that failed, it would panic and write no index.
- `find` checks the index's checksum and links. It trusts that an index which passes was written by `compile`.
- `list` and `--within` also check that the index's list can be read and has the map's products, and that no height which they work out is negative. Otherwise they report damage.
- `find` checks that a recipe is in the triangle that the graph led to. If it isn't, it tries every triangle, and reports the index.
- A batch checks each fraction that its floats propose, and leaves the recipe to be answered alone if one is wrong. There, reducing a fraction is checked to leave no remainder, and would panic if it did.

## What's only tested

- That a valid list of compounds is read and compiles without a panic, and that the index which is written then opens.
- That a repeated or unprintable name is refused. Every character of Unicode is tried in a name.
- That ties are settled by the rules in NOTES.md. The triangles are compared with those of a plain, slow search.
- That the graph leads to the right triangle, and that usual recipes stay in batches. A slip here could make `find` slow, or have it report a good index, but couldn't make an answer wrong.
- That each share is in its lowest terms, and that the names in an answer are sorted and differ.
- Reading the products back from an answer, and that the triangles which have them all as corners are those that touch the recipe.
- Which percentage is rounded the other way, when one has to be. That's compared with a search for the closest figures that add up.
- Sorting the compounds that were picked and putting their lines together, the words `stable`, `tied` and `above`, and that margins which were kept are used again for the same products only.
- That a change to the recipes or the list is noticed. Each kind of change is made before each file operation in a simulation, and to real files of recipes.
- Cutting the input into blocks of whole lines (src/blocks.stet), and the rest of src/main.stet and src/commands: the command line, the files, printing the blocks in order from several cores, the line numbers in messages, and the exit codes.

Answers are also compared with a brute-force search for the lowest energy, on lists that are full of ties. Lists whose ties are broken up to 3,000 places down have to give the same triangles as short ones. The built program is checked against Python's fractions, on lists of up to 20,000 compounds, with 18,000 or more recipes for each that are then repeated past two million. So are those recipes' percentages, which are repeated past one million.

Gaps and margins are compared with a slow model that tries every mixture of three compounds and knows nothing of planes, on lists with ties and with differences of 1e-999. On 20,000 compounds, every gap and a sample of the margins are checked against Python's fractions.
