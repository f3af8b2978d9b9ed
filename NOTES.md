# Notes

## Open questions about the spec
None.

## Rules that must always hold
1. My shares are exact fractions that are never negative, and they sum to one. With `--percent` they're rounded, and still add up to exactly 100.00%.
2. Mixing the named compounds in the exact shares gives back exactly my recipe.
3. I'm never told to expect a compound that's above the lowest surface, by however little. Every digit of every energy counts, and no list is refused for how precise its energies are.
4. A recipe that's exactly on a boundary gets no compound with a zero share. Nor is a share ever shown as `0.00%`.
5. Every possible mixture gets an answer.
6. A mistake in my input, or a damaged index, is reported. It's never rounded, skipped, hidden behind a line break in a comment or turned into an answer.
7. `compile` never changes a file that has something in it and doesn't begin as an index does.
8. Every compound within my limit is shown, and no other.
9. A printed gap or margin is the exact one rounded up, so only a true zero shows as zero.
10. Asking what's near or for percentages never changes a recipe's products, and only the rounding of percentages changes its shares.
11. `find` never prints an answer to a line that wasn't in my file when it was opened, unless a change kept both its size and its modification time.

## Other rules that a user would notice

### Ties
- A compound that only ties with a mixture of others isn't a corner, and is never a product. Only an exact tie is a tie.
- Of compounds with the same proportions, the one with the lowest energy is used. If those tie, it's the first by name.
- A flat face with four or more corners is cut into a fan around the corner of highest energy, and then the last by name. A pure element is never that corner.
- The order of the list never changes an answer, or a line of `list` or `--within`.
- To make percentages add up, each share is rounded down, but to no less than 0.01%. The hundredths that are left go to the shares that lost most, and of those that lost the same, to the first by name. If two traces take the total to 100.01%, the third share pays.

### What may be written
- A line ends with LF or CR LF. Its fields are separated by spaces or tabs, and a carriage return alone or a form feed counts as a space. A comma isn't a separator, as it could be a decimal point.
- A comment may hold any text before its first line break, even text that isn't UTF-8.
- A name is one word of printable UTF-8. The invisible characters that it can't have are spaces, controls, those that Unicode calls ignorable (such as a byte order mark), U+2800, and U+FFF9 to U+FFFB. Names are sorted by their bytes.
- A formula has whole counts, and from 1 to 10,000 atoms.
- An amount is written as an energy is, and the message for an exponent that's out of range gives the range.
- A LIMIT that's below zero, isn't a number or has an exponent out of range is a bad command line. `-0` is zero.

### Reading the recipes
- `find` answers each line from a pipe as it arrives. When it stops at a bad recipe, it names the line.
- A file that's given as standard input counts as opened when `find` starts, and a message calls it "standard input". A file that has been read to its end may change freely, even if its answers aren't all printed yet.

### The index
- `compile` replaces the index all at once or not at all, and won't overwrite the list of compounds.
- A link as INDEX counts as the file that it leads to. A file that isn't an index, or can't be read, is refused before any mistake in the list.
- A folder, a pipe or a device as INDEX is a failure to write, with exit code 3, except that /dev/null throws the index away.
- If the search graph leads to the wrong triangle, `find` and `list` say so once, give all the right answers, and exit with 2. That may be slow. A recipe that no triangle holds stops `find`, and if no triangle holds some compound, `list` prints nothing.
- An older index gives a plain `find` the same answers as before, and is only refused there for a stable compound's name that's no longer allowed. `list` and `--within` refuse it, with exit code 2 and advice to compile it again, if it has no list or one that would now be refused. Compiling it again shows whether a comment hid anything, and makes `find` faster if the index was from the program's first version.
