# Notes

## Open questions about the spec
None.

## Rules that must always hold
1. My shares are exact fractions that are never negative, and they sum to one. With `--percent` they're rounded, and still add up to exactly 100.00%.
2. Mixing the named compounds in the exact shares gives back exactly my recipe.
3. I'm never told to expect a compound that's above the lowest surface, by however little. Every digit of every energy counts.
4. A recipe that's exactly on a boundary gets no compound with a zero share. Nor is a share ever shown as `0.00%`.
5. Every possible mixture gets an answer.
6. A mistake in my input, or a damaged index, is reported. It's never rounded, skipped or turned into an answer.
7. `compile` never changes a file that has something in it and doesn't begin as an index does.
8. A list is never refused for how precise its energies are.
9. Every compound within my limit is shown, and no other.
10. A printed gap or margin is the exact one rounded up, so only a true zero shows as zero.
11. Asking what's near never changes a recipe's products or shares.
12. Asking for percentages never changes which compounds are named.
13. Without `--percent`, my answers are the exact ones, and take no longer because that option exists.
14. `find` never prints an answer to a line that wasn't in my file when it was opened, unless a change kept both its size and its modification time.
15. No comment silently hides a compound or a recipe behind a line break.

## Other rules that a user would notice
- An energy is per atom. Recipes and shares are by atoms, and not by formula units or by weight.
- A compound that only ties with a mixture of others isn't a corner, and is never a product. Only an exact tie is a tie.
- Of compounds with the same proportions, the one with the lowest energy is used. If those tie, it's the first by name.
- A flat face with four or more corners is cut into a fan around the corner of highest energy, and then the last by name. A pure element is never that corner. The order of the list never changes an answer.
- Fields are separated by spaces or tabs. A comma isn't a separator, as it could be a decimal point.
- Blank lines, and lines that begin with `#`, are skipped in the compounds. Among recipes they get a blank answer, so that line n of the output answers line n of the input.
- A line ends with LF or CR LF. A carriage return alone, or a form feed, counts as a space.
- A comment that goes on after a carriage return, a form feed, a vertical tab, U+0085, U+2028 or U+2029 is refused, since it could hide whole lines. It doesn't go on if only spaces, tabs or such breaks follow. Any other text in a comment is fine, even if it isn't UTF-8.
- A last line with no newline is read like any other.
- A name is one word of printable UTF-8, and can't be used twice. It can't have an invisible character: a space, a control, one that Unicode calls ignorable (such as a byte order mark), U+2800, or U+FFF9 to U+FFFB. Names are sorted by their bytes.
- A formula has whole counts, and from 1 to 10,000 atoms.
- Amounts and energies may have any number of digits, and an exponent from -999 to 999. A message for any other exponent gives that range. An energy may be negative. Whether a line is accepted never depends on another line's energy.
- `find` stops at the first bad recipe, names its line, and has printed all the answers before it.
- `find` answers each line from a pipe as it arrives.
- A file that's given as standard input counts as opened when `find` starts, and a message calls it "standard input". A file that has been read to its end may change freely, even if its answers aren't all printed yet.
- `compile` replaces the index all at once or not at all, and won't overwrite the list of compounds.
- `compile` writes INDEX only if there's no such file, or it's empty, or it begins with `PHASEMAP`. A link counts as the file that it leads to. Any other file, or one that can't be read, is refused with exit code 2, before any mistake in the list.
- A folder, a pipe or a device as INDEX is a failure to write, with exit code 3, except that /dev/null throws the index away.
- If the search graph leads a recipe to the wrong triangle, `find` tries every triangle and gives the right answer. It says once that the index is at fault, answers the rest, and exits with 2. That may be slow. A recipe that no triangle holds stops the run.
- `list` treats a graph that leads astray as `find` does. If no triangle holds some compound, it prints nothing.
- An index from before `list` was added still serves a plain `find`, with or without `--percent`, and gives the same answers. `list` and `--within` refuse it with exit code 2, and say to compile it again. That also makes `find` faster, if the index was from the first version of the program.
- If an older index holds a list that would now be refused, `list` and `--within` call it damaged, with exit code 2. A plain `find` doesn't read that list, and only refuses the index for a stable compound's name. So compile an older index again to find out whether a comment hid anything.
- A LIMIT that's below zero, isn't a number or has an exponent out of range is a bad command line. `-0` is zero.
- The order of the list never changes a line of `list` or `--within`.
- A percentage is the nearest hundredth wherever that keeps rules 1 and 4. In full, each share is rounded down, but to no less than 0.01%. The hundredths that are left go to the shares that lost most, and of those that lost the same, to the first by name. If two traces take the total to 100.01%, the third share pays, and is 99.98%.
