# Notes

## Rules that must always hold
The proofs cite these by number.

1. Two areas count as far enough apart exactly when the squared distance between their sites exceeds the square of the two radii plus the coordination distance.
2. No two holdings on one channel, standing or newly admitted, are too close, at any moment of an audit.
3. The new register is what admitting the filings one by one in date order, on top of the standing holdings, would give, whatever order they're read or submitted in.
4. Every filing appears exactly once, either admitted or rejected.
5. Every rejection names a holding, and names only holdings in the new register that clash with it, and that are standing or were filed before it.
6. The register, the rejections and the tally appear together or not at all, and never replace anyone's files.
7. Every row of every register that's given is in the new register exactly once and unchanged, whatever is filed, unless it's surrendered.
8. Auditing successive quarters, with one table and no surrenders, ends in the same register as one audit of all their filings.
9. A register that an audit wrote gives the same reports when it's cut into parts, each with the header, that are given in order.
10. No value on the command line is silently dropped.
11. A folder takes about as long to audit however its filings are named or dated.
12. The reports are of the folder as it stood at one moment, within README.md's limit, or nothing is written.

## Other rules
Filings:
- Every entry in the folder that isn't hidden is a filing, whatever its extension, and even if another has the same contents. A subfolder, a pipe or a link that leads out of the folder is a bad filing.
- A filing needs all seven fields, and any others, such as the licensee's name, are ignored. Fields count only in the outermost object and as they're spelled, in a hidden file too, so `Band` isn't one of them.
- A channel is a whole number from 0 up. A radius or a distance may be 0, and a coordinate may be negative.
- Channels are numbered within a band, so channel 21 in one band never clashes with channel 21 in another.
- Bands and regions are compared as they're spelled, and there's no list of regions. A blank band or region, a region with a space at either end, and one with half of a surrogate pair, such as `\ud800`, are refused.
- If a file's name isn't UTF-8, the reports show a private-use character for each bad byte. Ties still go by the name's own bytes.
- A filing or a table of bands over 64 MiB is refused.
- `--quarter` needs a capital Q, and doesn't limit the dates of standing holdings.

Registers and lists of surrenders:
- A register's row can't have a name that no filing could: one that begins with a dot, or has a slash or a NUL. A surrendered holding's row has to be well formed too.
- A register's cell that wouldn't carry over exactly is refused: a number such as `007`, `+7` or `7.0`, or a `'` that guards nothing, as in `'007`. A formula that has lost its `'` is accepted, and gets it back.
- Blank lines are skipped, and every other row needs as many cells as the header.
- A name is only taken while it's in a register that's given, so a rejected filing's name can be used again in the next audit.
- Only the first fault is reported. Its message begins with the option and the file, as in `--register north.csv:`, or `--register north.csv and south.csv:` if the fault lies between two.

Reports:
- `--out` can't be inside the folder of filings, and the folder above it has to exist.
- An audit that's killed as it saves leaves a folder named `.partial-tree-of-NAME` beside `--out`. The next audit with the same `--out` removes it.
- The reports are UTF-8 with no byte-order mark, and have their headers even if they have no rows. A `'` is put before any text that a spreadsheet would run as a formula.
- Every count is printed in plain digits. If the counts can't be printed, that's reported on standard error, and the exit code is still 0.
