# Notes

## Open questions about the spec
- **What about a hidden file over 64 MiB?** A hidden object with a filing's field should be a bad filing, but no file that large is read, so it's skipped whatever it holds. Refusing them all would stop an audit for a large hidden backup.

## Rules that must always hold
1. Two areas count as far enough apart exactly when the squared distance between their sites exceeds the square of the two radii plus the coordination distance.
2. No two holdings on one channel, standing or newly admitted, are too close, at any moment of an audit.
3. The new register is what admitting the filings one by one in date order, on top of the standing holdings, would give, whatever order the workers finish in.
4. Every filing appears exactly once, either admitted or rejected.
5. Every rejection names a holding, and names only holdings in the new register that clash with it, and that are standing or were filed before it.
6. The register, the rejections and the tally appear together or not at all, and never replace anyone's files.
7. Every row of every register that's given is in the new register exactly once and unchanged, whatever is filed, unless it's surrendered.
8. Auditing successive quarters, with one table and no surrenders, ends in the same register as one audit of all their filings.
9. A register that an audit wrote gives the same reports when it's cut into parts, each with the header, that are given in order.
10. No value on the command line is silently dropped.
11. A folder takes about as long to audit however its filings are named or dated.
12. The reports are of the folder as it stood at one moment, within README.md's limit, or nothing is written.

## Other rules
- If two clashing filings have the same date, the file name that sorts first, byte by byte, wins.
- Channels are numbered within a band, so channel 21 in one band never clashes with channel 21 in another.
- A filing or a table of bands over 64 MiB is refused.
- In a hidden file, only the fields of the outermost object count, and they're compared as they're spelled, so `Band` isn't one of a filing's.
- Every entry in the folder that isn't hidden is a filing, whatever its extension. A subfolder, a pipe or a link that leads out of the folder is a bad filing.
- A filing needs all seven fields. Any others, such as the licensee's name, are ignored.
- A channel is a whole number from 0 up. A radius or a distance may be 0, and a coordinate may be negative.
- Bands and regions are compared as they're spelled, and there's no list of regions. A blank band or region, a region with a space at either end, and one with half of a surrogate pair, such as `\ud800`, are refused.
- Two files with the same contents are two filings, so one of them at most is admitted.
- An empty folder gives three reports with only their headers.
- `--out` can't be inside the folder of filings, and the folder above it has to exist.
- An audit that's killed as it saves leaves a folder named `.partial-tree-of-NAME` beside `--out`. The next audit with the same `--out` removes it.
- The reports are UTF-8 with no byte-order mark.
- In the reports, a `'` is put before any text that a spreadsheet would run as a formula.
- If a file's name isn't UTF-8, the reports show a private-use character for each bad byte. Ties still go by the name's own bytes.
- Rejections don't change the exit code, and nor does failing to print the counts, which is reported on standard error.
- Every count is printed in plain digits, including that of the bad filings.
- `--quarter` needs a capital Q. Without it any date is accepted, and with it a standing holding may still have any date.
- A register's row can't have a name that no filing could: one that begins with a dot, or has a slash or a NUL. A surrendered holding's row has to be well formed too.
- A register's cell that wouldn't carry over exactly is refused: a number such as `007`, `+7` or `7.0`, or a `'` that guards nothing, as in `'007`. A formula that has lost its `'` is accepted, and gets it back.
- A message about a register or a list of surrenders begins with the option and the file, as in `--register north.csv:`, or `--register north.csv and south.csv:` if the fault lies between two. One about a bad filing names only the filing.
- Only the first fault in the registers and the lists of surrenders is reported. Blank lines in them are skipped, and every other row needs as many cells as the header.
- A name is only taken while it's in a register that's given. So a rejected filing's name can be used again in the next audit, and a surrendered holding's in the audit after the one that it left in.
- A name in two registers is refused even if the rows are identical. Two holdings that are too close are accepted once either is surrendered.
