# Notes

## Open questions about the spec
- **Who wins when two clashing filings have the same date?** The spec doesn't say, and the register mustn't depend on the workers. Today the file name that sorts first, byte by byte, wins. So whoever names the files decides a tie.
- **Is channel 21 in one band the same as channel 21 in another?** Today it isn't: channels are numbered within a band, since the spec gives a pair only one band's distance.
- **What are the coordination distances?** The spec gives none, so the auditor supplies them in a table.
- **Where does a filing's region come from?** The spec asks for a tally by region, but doesn't list one among a filing's fields. Today each filing states it.
- **What becomes of a filing that can't be read?** It can't be admitted, a rejection has to name a holding, and leaving it out could give its channel to a later filing. So today the audit lists every such file and writes nothing.
- **Do earlier quarters' holdings count?** Today the index starts empty. To have them count, put their filings in the folder too.
- **Does a rejection name one holding or all of them?** Today it names every earlier admitted holding that it clashes with, which meets either reading. But the report can then grow with the square of a channel's filings (README.md has figures). Naming only the earliest would prevent that.
- **Should a filing's date be checked?** Today any real date is accepted, even one outside the quarter or in the future. So a filing that's backdated, or has 2017 for 2027, wins its clashes. The alternative is to give the audit the quarter, and refuse other dates.
- **Is there a fixed list of regions?** Today regions are compared as they're spelled. So `north`, or `North` with an invisible character, gets its own row in the tally, and control characters reach the reports. A list would refuse those.
- **Will the reports be opened in Excel?** Today they're plain UTF-8 with no byte-order mark, which suits other programs. Excel would garble `Môn`, and show a filing named `007` as 7.
- **Does a file whose name begins with a dot count?** It may be a filing, or another program's copy of one. Today the audit refuses it as a bad filing if it holds a good filing or can't be read, so the auditor has to rename or remove it. Any other hidden entry is skipped, even a filing with a mistake in it.
- **How large can a filing be?** The spec sets no limit, but a stray file that's larger than memory would end the audit without being named. Today a filing or a table of bands over 64 MiB is refused.

## Rules that must always hold
1. Two areas count as far enough apart exactly when the squared distance between their sites exceeds the square of the two radii plus the coordination distance.
2. No two admitted holdings on one channel are too close, at any moment of an audit.
3. The register is what admitting the filings one by one in date order would give, whatever order the workers finish in.
4. Every filing appears exactly once, either admitted or rejected.
5. Every rejection names a holding that is still admitted, was filed before it, and clashes with it.
6. The register, the rejections and the tally appear together or not at all, and never replace anyone's files.

## Other rules
- Every entry in the folder that isn't hidden is a filing, whatever its extension. A subfolder, a pipe or a link that leads out of the folder is a bad filing.
- A filing needs all seven fields. Any others, such as the licensee's name, are ignored.
- A channel is a whole number from 0 up. A radius or a distance may be 0, and a coordinate may be negative.
- Bands are compared as they're spelled. A blank band or region, a region with a space at either end, and one with half of a surrogate pair, such as `\ud800`, are refused.
- Two files with the same contents are two filings, so one of them at most is admitted.
- An empty folder gives three reports with only their headers.
- `--out` can't be inside the folder of filings, and the folder above it has to exist.
- An audit that's killed as it saves leaves a folder named `.partial-tree-of-NAME` beside `--out`. The next audit with the same `--out` removes it.
- In the reports, a `'` is put before any text that a spreadsheet would run as a formula.
- If a file's name isn't UTF-8, the reports show a private-use character for each bad byte. Ties still go by the name's own bytes.
- Rejections don't change the exit code, and nor does failing to print the counts, which is reported on standard error.
