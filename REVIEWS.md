# Reviews

## 2027-01-07, at 4e8efbe
**No bug found.**

Tried on the built program:
- 1,200 random audits, in runs of three quarters, against an independent model. They had many ties, 64-bit sizes, registers in shuffled parts and two lists of surrenders. All three reports matched, as did the register's counts.
- 60,000 names and regions made of quotes, formula signs, separators and line breaks, and some that aren't UTF-8. Each register carried over byte for byte, and each name stayed taken and could be surrendered.
- Odd numbers and dates, repeated and nested JSON fields, a 20 MiB region, and odd tables of bands.
- A register cut at every byte, pasted twice, given twice, piped in or reached through a link, and 3,000 registers with only 256 open files allowed.
- A filing that comes and goes during an audit, six audits with one `--out`, a failed write, and a kill during the save followed by a retry.

### For the owner to decide
None of these breaks a stated rule, but each could hurt. The first four exit with 0 and give no warning.
1. **A second `--bands` replaces the first.** With example/filings, adding a second table that has `FM,20` admits brack.json, which the first table rejects. A second `--quarter` or `--out` does the same. This is the trap that the ticket removed for `--register`. Should a repeat be refused?
2. **A file that's cut short can look whole.** A table whose last line is cut from `FM,20000` to `FM,20` admits brack.json too. A register that's cut at the end of a row loses the later holdings and frees their channels, as would leaving out one of its parts. The only sign is the count, such as `1 before` for the example's 3.
3. **A hidden filing with a mistake in it is skipped,** as NOTES.md says. If ashby.json is named .ashby.json and has the band `fm`, it's in neither report, and the count is `3 filings`. With `FM`, the audit is refused.
4. **A surrendered name can come back.** NOTES.md frees it one audit later. So if ashby.json is surrendered, and its old file is left in a later folder, then without `--quarter` it's admitted again, with its old date.
5. **Two offices can't share a name, even if it's surrendered.** This is the open question in NOTES.md. If both have an ashby.json, the audit exits with 2 until someone edits a register by hand.
6. **A large register costs more with a full folder than README.md's figures suggest.** On four cores, 20,000 filings over 60 channels took 0.3 s alone. A register of 1.3 million holdings on those channels took 7 s alone, and 21 s with the filings. Four such registers took 34 s alone, and 87 s with the filings. Of the slow cases that README.md names, 100,000 holdings in a north-south line took 70 s, and 50,000 filings on one channel took 24 s.

Also seen: a link in the folder that goes out and back in, such as `../in/a.json`, is a bad filing, though an absolute link to the same file is accepted. Any denied link also prints advice about package.stet, which an auditor can't act on.

## 2027-01-07, at e954cad
**One bug found.** It's slowness, and no wrong answer was seen.

### Bug: filings on a regular grid take ten minutes where seconds would do
The input is a planned network: 50,000 sites on one channel, a kilometre apart, filed on one day and numbered row by row.

    import json, os
    os.mkdir("grid")
    open("bands.csv", "w").write("band,coordination_distance\nFM,1000\n")
    for i in range(50000):
        filing = dict(region="N", band="FM", channel=7, easting=i % 250 * 1000,
                      northing=i // 250 * 1000, radius=700, filed="2026-10-01")
        json.dump(filing, open(f"grid/{i:05}.json", "w"))

    tmp/main grid --bands bands.csv --out reports

**The right answer** is `5628 admitted, 44372 rejected`, in seconds. README.md says that "50,000 on a single channel take about half a minute", and a plain Python loop that admits these one by one takes 20 s.

**The program** took 566 s and 622 s in two runs on four cores, and printed nothing meanwhile. Its decisions and `clashes_with` matched the loop's. The same files with their names shuffled took 6 s, so neither their number nor the size of the reports explains it.

| Sites on the grid | Numbered row by row | Names shuffled |
|-|-|-|
| 100 by 100 | 6 s | not run |
| 160 by 125 | 38 s and 41 s | 1 s |
| 250 by 200 | 566 s and 622 s | 6 s |

It doesn't need ties: the 160 by 125 grid also took 38 s with its dates rising through the quarter. Nor does it need an exact grid: 20,000 random sites over 700 by 1,200 km, numbered from south to north, with a radius of 10 km and a distance of 0, took 12 s. Such a crowded channel is unusual, and no layout of 5,000 filings that I tried took a second.

### Also tried, with no bug
- Tables and lists of surrenders as a spreadsheet or a person might save them: thousands separators, extra and repeated columns, lone CRs, stray quotes, Latin-1 and UTF-16.
- Options in other orders, misspelled or empty, and paths with `..` after a link, shell characters or bytes that aren't UTF-8.
- Ignored JSON fields that are 2 million deep or 2 million wide, and two filings in one file. Odd bands, the years 0000 and 9999, and regions with a NUL, a byte-order mark or 500,000 formula signs, each carried through a register.
- SIGINT, SIGTERM and SIGHUP, a pause of a minute, one core, limits on open files and on file size, closed standard streams, and a register from a pipe that stalls for 70 s.
- 100,000 bad filings with a slow reader of the messages, an `--out` that's made during the audit, and someone else's `.partial-tree-of-NAME`.

### For the owner to decide
Each of these exits with 0 and gives no warning. The first review's six are still open.
1. **A folder that's replaced during an audit gives a mix of both.** I swapped a folder of 10,000 filings, 0.3 s in, for one with the same names and later dates. The reports had 5,209 of the old and 4,791 of the new, and so were right for neither folder. Repointing a link to the folder does the same. A filing that's added after the start is in neither report. Should the audit be refused if the folder has changed by the end?
2. **A thousands separator can shrink a distance.** Under the header `band,coordination_distance,note`, the row `FM,20,000` is read as 20 m with the note `000`, and two areas that are 10 km apart are both admitted. Without a spare column, the row is refused. Printing the distances that were used would show this, and the first review's 1 and 2 for a table too.
