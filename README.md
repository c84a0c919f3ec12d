# Nationwide Filing Audit

Audits a folder of radio licence filings. Two holdings may share a channel only if the gap between their service areas exceeds the band's coordination distance, and in a clash the earlier filing wins. A worker on each core reads and checks filings, and one task owns the index of holdings.

    stet build
    tmp/main example/filings --bands example/bands.csv --out tmp/reports

That prints `4 filings: 3 admitted, 1 rejected`, and creates the folder tmp/reports, which mustn't exist yet.

## Input
Each filing is one JSON file, and is known by its file name. Lengths are whole metres.

    {"region": "Midlands", "band": "FM", "channel": 7, "easting": 400000, "northing": 300000,
     "radius": 15000, "filed": "2026-10-02"}

`--bands` is a CSV file with the columns `band` and `coordination_distance`. The distances in example/ are made up.

## Output
| File | One row for each |
|-|-|
| register.csv | admitted filing, in date order |
| rejections.csv | rejected filing, in date order. `clashes_with` names the earlier holdings in its way, with ` / ` between them |
| tally.csv | region, with how many filings were admitted and rejected |

The exit code is 0 once the reports are saved. It's 1 if any filing can't be used, 2 for a wrong option, folder or table of bands, and 3 if the reports can't be saved. After a 1, every bad filing has been listed, and nothing is written.

On four cores, 20,000 filings over 60 channels take under a second. The time grows at least with the square of the filings on one channel, and 50,000 on a single channel take about half a minute. Memory grows with the names in `clashes_with`: if 5,000 filings each clash with the same 5,000 holdings, the rejections take 350 MB and the audit 2 GB. If memory runs out, the exit code is 102.

## What's proved
The proofs about decisions start from the filings that reach the index and the table of bands as it was read. They end at the text that's handed over to be saved or printed, and they rely on the claims of Stet's libraries. They don't say that an audit succeeds.

Reading (src/main.stet and src/audit.stet):
- No file is read without a limit on its size. That the limit is 64 MiB is only tested.
- A worker submits only the filing that it parsed, unchanged. If an entry parses as a filing, the worker submits it or reports it as bad, whatever its name.

The decisions that are saved (src/rules.stet and src/guarantees.stet):
- The separation test is exactly the spec's inequality, for all 64-bit inputs. It's always given the table's distance for the band.
- No two admitted filings on a channel are too close.
- The decisions are in date order, and the register is what admitting the filings one by one in that order would give. The same filings always give the same decisions, whatever order they arrive in.
- A rejection names exactly the earlier admitted holdings that it clashes with, earliest first, and there's at least one.

The reports (src/reports.stet, src/tallies.stet and src/main.stet):
- Each decision is one row of either the register or the rejections, and they have no other rows but their headers. The CSV reads back as those rows, whatever text is in them, apart from the `'` that keeps a cell from running as a formula. No cell can run as one.
- The tally lists each region that has a filing once, in order, with the number of its rows in each of the other two reports. The regions add up to the whole.
- The printed counts are those of the same rows, and are printed only once the save has succeeded.
- Reports are only saved from an audit that succeeded, and nothing but that save changes a file. A save that succeeds was given all three, each under its own name, and it's never given leave to replace a folder.
- Once the command line is accepted, main returns 0 exactly if the save succeeded.

The index, after every submission (src/contest.stet and src/occupancy.stet):
- No two holdings on a channel are too close, and each channel's holdings are those that date order would give.
- It keeps each filing that's submitted to it, and gives one decision for each.
- It answers "admitted for now" exactly if no earlier holding on the channel is too close, which is also exactly if the filing now holds the channel.

## What's checked on every run
If one of these fails, which would take a bug, the audit panics before it saves anything.
- Each entry in the folder's listing, unless it's hidden, has exactly one decision, and no two decisions have the same name. The proofs about the saved decisions rely on this, since they can't follow a filing from a worker to the index.
- Each filing that reaches the index names a band in the table.

## What's only tested
- Reading the table and each filing's fields, and taking the bytes that settle a tie from the file's name. The ties include names that differ in case, aren't ASCII or aren't UTF-8.
- That hidden entries are looked at too, and which of them are skipped.
- That each submitted filing reaches the index unchanged, and that an audit of good filings succeeds. Simulations vary the order of tasks and fail the disk. They check that no holdings clash at any step, and that concurrent calls get the answers of some sequential order.
- The wording of the headers, and that each is above the right column.
- That the reports' text reaches the folder that `--out` names. Whole audits of up to 20,000 filings are compared with a plain, sequential one.
- That the three reports appear together or not at all, through a kill, a power cut, a full disk or a second run, and replace nothing.
- Which exit code each failure gets, and the messages.
