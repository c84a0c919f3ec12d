# Nationwide Filing Audit

Audits a folder of radio licence filings. Two holdings may share a channel only if the gap between their service areas exceeds the band's coordination distance, and in a clash the earlier filing wins. A worker on each core reads and checks filings, and one task owns the index of holdings.

    stet build
    tmp/main example/filings --bands example/bands.csv --out tmp/reports

That prints `4 filings: 3 admitted, 1 rejected`, and creates the folder tmp/reports, which mustn't exist yet.

## Input
Each filing is one JSON file, and is known by its file name. Lengths are whole metres.

    {"region": "Midlands", "band": "FM", "channel": 7, "easting": 400000, "northing": 300000,
     "radius": 15000, "filed": "2026-10-02"}

`--bands` is a CSV file with the columns `band` and `coordination_distance`. The distances in example/ are made up.

## Output
| File | One row for each |
|-|-|
| register.csv | admitted filing, in date order |
| rejections.csv | rejected filing, in date order. `clashes_with` names the earlier holdings in its way, with ` / ` between them |
| tally.csv | region, with how many filings were admitted and rejected |

The exit code is 1 if any filing can't be used, 2 for a wrong option, folder or table of bands, and 3 if the reports can't be saved. After a 1, every bad filing has been listed, and nothing is written.

On four cores, 20,000 filings over 60 channels take under a second. The time grows at least with the square of the filings on one channel, and 50,000 on a single channel take about half a minute.

## What's proved
- The separation test is exactly the spec's inequality, for all 64-bit inputs.
- After every submission to the index, no two holdings on a channel are too close, and each channel's holdings are those that admitting its filings one by one in date order would give.
- A channel's filings, if their names differ, get the same standing in whatever order they arrive.
- The index keeps each filing that's submitted to it, and gives one decision for each.
- A channel's decisions match its holdings, and each rejection names exactly the earlier admitted holdings that are too close, of which there's at least one.
- Reports are only saved from an audit that succeeded, and nothing else changes a file.

## What's only tested
- Reading the filings, and that the workers submit each one once. Simulations vary the order of tasks and fail the disk. They check that no holdings clash at any step, and that concurrent calls get the answers of some sequential order.
- Merging the channels' decisions in date order, writing them as CSV, and the tally. Whole audits of up to 20,000 filings are compared with a plain, sequential one.
- That the three reports appear together or not at all, through a kill, a power cut, a full disk or a second run, and replace nothing.
