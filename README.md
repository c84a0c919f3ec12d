# Nationwide Filing Audit

Audits a folder of radio licence filings. Two holdings may share a channel only if the gap between their service areas exceeds the band's coordination distance, and in a clash the earlier filing wins, unless the other is already in the register. A worker on each core reads and checks filings. They're then submitted to the one task that owns the index of holdings. It takes them in any order, but is given them in date order, since evictions are slow on a crowded channel.

    stet build
    tmp/main example/filings --bands example/bands.csv --out tmp/reports

That prints `4 filings: 3 admitted, 1 rejected`, and creates the folder tmp/reports, which mustn't exist yet.

## Input
Each filing is one JSON file, and is known by its file name. Lengths are whole metres.

    {"region": "Midlands", "band": "FM", "channel": 7, "easting": 400000, "northing": 300000,
     "radius": 15000, "filed": "2026-10-02"}

A file whose name begins with a dot is hidden, and is never decided. It's a bad filing if it holds a JSON object with any of those seven fields, whatever the values, or if it can't be read. Every other hidden entry is skipped. That includes a file that isn't valid JSON in UTF-8, such as a filing that's cut short, and one over 64 MiB, which is too large to look into.

`--bands` is a CSV file with the columns `band` and `coordination_distance`, and any others are ignored. The distances in example/ are made up.

Write a distance with no thousands separator. A row is refused if its distance has at most three digits and the next cell, in a column that's ignored, is exactly three digits, as in `FM,20,000`. Spaces around the cells make no difference. If that cell really is a note, move its column or write the distance as `0020`. No other split is noticed: `FM,20,000 m` is read as 20 metres, and so is `FM,1,020` if the spare column comes before the distance.

Three options tie an audit to its quarter, and to the audits before it:

    tmp/main q1 --bands bands.csv --out r1 --register r4/register.csv --surrendered ended.csv --quarter 2027-Q1

- `--register FILE` is an earlier audit's register.csv. Its rows are the standing holdings, which beat every filing, even one dated earlier. A filing with the name of any row is a bad filing. The register is refused if its header isn't a register's, a name is empty or repeated, a row has a value that a filing couldn't have, or two holdings are too close by this audit's table.
- `--surrendered FILE` needs `--register`. It's a CSV file whose column `filing` names the licences that have ended, as the register spells them. They leave before anything is decided, and aren't checked against the table or for clashes. Other columns are ignored. A name that isn't in the register, or is listed twice, is refused.
- `--quarter 2027-Q1` makes any filing that's dated outside that calendar quarter a bad filing.

Giving `--bands`, `--out` or `--quarter` twice is refused, even with the same value. `--register` and `--surrendered` may each be given any number of times:

    --register north.csv --register south.csv --surrendered a.csv --surrendered b.csv

- The standing holdings are the rows of all the registers, file by file in the order given. The audit is refused if two registers share a name, even a surrendered one, or have holdings that are too close to each other.
- The lists of surrenders count as one. A name may be from any register, and is refused if it's in none or is listed twice anywhere.
- Each file has its own header, may have a byte-order mark or CRLF line endings, and may be up to 64 MiB. A message about one names it as it was given.

The new register is always one file, and is written even if it's over 64 MiB. It can then be given to the next audit in parts: cut it between rows, begin each part with the header, and give the parts in order. The reports are the same as for the whole.

Two mistakes give no warning:
- **A table or a register that's cut short can look whole.** A last line that's cut from `FM,20000` to `FM,20` is read as 20 metres. A register that's cut at the end of a row, or given without one of its parts, loses those holdings and frees their channels. Compare the printed count of holdings `before` with the last audit's `now`.
- **Without `--quarter`, a surrendered licence's old file can be admitted again,** with its old date. Its name is free once it's in no register that's given.

## A folder that changes
The reports are of the folder as it stood at one moment. The audit lists the folder after it has read the table, the registers and the lists of surrenders, and again once the filings are decided. If a filing has been added, removed, rewritten or replaced in between, it says that the folder changed, exits with 2 and writes nothing. Hidden entries that are skipped don't count.

It goes by each file's identity, size and times, and doesn't compare contents. So a new owner, permissions or hard link counts as a change too, and so does a rewrite with the same bytes, even by `cp -p`. It can't notice:
- a rewrite that keeps the file's size and that the disk gives no new time. That can happen within one tick of the disk's clock after the last write (a few milliseconds, or 2 seconds on FAT), with a write through a memory mapping, or on a network drive that caches times
- a filing that's added and removed again between the two listings, or a hidden one that goes before it's read
- a change that comes after the second listing, or after that file was last looked at
- a copy into the folder that's unfinished, but pauses for the whole audit

## Output
| File | One row for each |
|-|-|
| register.csv | standing holding that isn't surrendered, in the given order, and then each admitted filing, in date order |
| rejections.csv | rejected filing, in date order. `clashes_with` names the standing and earlier holdings in its way, in the new register's order, with ` / ` between them |
| tally.csv | region, with how many of this folder's filings were admitted and rejected |

With `--register`, a second line is printed, which counts all the files together, such as `register: 5 before, 1 surrendered, 2 added, 6 now`.

The exit code is 0 once the reports are saved. It's 1 if any filing can't be used, 2 for a wrong option, folder, table of bands, register or list of surrenders, or a folder that changed, and 3 if the reports can't be saved. A 2 comes ahead of any bad filing. After a 1, every bad filing has been listed. After either, nothing is written.

On four cores, 20,000 filings over 60 channels take under a second. The time grows with the square of the filings on one channel, however they're named or dated. On a single channel, a grid of 20,000 takes a second or two, and one of 50,000 about 6 seconds, or 20 if all of them are admitted. Memory grows with the names in `clashes_with`: if 5,000 filings each clash with the same 5,000 holdings, the rejections take 350 MB and the audit 2 GB. If memory runs out, the exit code is 102.

Each filing is compared with every standing holding on its channel, so a large register costs more with a full folder. Here the holdings and the filings share 60 channels:

| Standing holdings | Empty folder | 20,000 filings | Memory |
|-|-|-|-|
| 100,000 | 0.4 s | 1.4 s | 90 MB |
| 1.3 million, in a register of 55 MiB | 6 s | 17 s | 860 MB |
| 5.2 million, in four such registers | 28 s | 77 s | 3.5 GB |

Checking the registers compares each holding with those on its channel that lie north or south of it, so it's slow only if tens of thousands of them line up that way.

## What's proved
The proofs cover the middle of an audit. They follow a register from its text, but take the options, the filings, the table of bands and the surrendered names as they were read. They end at the text that's to be saved or printed. Reading those inputs and writing that text are only tested, and so is that an audit of good input succeeds. The proofs also rely on the claims of Stet's libraries.

Below, the index is the record of who holds each channel, and filings are submitted to it. A decision says whether one filing is admitted or rejected.

Reading (src/main.stet, src/audit.stet and src/listings.stet):
- No file is read without a limit on its size. That the limit is 64 MiB is only tested.
- Only filings that were parsed are submitted, unchanged. If an entry parses as a filing, it's submitted or the audit fails, whatever its name.
- The filings are submitted in date order.
- No filing that's dated outside the quarter is submitted, and no decision is saved for a filing that has the name of a holding in any of the registers, even a surrendered one.
- An audit only succeeds if, after the filings are decided, the folder has passed its check for changes. What that check notices is only tested.

The standing holdings (src/registers.stet, src/standing.stet and src/main.stet):
- If a register is accepted, each row after its header is one holding, in order and with a name of its own. The holding is written again as the same cells, apart from any `'` that keeps one from running as a formula. That's checked as each row is read, and the register is refused if a cell would change.
- Every register and every list of surrenders that's given is read, in the order given.
- The audit starts from exactly the holdings of all the registers, file by file, less those that any list surrenders. No name is in two registers or in two lists, and each surrendered one is in a register.
- The standing holdings pass their check exactly if each one's band is in the table and no two on a channel are too close, whichever registers they're from.

The decisions that are saved (src/rules.stet, src/guarantees.stet and src/new_register.stet):
- The separation test is exactly the spec's inequality, for all 64-bit inputs. It's always given the table's distance for the band.
- No two holdings on a channel in the new register, standing or new, are too close.
- Each standing holding that isn't surrendered is in the new register once, unchanged and in its given order.
- The decisions are in date order, and the register is what admitting the filings one by one in that order, on top of the standing holdings, would give. The same filings always give the same decisions, whatever order they arrive in.
- A rejection names exactly the standing and earlier admitted holdings that it clashes with, in the new register's order, and there's at least one.
- Two audits in a row end with the same holdings as one audit of all their filings, if the second's filings are all dated after the first's, the table is the same and nothing is surrendered in between.

The reports (src/reports.stet, src/tallies.stet and src/main.stet):
- Each decision is one row of either the register or the rejections. Their only other rows are the headers and the standing holdings.
- No cell can run as a spreadsheet's formula. Apart from the `'` that prevents it, each cell reads back unchanged, whatever text is in it.
- The tally lists each region that has a filing once, in order, with the number of its filings that were admitted and rejected. The regions add up to the whole.
- The printed counts agree with the reports, and are printed only once the save has succeeded.
- Reports are only saved from an audit that succeeded, and nothing but that save changes a file. A save that succeeds was given all three reports, each under its own name. The audit never asks it to replace a folder.
- Once the command line is accepted, the exit code is 0 exactly if the save succeeded.

The index, after every submission (src/contest.stet and src/occupancy.stet):
- No admitted filing is too close to another holding on its channel, and each channel's holdings are those that date order would give.
- It keeps each filing that's submitted to it, and gives one decision for each.
- It answers "admitted for now" exactly if no standing or earlier holding on the channel is too close, which is also exactly if the filing now holds the channel.

## What's checked on every run
If one of these fails, which would take a bug, the audit panics before it saves anything.
- Each entry in the folder's listing, unless it's hidden, has exactly one decision, and no two decisions have the same name. The proofs about the saved decisions rely on this, since they can't follow a filing from a worker to the index.
- Each filing that reaches the index names a band in the table.

## What's only tested
- Reading the table, including its rule on thousands separators, reading each filing's fields, and taking the bytes that settle a tie from the file's name. The ties include names that differ in case, aren't ASCII or aren't UTF-8.
- Reading the command line, including `--quarter`, that every `--register` and `--surrendered` on it is kept, in order, and that no other option can be repeated.
- Reading the names in each list of surrenders, and that the table and the filings come from the file and the folder that were given.
- That a register which an audit wrote is accepted by the next, with each `'` as it was, and which other registers are refused as malformed.
- That such a register is accepted in parts too, and gives the same reports.
- Which hidden entries are skipped, apart from a well-formed filing, which never is.
- That a change to the folder is noticed, or else leaves reports that are right for one version of it. Twelve kinds of change are tried before each of an audit's file operations.
- That each submitted filing reaches the index unchanged, and that an audit of good filings succeeds. Simulations vary the order of tasks and fail the disk. They check that no holdings clash at any step, and that concurrent calls get the answers of some sequential order.
- The wording of the headers, and that each is above the right column.
- That the reports' text reaches the folder that `--out` names. Whole audits of up to 20,000 filings, or 100,000 standing holdings in up to 1,000 registers, are compared with a plain, sequential one.
- That a crowded channel takes about as long in order, by name or by date, as it does shuffled.
- That the three reports appear together or not at all, through a kill, a power cut, a full disk or a second run, and replace nothing.
- Which exit code each failure gets, and the messages, including which files they name.
