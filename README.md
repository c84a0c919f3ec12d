# Nationwide Filing Audit

This program audits a quarter's radio licence filings before they enter the national register. You give it a folder of filings, and it admits or rejects each one. It writes the new register, a list of the rejections and a tally by region.

An admitted filing is called a holding. Two holdings may share a channel only if the gap between their service areas exceeds their band's coordination distance. If they're any closer, they clash. A holding that's already in the register is called standing, and it beats every new filing. Between two new filings the earlier date wins, and on the same date the file name that sorts first, byte by byte, wins.

## Auditing a quarter
Run `stet build` in this folder, which builds the program as tmp/main. The commands below are run from here too, on the made-up files in example/.

### The first quarter
Each filing is one JSON file, and is known by its file name. A table gives each band's coordination distance. All lengths are whole metres.

    $ cat example/2026-Q4/ashby.json
    {"region": "Midlands", "band": "FM", "channel": 7, "easting": 400000, "northing": 300000,
     "radius": 15000, "filed": "2026-10-02"}
    $ cat example/bands.csv
    band,coordination_distance
    FM,20000
    UHF,8000

Give the audit the folder of filings, the table, and a folder for the reports, which mustn't exist yet. `--quarter` is optional, and stops the audit if a filing is dated outside that quarter.

    $ tmp/main example/2026-Q4 --bands example/bands.csv --out tmp/2026-Q4 --quarter 2026-Q4
    4 filings: 3 admitted, 1 rejected
    $ cat tmp/2026-Q4/register.csv
    filing,region,band,channel,easting,northing,radius,filed
    ashby.json,Midlands,FM,7,400000,300000,15000,2026-10-02
    colne.json,East,FM,7,480000,300000,15000,2026-11-20
    dunmow.json,East,UHF,21,480000,300000,30000,2026-12-01
    $ cat tmp/2026-Q4/rejections.csv
    filing,region,band,channel,easting,northing,radius,filed,clashes_with
    brack.json,Midlands,FM,7,440000,300000,15000,2026-10-09,ashby.json
    $ cat tmp/2026-Q4/tally.csv
    region,filings,admitted,rejected
    East,2,2,0
    Midlands,2,1,1

The audit rejects brack.json because its area is only 10 km from that of ashby.json, which was filed first, and FM needs more than 20 km. It admits colne.json, which is just as close to brack.json, because a rejected filing blocks nobody.

### The next quarter
Give the next audit the last one's register. If any licences have ended since, give it a list of those too.

    $ cat example/ended.csv
    filing,reason
    colne.json,expired
    $ tmp/main example/2027-Q1 --bands example/bands.csv --out tmp/2027-Q1 --quarter 2027-Q1 \
        --register tmp/2026-Q4/register.csv --surrendered example/ended.csv
    2 filings: 1 admitted, 1 rejected
    register: 3 before, 1 surrendered, 1 added, 3 now
    $ cat tmp/2027-Q1/register.csv
    filing,region,band,channel,easting,northing,radius,filed
    ashby.json,Midlands,FM,7,400000,300000,15000,2026-10-02
    dunmow.json,East,UHF,21,480000,300000,30000,2026-12-01
    epping.json,East,FM,7,490000,300000,15000,2027-01-04
    $ cat tmp/2027-Q1/rejections.csv
    filing,region,band,channel,easting,northing,radius,filed,clashes_with
    frome.json,Midlands,FM,7,400000,340000,15000,2027-01-05,ashby.json
    $ cat tmp/2027-Q1/tally.csv
    region,filings,admitted,rejected
    East,1,1,0
    Midlands,1,0,1

The surrender of colne.json makes room for epping.json, while frome.json loses to the standing holding ashby.json. To run the example again, first remove tmp/2026-Q4 and tmp/2027-Q1.

### The reports
- register.csv has a row for each standing holding that isn't surrendered, in the order given, and then for each admitted filing, in date order.
- rejections.csv has a row for each rejected filing, in date order. Its column `clashes_with` names the standing and earlier holdings in the way, in the new register's order, with ` / ` between them.
- tally.csv has a row for each region, with how many of this folder's filings were admitted and rejected.

The second printed line only appears with `--register`, and it counts all the registers together.

### If the audit stops
A rejection is an ordinary result. A bad filing is one that can't be used, and it stops the whole audit, since leaving it out could give its channel to a later one.

| Exit code | What it means |
|-|-|
| 0 | The reports are saved. |
| 1 | There are bad filings. Every one of them has been listed, and nothing is written. |
| 2 | An option, the folder, the table, a register or a list of surrenders is wrong, or the folder changed during the audit. This is reported ahead of any bad filing, and nothing is written. |
| 3 | The reports can't be saved. |
| 102 | Memory ran out. |

### Mistakes that give no warning
- **A table or a register that's cut short can look whole.** A last line that's cut from `FM,20000` to `FM,20` is read as 20 metres. A register that's cut at the end of a row, or given without one of its parts, loses those holdings and frees their channels. Compare the printed count of holdings `before` with the last audit's `now`.
- **Without `--quarter`, a surrendered licence's old file can be admitted again,** with its old date. Its name is free once it's in no register that's given.
- **A thousands separator in the table isn't always noticed,** so write distances without one. The next section says which are caught.

## The inputs in detail
### The table of bands
`--bands` is a CSV file with the columns `band` and `coordination_distance`, and any others are ignored.

A row is refused if its distance has at most three digits and the next cell, in a column that's ignored, is exactly three digits, as in `FM,20,000`. Spaces around the cells make no difference. If that cell really is a note, move its column or write the distance as `0020`. No other split is noticed: `FM,20,000 m` is read as 20 metres, and so is `FM,1,020` if the spare column comes before the distance.

### The options
- `--register FILE` is an earlier audit's register.csv. Its rows are the standing holdings, which beat every filing, even one dated earlier. A filing with the name of any row is a bad filing. The register is refused if its header isn't a register's, a name is empty or repeated, a row has a value that a filing couldn't have, or two holdings are too close by this audit's table.
- `--surrendered FILE` needs `--register`. It's a CSV file whose column `filing` names the licences that have ended, as the register spells them. They leave before anything is decided, and aren't checked against the table or for clashes. Other columns are ignored. A name that isn't in the register, or is listed twice, is refused.
- `--quarter 2027-Q1` makes any filing that's dated outside that calendar quarter a bad filing. Without it, any date is accepted.

Giving `--bands`, `--out` or `--quarter` twice is refused, even with the same value.

### Several registers or lists
`--register` and `--surrendered` may each be given any number of times, as when each regional office keeps its own.

- The standing holdings are the rows of all the registers, file by file in the order given. The audit is refused if two registers share a name, even a surrendered one, or have holdings that are too close to each other.
- The lists of surrenders count as one. A name may be from any register, and is refused if it's in none or is listed twice anywhere.
- Each file has its own header, may have a byte-order mark or CRLF line endings, and may be up to 64 MiB. A message about one names it as it was given.

The new register is always one file, and is written even if it's over 64 MiB. It can then be given to the next audit in parts: cut it between rows, begin each part with the header, and give the parts in order. The reports are the same as for the whole.

### Hidden files
A file whose name begins with a dot is hidden, and is never decided. It's a bad filing if it holds a JSON object with any of a filing's seven fields, whatever the values, or if it can't be read. Every other hidden entry is skipped. That includes a file that isn't valid JSON in UTF-8, such as a filing that's cut short, and one over 64 MiB, which is too large to look into.

### A folder that changes
The reports are of the folder as it stood at one moment. The audit lists the folder after it has read the table, the registers and the lists of surrenders, and again once the filings are decided. If a filing has been added, removed, rewritten or replaced in between, it says that the folder changed, exits with 2 and writes nothing. Hidden entries that are skipped don't count.

It goes by each file's identity, size and times, and doesn't compare contents. So a new owner, permissions or hard link counts as a change too, and so does a rewrite with the same bytes, even by `cp -p`. There are four things that it can't notice:
- A rewrite may keep the file's size and get no new time from the disk. That can happen within one tick of the disk's clock after the last write (a few milliseconds, or 2 seconds on FAT), with a write through a memory mapping, or on a network drive that caches times.
- A filing may be added and removed again between the two listings, or a hidden one may go before it's read.
- A change may come after the second listing, or after that file was last looked at.
- A copy into the folder may be unfinished, but pause for the whole audit.

## Time and memory
On four cores, 20,000 filings over 60 channels take under a second. The time grows with the square of the filings on one channel, however they're named or dated. On a single channel, a grid of 20,000 takes a second or two, and one of 50,000 about 6 seconds, or 20 if all of them are admitted. Memory grows with the names in `clashes_with`: if 5,000 filings each clash with the same 5,000 holdings, the rejections take 350 MB and the audit 2 GB.

Each filing is compared with every standing holding on its channel, so a large register costs more with a full folder. Here the holdings and the filings share 60 channels:

| Standing holdings | Empty folder | 20,000 filings | Memory |
|-|-|-|-|
| 100,000 | 0.4 s | 1.4 s | 90 MB |
| 1.3 million, in a register of 55 MiB | 6 s | 17 s | 860 MB |
| 5.2 million, in four such registers | 28 s | 77 s | 3.5 GB |

Checking the registers compares each holding with those on its channel that lie north or south of it, so it's slow only if tens of thousands of them line up that way.

## What's proved
A proof shows that a rule holds for every input, while a test only tries some. The proofs cover the middle of an audit. They follow a register from its text, but take the options, the filings, the table of bands and the surrendered names as they were read. They end at the text that's to be saved or printed. Reading those inputs and writing that text are only tested, and so is that an audit of good input succeeds. The proofs also rely on the claims of Stet's libraries.

These are proved of the decisions that are saved:
- Two areas count as far enough apart exactly when the squared distance between their sites exceeds the square of the two radii plus the coordination distance. That holds for any 64-bit numbers, and the distance is always the one in your table for that band.
- No two holdings in the new register clash, whether they're standing or new.
- Each standing holding that isn't surrendered is in the new register once, unchanged and in its given order.
- The decisions are in date order, and the new register is what you'd get by admitting the filings one by one in that order, on top of the standing holdings. The same filings always get the same decisions, whatever order they arrive in.
- A rejection names at least one holding. It names exactly the standing and earlier admitted holdings that the filing clashes with, in the new register's order.
- No decision is saved for a filing that has the name of a holding in any of the registers, even a surrendered one.
- Two audits in a row end with the same holdings as one audit of all their filings, if the second's filings are all dated after the first's, the table is the same and nothing is surrendered in between.

These are proved of the reports:
- Each decision is one row of either the register or the rejections. Their only other rows are the headers and the standing holdings.
- No cell can run as a spreadsheet's formula. Apart from the `'` that prevents it, each cell reads back unchanged, whatever text is in it.
- The tally lists each region that has a filing once, in order, with the number of its filings that were admitted and rejected. The regions add up to the whole.
- The printed counts agree with the reports, and are printed only once the save has succeeded.
- Reports are only saved from an audit that succeeded, and nothing but that save changes a file. A save that succeeds was given all three reports, each under its own name. The audit never asks it to replace a folder.
- Once the command line is accepted, the exit code is 0 exactly if the save succeeded.

These are proved of the registers and the lists of surrenders:
- Every one that's given is read, in the order given.
- If a register is accepted, each row after its header is one holding, in order and with a name of its own. The holding is written again as the same cells, apart from any `'` that keeps one from running as a formula. That's checked as each row is read, and the register is refused if a cell would change.
- The audit starts from exactly the holdings of all the registers, file by file, less those that any list surrenders. No name is in two registers or in two lists, and each surrendered one is in a register.
- The standing holdings pass their check exactly if each one's band is in the table and no two of them clash, whichever registers they're from.

These are proved of the way from the folder to a decision:
- No file is read without a limit on its size. That the limit is 64 MiB is only tested.
- Every file that reads as a filing is sent to be decided, or else the audit fails, whatever the file's name. Nothing else is sent.
- The filings are sent unchanged and in date order, and none that's dated outside the quarter is sent.
- An audit only succeeds if the folder passes its check for changes after the filings are decided. What that check notices is only tested.

The audit keeps a record of who holds each channel, and these are proved of it after each filing that it receives, in any order:
- No admitted filing clashes with another holding, and each channel's holdings are those that date order would give.
- It keeps every filing, and gives one decision for each.
- It gives a filing the channel, and says so, exactly if no standing or earlier holding clashes with it.

## What's checked on every run
If one of these checks fails, which would take a bug, the audit crashes before it saves anything.
- Each entry in the folder's listing, unless it's hidden, has exactly one decision, and no two decisions have the same name. The proofs about the saved decisions rely on this, since they can't follow a filing from where it's sent to where it's decided.
- Each filing that arrives to be decided names a band in the table.

## What's only tested
- The table is read correctly, including its rule on thousands separators, and so are each filing's fields and the names in each list of surrenders.
- A tie goes by the bytes of the files' names, including names that differ in case, aren't ASCII or aren't UTF-8.
- The command line is read correctly, including `--quarter`. Every `--register` and `--surrendered` on it is kept, in order, and no other option can be repeated.
- The table and the filings come from the file and the folder that were given.
- A register that an audit wrote is accepted by the next, with each `'` as it was, and gives the same reports in parts. Malformed registers are refused.
- The right hidden entries are skipped. It's proved only that a well-formed filing never is.
- A change to the folder is noticed, or else leaves reports that are right for one version of it. Twelve kinds of change are tried before each of an audit's file operations, up to its save.
- Each filing that's sent to be decided arrives unchanged, and an audit of good filings succeeds. Simulated audits do their work in many orders, and on a failing disk. They check that no holdings clash at any step, and that filings which are sent at the same time get the answers that they could have had one after another.
- The headers are worded correctly, and each is above the right column.
- The reports' text reaches the folder that `--out` names. Whole audits of up to 20,000 filings, or 100,000 standing holdings in up to 1,000 registers, are compared with a plain audit that takes the filings one by one.
- A crowded channel takes about as long in order, by name or by date, as it does shuffled.
- The three reports appear together or not at all, through a kill, a power cut, a full disk or a second run, and they replace nothing.
- Each failure gets the right exit code and message, which names the right files.

## Working on the program
`stet prove --thorough` checks the proofs, and `stet test --thorough --scripts` runs the tests, including the example above. NOTES.md has the rules that must always hold, and the smaller rules that this page leaves out.

Start reading at src/main.stet, which is the command, and src/audit.stet, which audits a folder. src/guarantees.stet states the rules that are proved of the decisions, and src/scenes/ has the tests of the whole command, by subject.
