# Reviews

## 2027-01-07, at 4e8efbe
**No bug found.**

Tried on the built program:
- 1,200 random audits, in runs of three quarters, against an independent model. They had many ties, 64-bit sizes, registers in shuffled parts and two lists of surrenders. All three reports matched, as did the register's counts.
- 60,000 names and regions made of quotes, formula signs, separators and line breaks, and some that aren't UTF-8. Each register carried over byte for byte, and each name stayed taken and could be surrendered.
- Odd numbers and dates, repeated and nested JSON fields, a 20 MiB region, and odd tables of bands.
- A register cut at every byte, pasted twice, given twice, piped in or reached through a link, and 3,000 registers with only 256 open files allowed.
- A filing that comes and goes during an audit, six audits with one `--out`, a failed write, and a kill during the save followed by a retry.

### For the owner to decide
None of these breaks a stated rule, but each could hurt. The first four exit with 0 and give no warning.
1. **A second `--bands` replaces the first.** With example/filings, adding a second table that has `FM,20` admits brack.json, which the first table rejects. A second `--quarter` or `--out` does the same. This is the trap that the ticket removed for `--register`. Should a repeat be refused?
2. **A file that's cut short can look whole.** A table whose last line is cut from `FM,20000` to `FM,20` admits brack.json too. A register that's cut at the end of a row loses the later holdings and frees their channels, as would leaving out one of its parts. The only sign is the count, such as `1 before` for the example's 3.
3. **A hidden filing with a mistake in it is skipped,** as NOTES.md says. If ashby.json is named .ashby.json and has the band `fm`, it's in neither report, and the count is `3 filings`. With `FM`, the audit is refused.
4. **A surrendered name can come back.** NOTES.md frees it one audit later. So if ashby.json is surrendered, and its old file is left in a later folder, then without `--quarter` it's admitted again, with its old date.
5. **Two offices can't share a name, even if it's surrendered.** This is the open question in NOTES.md. If both have an ashby.json, the audit exits with 2 until someone edits a register by hand.
6. **A large register costs more with a full folder than README.md's figures suggest.** On four cores, 20,000 filings over 60 channels took 0.3 s alone. A register of 1.3 million holdings on those channels took 7 s alone, and 21 s with the filings. Four such registers took 34 s alone, and 87 s with the filings. Of the slow cases that README.md names, 100,000 holdings in a north-south line took 70 s, and 50,000 filings on one channel took 24 s.

Also seen: a link in the folder that goes out and back in, such as `../in/a.json`, is a bad filing, though an absolute link to the same file is accepted. Any denied link also prints advice about package.stet, which an auditor can't act on.
