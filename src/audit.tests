import system { FakeDisk }
import ./model { Draft, admit_one_by_one, filings_from }
import ./samples { band_table, filing_at, form_of }

with Fs, Disk, FileInfo, FileControl = FakeDisk.new()

fn save_filings(filings: [Filing]) {
  io.make_folders("in")
  for filing in filings { io.save("in/{filing.name}", form_of(filing)) }
}

fn audit() -> List<Decision> { audit_folder("in", formats.parse_bands(band_table)) }

test "a folder's audit is what date order would give" (drafts: List<Draft>) {
  filings = filings_from(drafts)
  save_filings(filings)
  expect audit() == admit_one_by_one(filings)
}

test "whatever the workers' order or the disk does, an audit is right or it fails" {
  filings = List.filled_by(5, i => filing_at("f{i}", 20 * i, day: 5 - i))
  save_filings(filings)
  decisions = simulate(() => audit()) catch _ { return }
  expect decisions == admit_one_by_one(filings)
}

test "every bad filing is reported, and hidden files are skipped" {
  save_filings([filing_at("good", 0, day: 1), filing_at("private", 0, day: 1)])
  io.save("in/.DS_Store", "")
  io.save("in/empty", "\{}")
  io.make_folders("in/more")
  Fs.denied = ["in/private"]

  _ = audit() catch BadFilings(bad) {
    expect bad.all.map(filing => "{filing.name}: {filing.reason}")
      == [`empty: "region": is needed`, "more: isn't a file", "private: access is denied"]
    return
  }

  panic("the audit should have failed")
}
