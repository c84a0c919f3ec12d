// Audits a folder. A worker on each core reads and checks filings. Once all of them are read,
// one task submits them in date order to the owner of the index.
import cores
import io
import server/mailbox
import ./admissions { Admissions }
import ./contest { Decision }
import ./entries { BadFiling, Finding, check_entry, is_hidden }
import ./filings { Bands, Filing, comes_first }
import ./forms
import ./listings { FolderChanged, Listing }
import ./occupancy
import ./quarters { Quarter, is_in_scope }
import ./rules { has_distinct_names, is_right }
import ./standing { Standing }

// Leaving a filing out could give its channel to a later one, so one bad filing fails the audit.
pub data BadFilings { all: List<BadFiling> }

// Returns a decision for each filing in `folder`, in order of precedence.
pub fn audit_folder(
  folder: Path,
  bands: Bands,
  standing: Standing,
  quarter: Quarter?,
) -> List<Decision> {
  claim if succeeds {
    is_right(result, standing.holdings, bands) and has_distinct_names(result)
  }

  claim if succeeds {
    every decision in result { not standing.lists(decision.filing.name) }
  }

  // No filing from outside the quarter gets to win a clash.
  claim before admissions.submit(sent) { is_in_scope(sent.filed, quarter) }

  // What's submitted is just as it was parsed, and no entry's filing is left out.
  claim before admissions.submit(sent) { forms.parse_filing returned sent }
  claim if succeeds {
    any submit_in_order(filings) returned _ {
      any io.list_names returned listed {
        every name in listed { is_skipped_or_in(filings, name) }
      }
    }
  }

  // Each entry in the folder is decided once, unless it's hidden, and nothing else is. The dot is
  // spelled out so that a slip in `is_hidden` can't change the claim too.
  claim if succeeds {
    any io.list_names(path) returned listed {
      path == folder
        and is_permutation(
          result.map(decision => decision.filing.name),
          listed.filter(name => not name.starts_with(".")),
        )
    }
  }

  // The folder is looked at again once everything is decided.
  claim if succeeds {
    after occupancy.Index.decisions returned _ { check_unchanged returned _ }
  }

  listing = Listing.of(folder)
  filings = check_entries(listing, bands, standing.names(), quarter) catch BadFilings(bad) {
    check_unchanged(listing, bad.all, bands)
    fail bad
  }

  with Admissions = mailbox.new() {
    (_, index) = admissions.with_owner(bands, standing.holdings, () => submit_in_order(filings))
    decisions = index.decisions()
    check_unchanged(listing, [], bands)
    names = listing.names.filter(name => not is_hidden(name))
    if not decides_each_once(decisions, names) { panic("a filing was lost or decided twice") }
    decisions
  }
}

spec fn is_skipped_or_in(filings: [Filing], name: Text) -> Bool {
  any check_entry(_, checked) returned finding {
    checked == name and (finding is :skipped or (finding is :good(filing) and filings.has(filing)))
  }
}

// Returns the filings in `listing`, or fails with all the bad ones.
fn check_entries(
  listing: Listing,
  bands: Bands,
  taken: Set<Text>,
  quarter: Quarter?,
) -> List<Filing> {
  claim if succeeds {
    every name in listing.names { not taken.has(name) and is_skipped_or_in(result, name) }
  }

  claim if succeeds {
    every filing in result { forms.parse_filing returned filing }
  }

  claim if succeeds {
    every filing in result { is_in_scope(filing.filed, quarter) }
  }

  findings = cores.map(listing.names, name => check_entry(listing, name, bands, taken, quarter))
  prove every place, name in listing.names {
    any check_entry(_, checked) returned finding { checked == name and finding == findings[place] }
  }

  prove every place, name in listing.names {
    if taken.has(name) { findings[place] is :bad(_) }
  }

  bad_filings = findings.filter_map(Finding.problem)
  if not bad_filings.is_empty() {
    fail BadFilings { all: bad_filings.sorted_by(bad => bad.name[..]) }
  }

  prove every finding in findings { finding is not :bad(_) }
  filings = findings.filter_map(Finding.filing)
  prove every finding in findings {
    if finding is :good(found) { is_in_scope(found.filed, quarter) }
  }

  filings
}

// Fails if any entry has changed since `listing`, unless it was skipped and still would be.
fn check_unchanged(listing: Listing, bad_filings: [BadFiling], bands: Bands) {
  latest = Listing.of(listing.folder) catch io.Error(e) {
    if e.reason is :missing | :not_folder | :denied { fail FolderChanged {} }
    fail e
  }

  bad_names = Set.of(bad_filings.map(bad => copy bad.name))
  for name in listing.changes(latest) {
    if bad_names.has(name) or not entries.is_skipped(listing.folder, name, bands) {
      fail FolderChanged {}
    }
  }
}

// The order can't change the result, but it can change the work. A filing that arrives after later
// ones may overturn every decision behind it, and on a grid that's common even in a random order.
fn submit_in_order(take filings: List<Filing>) {
  claim before admissions.submit(sent) { (old filings).has(sent) }
  claim if succeeds {
    every filing in old filings { admissions.submit(filing) returned _ }
  }

  claim before admissions.submit(sent) {
    every admissions.submit(earlier) returned _ { not comes_first(sent, earlier) }
  }

  filings.sort_with((a, b) => a.precedes(b))
  for filing in filings { _ = admissions.submit(filing) }
}

// A proof can't follow a filing through the mailbox, so each audit checks what came out of it.
fn decides_each_once(decisions: [Decision], names: [Text]) -> Bool {
  claim if result {
    has_distinct_names(decisions)
      and is_permutation(decisions.map(decision => decision.filing.name), names)
  }

  var seen = Set<List<u8>>()
  for place, decision in decisions {
    invariant has_distinct_names(decisions[..place])
    invariant every done in 0..place { seen.has(decisions[done].filing.name_bytes) }

    if seen.has(decision.filing.name_bytes) { return false }
    seen.add(decision.filing.name_bytes)
  }

  decisions.map(decision => copy decision.filing.name).sorted() == names.sorted()
}
