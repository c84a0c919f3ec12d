// Audits a folder. A worker on each core reads and checks filings, and submits them to the owner.
import cores
import io
import random
import server/mailbox
import ./admissions { Admissions }
import ./contest { Decision }
import ./filings { Bands, Filing }
import ./formats { Invalid }
import ./quarters { Quarter, is_in_quarter }
import ./rules { has_distinct_names, is_right }
import ./standing { Standing }

pub data BadFiling { name: Text, reason: Text }

// Leaving a filing out could give its channel to a later one, so one bad filing fails the audit.
pub data BadFilings { all: List<BadFiling> }

// Returns a decision for each filing in `folder`, in order of precedence.
pub fn audit_folder(
  folder: Path,
  bands: Bands,
  standing: Standing,
  quarter: Quarter?,
) -> List<Decision> {
  claim if succeeds {
    is_right(result, standing.holdings, bands) and has_distinct_names(result)
  }

  claim if succeeds {
    every decision in result { not standing.lists(decision.filing.name) }
  }

  // No filing from outside the quarter gets to win a clash.
  claim before admissions.submit(sent) {
    if quarter is some(audited) { is_in_quarter(sent.filed, audited) }
  }

  // Each entry in the folder is decided once, unless it's hidden, and nothing else is.
  claim if succeeds {
    any io.list_names(path) returned listed {
      path == folder
        and is_permutation(
          result.map(decision => decision.filing.name),
          listed.filter(name => not name.starts_with(".")),
        )
    }
  }

  (entries, taken) = (io.list_names(folder), standing.names())
  repeated = entries.filter(name => taken.has(name))
  unseen = entries.filter(name => not taken.has(name))
  with Admissions = mailbox.new() {
    (problems, index) = admissions.with_owner(bands, standing.holdings, () => {
      cores.map(shuffled(unseen), name => audit_entry(folder, name, bands, quarter))
    })

    bad_filings = problems.filter_map(problem => problem) + repeated.map(name => BadFiling {
      name,
      reason: "has the name of a holding in the register",
    })

    if not bad_filings.is_empty() {
      fail BadFilings { all: bad_filings.sorted_by(bad => bad.name[..]) }
    }

    decisions = index.decisions()
    names = entries.filter(name => not name.starts_with("."))
    if not decides_each_once(decisions, names) { panic("a filing was lost or decided twice") }
    decisions
  }
}

// A proof can't follow a filing through the mailbox, so each audit checks what came out of it.
fn decides_each_once(decisions: [Decision], names: [Text]) -> Bool {
  claim if result {
    has_distinct_names(decisions)
      and is_permutation(decisions.map(decision => decision.filing.name), names)
  }

  var seen = Set<List<u8>>()
  for place, decision in decisions {
    invariant has_distinct_names(decisions[..place])
    invariant every done in 0..place { seen.has(decisions[done].filing.name_bytes) }

    if seen.has(decision.filing.name_bytes) { return false }
    seen.add(decision.filing.name_bytes)
  }

  decisions.map(decision => copy decision.filing.name).sorted() == names.sorted()
}

// The order can't change the result, but it can change the work. If a chain of neighbours arrived
// latest first, each of them would overturn every decision so far.
fn shuffled(take names: List<Text>) -> List<Text> {
  var rng = random.new(Random.below(Int.max_value()))
  rng.shuffle(edit names)
  names
}

// Returns a problem and doesn't fail with it, so that the other workers go on to find the rest.
fn audit_entry(folder: Path, name: Str, bands: Bands, quarter: Quarter?) -> BadFiling? {
  // What's submitted is this entry's filing, just as it was parsed.
  claim before admissions.submit(sent) { sent.name == name and formats.parse_filing returned sent }

  // An entry that holds a filing is submitted or reported, whatever its name.
  claim if succeeds and result is none {
    formats.parse_filing never returned _ or admissions.submit returned _
  }

  is_hidden = name.starts_with(".")
  contents = read_entry(folder, name) catch e {
    return match e {
      // Other programs leave hidden files, and an editor's lock is a link that leads nowhere.
      Invalid(_) | io.Error { reason: :missing, .. } if is_hidden => none
      Invalid(invalid) => BadFiling { name, reason: invalid.reason }
      io.Error(failure) => BadFiling { name, reason: "{failure.reason}" }
    }
  }

  filing = formats.parse_filing(name, contents, bands) catch e {
    if not is_hidden { return BadFiling { name, reason: e.reason } }
    if not formats.has_filing_field(contents) { return none }
    return BadFiling { name, reason: "looks like a filing, but its name begins with a dot" }
  }

  // It may be a real filing, or a copy that would beat its original, so the auditor has to say.
  if is_hidden {
    return BadFiling { name, reason: "is a filing, but its name begins with a dot" }
  }

  if quarter is some(audited) and not audited.has(filing.filed) {
    return BadFiling { name, reason: "is dated {filing.filed}, which is outside {audited}" }
  }

  // The answer is only provisional, so the decisions are taken from the final index.
  _ = admissions.submit(filing)
  none
}

fn read_entry(folder: Path, name: Str) -> List<u8> {
  path: Path = "{folder}/{name}"

  // Reading a named pipe would wait forever.
  if io.stat(path) is some(stat) and stat.kind != :file { fail Invalid { reason: "isn't a file" } }
  io.read(path, formats.max_file_bytes) catch io.Error { reason: :too_large, .. } {
    fail Invalid { reason: "is larger than {formats.max_file_mib} MiB" }
  }
}
